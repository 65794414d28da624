// The registers that the command's tests start from. A test adds its own lines with `+ file_of(…)`.

const sample_bytes: [u8] = embed "../../sample/register.txt"

// The one that README.md uses. The next line is the 41st.
pub const sample_register = sample_bytes.utf8_lossy()

// The others each put a tape of their own below these 14 lines. Hill and Bay have different words
// for a lesson, and only Hill mourns.
const terms_and_people = """
  community Hill ask "the chiefs" permissions carry-on
  purpose Hill skul "played in school"
  purpose Hill redio "on the radio"
  purpose Hill kopi "kept by the listener"
  closure Hill tabu "set apart" 30 days
  mourning Hill sori "songs rest" 100 days
  community Bay ask "the fieldworker" permissions lapse
  purpose Bay tijim "taught to children"
  closure Bay tabu "set apart"
  use lesson "played to a class"
  person Lei "upper village"
  person Sera "by the church"
  person Tari "the clinic"
  person Vira "Friday boat"

  """

// Lei holds both songs, and a school has a copy of the whole tape. The next line is the 21st.
pub const lent_tape = terms_and_people + """
  recording tape Hill 10:00 Songs
  passage eel tape 0:00-6:00 Hill Lei
  passage yam tape 6:00-10:00 Hill Lei
  2025-02-03 permit eel skul by Lei
  2025-02-03 permit yam skul by Lei
  2025-04-01 lend usb tape for skul to School

  """

// A song of Hill's overlaps one of Bay's. The next line is the 21st.
pub const tape_with_overlap = terms_and_people + """
  recording tape Hill 10:00 Songs
  passage eel tape 0:00-6:00 Hill Lei Tari
  passage canoe tape 5:00-10:00 Bay Vira
  2025-02-03 permit eel skul by Lei
  2025-02-03 permit eel skul by Tari
  2025-02-03 permit canoe tijim by Vira

  """

// Most of the four songs have a pause between them. The next line is the 28th.
pub const tape_with_pauses = terms_and_people + """
  recording tape Hill 15:00 Songs
  passage eel tape 0:10-3:00 Hill Lei
  passage yam tape 3:05-6:00 Hill Tari
  passage moon tape 9:00-12:00 Hill Lei
  passage canoe tape 6:05-9:00 Bay Vira
  recording reel Hill 5:00 Stories
  passage rat reel 0:00-5:00 Hill Tari
  2025-02-03 permit eel skul by Lei
  2025-02-03 permit moon skul by Lei
  2025-02-03 permit yam skul by Tari
  2025-02-03 permit canoe tijim by Vira through 2025-12-31
  2025-03-01 accept Hill lesson as skul
  2025-03-01 accept Bay lesson as tijim

  """

// It lasts over an hour, and Bay has Hill's word too. The next line is the 22nd.
pub const long_tape = terms_and_people + """
  purpose Bay skul "played in school"
  recording tape Hill 1:10:00 Songs
  passage eel tape 0:00-30:00 Hill Lei Tari
  passage canoe tape 30:00-1:10:00 Bay Vira
  2025-02-03 permit eel skul by Lei
  2025-02-03 permit eel skul by Tari
  2025-02-03 permit canoe skul by Vira

  """
