// A small collection for tests.
import ./archive { Archive }
import ./catalog { Catalog, ClosureTerm, Passage }
import ./dates { march }
import ./span { Span }

// The tape lasts 100 seconds. Its story and song overlap, and the last 10 are in no passage.
//
//     story   0..60  Hill  Lei
//     song   40..70  Hill  Lei and Tari
//     chant  70..90  Bay   Vira
pub fn sample_catalog() -> Catalog {
  var catalog = Catalog.new()
  catalog.add_community("Hill", "the council", :carry_on)
  catalog.add_purpose("Hill", "teaching", "played in schools")
  catalog.add_purpose("Hill", "radio", "broadcast")
  catalog.add_closure("Hill", "tabu", ClosureTerm { meaning: "set apart" })
  mourning = ClosureTerm { meaning: "mourning", usual_days: 5, is_mourning: true }
  catalog.add_closure("Hill", "sori", mourning)

  catalog.add_community("Bay", "the elders", :lapse)
  catalog.add_purpose("Bay", "teaching", "taught to our children")
  catalog.add_closure("Bay", "tabu", ClosureTerm { meaning: "rested", usual_days: 3 })

  catalog.add_use("lesson", "played to a class")
  catalog.add_use("feast", "played at a feast")
  for name in ["Lei", "Tari", "Vira", "Sera"] { catalog.add_person(name, "at home") }
  catalog.add_recording("tape", "Hill", 100, "Songs and stories")
  catalog.add_passage("story", on_tape(0, 60, "Hill", ["Lei"]))
  catalog.add_passage("song", on_tape(40, 70, "Hill", ["Lei", "Tari"]))
  catalog.add_passage("chant", on_tape(70, 90, "Bay", ["Vira"]))
  catalog
}

fn on_tape(start: Int, end: Int, community: Str, take first_custodians: List<Text>) -> Passage {
  Passage { recording: "tape", span: Span { start, end }, community, first_custodians }
}

// It's 1 March, and every custodian has permitted teaching.
pub fn open_archive() -> Archive {
  var archive = Archive.new(sample_catalog(), march(1))
  for name, passage in sample_catalog().passages {
    for custodian in passage.first_custodians {
      archive.apply(:permit(name, "teaching", custodian, none))
    }
  }

  archive
}
