# A sample register. Its communities, people and recordings are invented.

community Highlands ask "the council of chiefs, at the nakamal" permissions carry-on
purpose Highlands skul "played to children in school"
purpose Highlands redio "broadcast on the radio"
closure Highlands tabu "set apart until the custodians say otherwise"
mourning Highlands sori "a custodian's songs rest after their death" 100 days

community Saltwater ask "the fieldworker, at the co-op store" permissions lapse
purpose Saltwater skul "taught by an elder, to our own children"
purpose Saltwater tijim "played in a classroom, in any village"

use lesson "played to a class"

person "Lei Moli" "upper village, beside the church"
person "Sera Moli" "phone 555 0142"
person Tari "ask at the clinic"
person Vira "by the Friday boat"
person Kalo "lower village"

recording tape-14 Highlands 20:00 "An evening of stories and songs"
passage eel-story  tape-14  0:30-12:00 Highlands "Lei Moli"
passage yam-song   tape-14  8:00-15:00 Highlands Tari
passage canoe-song tape-14 15:00-20:00 Saltwater Vira

2025-02-03 permit eel-story skul by "Lei Moli"
2025-02-03 permit eel-story redio by "Lei Moli"
2025-02-05 permit yam-song skul by Tari
2025-02-05 permit yam-song redio by Tari through 2025-12-31
2025-03-14 permit canoe-song skul by Vira
2025-04-01 lend usb-1 tape-14 0:30-20:00 for skul to "Hilltop School"
2025-06-10 lend cd-7 tape-14 0:30-15:00 for redio to "Island Radio"
2025-07-07 accept Highlands lesson as skul
2025-07-21 accept Saltwater lesson as tijim
2025-09-20 withdraw eel-story redio by "Lei Moli"
2026-01-12 death "Lei Moli"
2026-02-20 succession eel-story from "Lei Moli" to "Sera Moli"
2026-03-02 return cd-7
2026-05-04 dispute canoe-song by Kalo
2026-08-17 settle canoe-song on Vira
