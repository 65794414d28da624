#!/bin/sh
# Runs each command on a register far larger than a national collection's, and checks the answers.
set -eu

# There are 10,000 recordings of five passages, and one more of 2,000 overlapping passages. Each has
# a copy out. Of the 5,000 custodians, each holds two recordings, and the first 2,000 die.
awk 'BEGIN {
  print "community Hill ask council permissions carry-on"
  print "purpose Hill skul school"
  print "mourning Hill sori mourning 100 days"
  for (p = 0; p < 5000; p++) print "person p" p " home"
  for (r = 0; r < 10000; r++) {
    print "recording r" r " Hill 50:00 title"
    print "2001-01-01 lend c" r " r" r " for skul to school"
    for (i = 0; i < 5; i++) {
      print "passage r" r "." i " r" r " " i * 10 ":00-" i * 10 + 10 ":00 Hill p" r % 5000
      for (year = 1995; year < 2000; year++) print year "-01-01 permit r" r "." i " skul by p" r % 5000
    }
  }
  print "recording long Hill 2001:00 title"
  print "2001-01-01 lend long-copy long for skul to school"
  for (i = 0; i < 2000; i++) print "passage long." i " long " i ":00-" i + 2 ":00 Hill p" 2000 + i
  for (p = 0; p < 2000; p++) print "2010-01-01 death p" p
}' > register

"$PROGRAM" check register > out
grep -qF '10,001 recordings, 52,000 passages and 262,001 entries' out

"$PROGRAM" check register --on 1994-12-31 > out
[ "$(grep -c '^  line ' out)" = 262001 ]
[ "$(tail -n 1 out)" = '  line 329005: death, dated 2010-01-01' ]

"$PROGRAM" available register long skul --on 2020-01-01 > out
[ "$(grep -c 'closed: long' out)" = 2001 ]

"$PROGRAM" recall register --on 2020-01-01 > out
grep -qxF '4,001 copies to recall on 2020-01-01, of 10,001 out' out
