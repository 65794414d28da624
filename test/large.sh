#!/bin/sh
# Runs each command on a register far larger than a national collection's, and checks the answers.
set -eu

# There are 10,000 recordings of five passages, and one more of 2,000 overlapping passages. Each has
# a copy out. Of the 5,000 custodians, each holds two recordings, and the first 2,000 die.
awk 'BEGIN {
  print "community Hill ask council permissions carry-on"
  print "purpose Hill skul school"
  print "mourning Hill sori mourning 100 days"
  for (p = 0; p < 5000; p++) print "person p" p " home"
  for (r = 0; r < 10000; r++) {
    print "recording r" r " Hill 50:00 title"
    print "2001-01-01 lend c" r " r" r " for skul to school"
    for (i = 0; i < 5; i++) {
      print "passage r" r "." i " r" r " " i * 10 ":00-" i * 10 + 10 ":00 Hill p" r % 5000
      for (year = 1995; year < 2000; year++) print year "-01-01 permit r" r "." i " skul by p" r % 5000
    }
  }
  print "recording long Hill 2001:00 title"
  print "2001-01-01 lend long-copy long for skul to school"
  for (i = 0; i < 2000; i++) print "passage long." i " long " i ":00-" i + 2 ":00 Hill p" 2000 + i
  for (p = 0; p < 2000; p++) print "2010-01-01 death p" p
}' > register

"$PROGRAM" check register > out
grep -qF '10,001 recordings, 52,000 passages and 262,001 entries' out

"$PROGRAM" check register --on 1994-12-31 > out
[ "$(grep -c '^  line ' out)" = 262001 ]
[ "$(tail -n 1 out)" = '  line 329005: death, dated 2010-01-01' ]

"$PROGRAM" available register long skul --on 2020-01-01 > out
[ "$(grep -c 'closed: long' out)" = 2001 ]

"$PROGRAM" recall register --on 2020-01-01 > out
grep -qxF '4,001 copies to recall on 2020-01-01, of 10,001 out' out

# Hill changes its mind about a use 50,000 times, and each of the 10,000 recordings is lent for it.
# There are also 200 more communities and 1,000 more uses.
awk 'BEGIN {
  print "purpose Hill redio radio"
  print "use lesson class"
  for (i = 0; i < 25000; i++) {
    print "2002-01-01 accept Hill lesson as redio"
    print "2002-01-01 accept Hill lesson as skul"
  }
  for (r = 0; r < 10000; r++) print "2003-01-01 lend u" r " r" r " for lesson to school"
  print "2004-01-01 withdraw r4999.0 redio by p4999"
  for (c = 0; c < 200; c++) print "community c" c " ask council permissions lapse"
  for (u = 0; u < 1000; u++) print "use u" u " something"
}' >> register

"$PROGRAM" available register long lesson --on 2020-01-01 > out
[ "$(grep -c ': for skul, ' out)" = 2000 ]

"$PROGRAM" recall register --on 2020-01-01 > out
grep -qxF '8,002 copies to recall on 2020-01-01, of 20,001 out' out

"$PROGRAM" uses register --on 2020-01-01 > out
grep -qxF '  For Hill, lesson once counted as redio: radio' out
[ "$(grep -c "hasn't said" out)" = 201200 ]

# A community with another meaning for skul gets a passage of each of the 10,000 recordings, and 500
# people die who never had a place.
awk 'BEGIN {
  print "purpose c0 skul elders"
  for (r = 0; r < 10000; r++) print "passage guest" r " r" r " 0:00-1:00 c0"
  for (p = 0; p < 500; p++) print "person q" p " home\n2011-01-01 death q" p
}' >> register

"$PROGRAM" check register --on 2020-01-01 > out
[ "$(grep -c '^  line .*: q[0-9]*, dated 2011-01-01$' out)" = 500 ]
[ "$(grep -c '^  line .*: c[0-9]*, lent for skul$' out)" = 10000 ]
[ "$(grep -c '^  line ' out)" = 10500 ]

# One copy names all 10,000 songs of a tape, last first, and 2,000 more name two songs each. There's a
# pause after every song.
awk 'BEGIN {
  print "community Hill ask council permissions carry-on"
  print "purpose Hill skul school"
  print "person Lei home"
  print "recording tape Hill 10000:00 title"
  for (i = 0; i < 10000; i++) {
    print "passage s" i " tape " i ":00-" i ":55 Hill Lei"
    print "2000-01-01 permit s" i " skul by Lei"
  }
  printf "2001-01-01 lend all tape only"
  for (i = 9999; i >= 0; i--) printf " s%d", i
  print " for skul to school"
  for (i = 0; i < 2000; i++) print "2001-01-01 lend c" i " tape only s" i " s" i + 2 " for skul to school"
  print "2002-01-01 withdraw s7 by Lei"
}' > songs

"$PROGRAM" recall songs --on 2001-01-01 > out
grep -qxF '0 copies to recall on 2001-01-01, of 2,001 out' out

"$PROGRAM" recall songs --on 2002-01-01 > out
grep -qxF '3 copies to recall on 2002-01-01, of 2,001 out' out
[ "$(grep -c ' open$' out)" = 10001 ]

# Lei permits and withdraws one song on each of 100,000 days. The last line is below 50,000 later
# permissions.
awk 'BEGIN {
  print "community Hill ask council permissions carry-on"
  print "purpose Hill skul school"
  print "person Lei home"
  print "recording tape Hill 10:00 title"
  print "passage song tape 0:00-10:00 Hill Lei"
  for (i = 0; i < 100000; i++) {
    day = sprintf("%d-01-%02d", 2000 + int(i / 25), 1 + i % 25)
    print day " permit song skul by Lei"
    print day " withdraw song by Lei"
  }
  print "3999-06-01 withdraw song skul by Lei"
}' > wavering

code=0
"$PROGRAM" check wavering 2> err || code=$?
[ "$code" = 1 ]
grep -qF 'line 200006: line 100006 is above it' err
