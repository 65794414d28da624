#!/bin/sh
# Tests the built program, $PROGRAM, with the real clock and time zones. It runs in an empty folder.
set -eu

cat > register <<'END'
community Hill ask "the council" permissions lapse
purpose Hill skul "played in school"
person Lei "at home"
recording tape Hill 10:00 Songs
passage song tape 0:00-10:00 Hill Lei
2020-01-01 permit song skul by Lei
END

"$PROGRAM" available register tape skul --on 2019-12-31 | grep -qx '0:00-10:00  closed: song'
"$PROGRAM" available register tape skul --on 2020-01-01 | grep -qx '0:00-10:00  open'

# Today is the local date. At any hour, one of these zones has a date that isn't UTC's.
for zone in EAST-14 WEST+12; do
  before=$(TZ=$zone date +%F)
  TZ=$zone "$PROGRAM" available register tape skul > out
  grep -qE "on ($before|$(TZ=$zone date +%F))\$" out
done

# It doesn't guess the date in a zone that it doesn't know.
for command in recall check uses; do
  code=0
  TZ=Nowhere/Land "$PROGRAM" $command register > out 2> err || code=$?
  [ "$code" = 2 ]
  [ ! -s out ]
  grep -qF "give a date with --on" err
done

# A recall list that couldn't be written doesn't pass for an empty one.
if [ -w /dev/full ]; then
  code=0
  "$PROGRAM" recall register --on 2020-01-01 > /dev/full 2> err || code=$?
  [ "$code" = 3 ]
  grep -qF "the output is incomplete" err
fi

echo '2020-01-02 return usb-1' >> register
code=0
"$PROGRAM" check register > out 2> err || code=$?
[ "$code" = 1 ]
[ ! -s out ]
grep -qF "line 7: the copy usb-1 isn't out" err

# It needs no date to report a mistake.
TZ=Nowhere/Land "$PROGRAM" check register 2>&1 | cmp - err
