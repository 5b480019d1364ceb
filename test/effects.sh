#!/bin/sh
# Checks 20 scenes of 128 channels, each sent to 48 buses and to 16 effects that return to them all.
set -eu
. "$(dirname "$0")/helpers.sh"

new_church 128 48
awk 'BEGIN { for (e = 1; e <= 16; e++) print "bus: Fx " e "\neffect: Fx " e }' >> church/cables.txt

awk 'BEGIN {
  for (b = 1; b <= 48; b++) for (c = 1; c <= 128; c++) print "Out " b " must hear: Mic " c
}' > church/sheet.txt

# Prints a scene whose dry sends are all at one level.
scene() {
  awk -v level="$1" 'BEGIN {
    for (c = 1; c <= 128; c++) {
      print "[Ch " c "]"
      for (b = 1; b <= 48; b++) print "send: Bus " b ", " level
      for (e = 1; e <= 16; e++) print "send: Fx " e
    }
    for (e = 1; e <= 16; e++) {
      print "[Fx " e "]"
      for (b = 1; b <= 48; b++) print "send: Bus " b
    }
  }'
}

for n in $(seq 1 18); do scene -6 > "church/scenes/Good $n.txt"; done
scene off > church/scenes/Wet.txt
{
  scene off
  printf '[Bus 1]\nsend: Bus 2\n'
} > church/scenes/Doubled.txt

expect_exit 1 timeout 20 "$PROGRAM" check church
expect_count 18 ': ok '
expect_count 1 '^Wet: 6,144 problems'
expect_count 1 '^Doubled: 6,160 problems'
expect_count 12288 'EFFECT ONLY: '
expect_count 12288 'Blocked path: Mic [0-9]* -> Ch [0-9]* -> Bus [0-9]* -> Out '
expect_count 16 'DOUBLED: Out 2 hears Fx '

expect_exit 0 timeout 20 "$PROGRAM" trace church 'Good 1' 'Mic 1'
expect_count 48 "Also through: $(seq -s ', ' -f 'Fx %g' 1 16)\$"
