#!/bin/sh
# Checks 20 scenes of 48 channels and 16 crossed buses with every voice missing, with as many closed
# groups as are counted exactly, and with far more. Each check should take about a second.
set -eu
. "$(dirname "$0")/helpers.sh"

new_church 48 16
awk 'BEGIN {
  print "Nobody may hear: Mic 48"
  for (b = 1; b <= 16; b++) for (c = 1; c < 48; c++) print "Out " b " must hear: Mic " c
}' > church/sheet.txt

for groups in 8 100; do
  # Mic 48 gets as far as Bus 16, so any advice for Out 16 leaks it.
  awk -v groups=$groups 'BEGIN {
    for (c = 1; c < 48; c++) print "[Ch " c "]\nmuted: yes\nsend: Bus 1\nsend: Bus 2, off"
    print "[Ch 48]\nsend: Bus 16\n[Bus 16]\nfader: off"
    for (b = 1; b < 16; b++) {
      print "[Bus " b "]"
      for (to = 1; to <= 16; to++) {
        if (to == b + 1) print "send: Bus " to
        else if (to != b && to <= b + 2) print "send: Bus " to ", pre-mute, off"
      }
    }
    for (g = 1; g <= groups; g++) {
      print "[group: G " g "]\nmuted: yes\nmembers: Bus " (g % 13 + 1) ", Bus " (14 + g % 2)
    }
  }' > scene

  for n in $(seq 1 20); do cp scene "church/scenes/Scene $n.txt"; done
  echo "With $groups groups"
  expect_exit 1 timeout 20 "$PROGRAM" check church
  expect_count 20 ': 752 problems '
  expect_count 15040 'Blocked path: '
  expect_count 940 'Opening this also leaks: '
  expect_count 940 'Opening this also leaks: Mic 48 in Out 16$'
done
