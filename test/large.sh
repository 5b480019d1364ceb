#!/bin/sh
# Checks a system larger than any church's: 128 channels, each sent to 48 buses, in 20 scenes.
set -eu

mkdir -p church/scenes
awk 'BEGIN {
  for (c = 1; c <= 128; c++) print "mic: Mic " c "\nchannel: Ch " c "\nMic " c " -> Ch " c
  for (b = 1; b <= 48; b++) print "bus: Bus " b "\noutput: Out " b "\nBus " b " -> Out " b
}' > church/cables.txt

awk 'BEGIN {
  print "Only Out 1 may hear: Mic 128"
  for (b = 1; b <= 48; b++) for (c = 1; c < 128; c++) print "Out " b " must hear: Mic " c
}' > church/sheet.txt

awk 'BEGIN {
  for (c = 1; c <= 128; c++) {
    print "[Ch " c "]"
    for (b = 1; b <= 48; b++) print "send: Bus " b ", pre-fader, " (c < 128 || b == 1 ? -6 : "off")
  }
}' > good

for n in $(seq 1 19); do cp good "church/scenes/Good $n.txt"; done
{
  cat good
  printf '[Bus 1]\nsend: Bus 2\n[Bus 2]\nsend: Bus 1\n[Bus 48]\nmuted: yes\n'
} > church/scenes/Bad.txt

code=0
"$PROGRAM" check church > out || code=$?
[ "$code" = 1 ] || { echo "expected exit code 1, but got $code"; exit 1; }

expect_count() {
  count=$(grep -c -- "$2" out || true)
  [ "$count" = "$1" ] || { echo "expected $1 lines with '$2', but got $count"; exit 1; }
}

expect_count 19 ': ok '
expect_count 1 'LEAK: Out 2 hears Mic 128,'
expect_count 127 'Stops at: the mute of Bus 48,'
expect_count 254 'DOUBLED: Out [12] '
expect_count 1 'LOOP: Bus 1 -> Bus 2 -> Bus 1'
expect_count 1 '^Bad: 383 problems'

# Everything goes through Bus 1, so no leak of Mic 128 can be closed without losing a voice.
awk 'BEGIN {
  for (c = 1; c <= 128; c++) print "[Ch " c "]\nsend: Bus 1"
  print "[Bus 1]"
  for (b = 2; b <= 48; b++) print "send: Bus " b
}' > church/scenes/Shared.txt

code=0
"$PROGRAM" check church Shared > out || code=$?
[ "$code" = 1 ] || { echo "expected exit code 1, but got $code"; exit 1; }

expect_count 47 'Gets through at: the send from Bus 1 to '
expect_count 47 'Closing it also silences: '
expect_count 1 "silences: $(seq -s ', ' -f 'Mic %g in Out 48' 1 127)\$"

# The buses make one ring, which only the mute of Bus 1 breaks. Every voice is missing.
awk 'BEGIN {
  for (c = 1; c < 128; c++) print "[Ch " c "]\nsend: Bus 1"
  for (b = 1; b <= 48; b++) print "[Bus " b "]\nsend: Bus " (b % 48 + 1) (b == 1 ? "\nmuted: yes" : "")
}' > church/scenes/Ring.txt

code=0
"$PROGRAM" check church Ring > out || code=$?
[ "$code" = 1 ] || { echo "expected exit code 1, but got $code"; exit 1; }

expect_count 1 '^Ring: 6,096 problems'
expect_count 6096 'Opening this also makes a loop$'
rm church/scenes/Ring.txt

# Everyone is away. Nobody is missing any more, and all that can be heard is still judged.
{ seq -f 'Away: Mic %g' 128 -1 1; cat church/sheet.txt; } > sheet
mv sheet church/sheet.txt

code=0
"$PROGRAM" check church > out || code=$?
[ "$code" = 1 ] || { echo "expected exit code 1, but got $code"; exit 1; }

expect_count 21 "(checked 0 must hear, 47 must not hear; away: $(seq -s ', ' -f 'Mic %g' 1 128))\$"
expect_count 19 ': ok '
expect_count 0 'MISSING'
expect_count 1 '^Bad: 256 problems'
expect_count 1 '^Shared: 47 problems'
expect_count 47 'Closing it also silences: '

# They are all muted too, except the one that leaks, and each return is still protected.
{
  printf '[group: Away]\nmuted: yes\n'
  seq -f 'members: Ch %g' 1 127
} >> church/scenes/Shared.txt

code=0
"$PROGRAM" check church Shared > out || code=$?
[ "$code" = 1 ] || { echo "expected exit code 1, but got $code"; exit 1; }

expect_count 47 'Closing it also silences: '
expect_count 1 "silences: $(seq -s ', ' -f 'Mic %g in Out 48' 1 127)\$"
