#!/bin/sh
# Checks a system larger than any church's, with 128 channels and 48 buses: 20 ordinary scenes, leaks
# with no safe point, a ring of buses, and everyone away. Each run starts with a new folder.
set -eu
. "$(dirname "$0")/helpers.sh"

# Mic 128 is private to Out 1, and every other microphone must be heard everywhere.
large_church() {
  new_church 128 48
  awk 'BEGIN {
    print "Only Out 1 may hear: Mic 128"
    for (b = 1; b <= 48; b++) for (c = 1; c < 128; c++) print "Out " b " must hear: Mic " c
  }' > church/sheet.txt
}

send_everyone_away() {
  { seq -f 'Away: Mic %g' 128 -1 1; cat church/sheet.txt; } > sheet
  mv sheet church/sheet.txt
}

# Each channel has a send to every bus.
good_scene() {
  awk 'BEGIN {
    for (c = 1; c <= 128; c++) {
      print "[Ch " c "]"
      for (b = 1; b <= 48; b++) print "send: Bus " b ", pre-fader, " (c < 128 || b == 1 ? -6 : "off")
    }
  }'
}

# Adds 19 good scenes, and Bad, in which two buses feed each other and a third is muted.
add_twenty_scenes() {
  for n in $(seq 1 19); do good_scene > "church/scenes/Good $n.txt"; done
  {
    good_scene
    printf '[Bus 1]\nsend: Bus 2\n[Bus 2]\nsend: Bus 1\n[Bus 48]\nmuted: yes\n'
  } > church/scenes/Bad.txt
}

# Everything goes through Bus 1, so no leak of Mic 128 can be closed without losing a voice.
add_shared_scene() {
  awk 'BEGIN {
    for (c = 1; c <= 128; c++) print "[Ch " c "]\nsend: Bus 1"
    print "[Bus 1]"
    for (b = 2; b <= 48; b++) print "send: Bus " b
  }' > church/scenes/Shared.txt
}

expect_every_voice_silenced() {
  expect_count 47 'Closing it also silences: '
  expect_count 1 "silences: $(seq -s ', ' -f 'Mic %g in Out 48' 1 127)\$"
}

# Of 20 scenes, only the bad one has problems.
large_church
add_twenty_scenes
expect_exit 1 "$PROGRAM" check church
expect_count 19 ': ok '
expect_count 1 'LEAK: Out 2 hears Mic 128,'
expect_count 127 'Stops at: the mute of Bus 48,'
expect_count 254 'DOUBLED: Out [12] '
expect_count 1 'LOOP: Bus 1 -> Bus 2 -> Bus 1'
expect_count 1 '^Bad: 383 problems'

# A leak with no safe point lists all that closing it would silence.
large_church
add_shared_scene
expect_exit 1 "$PROGRAM" check church Shared
expect_count 47 'Gets through at: the send from Bus 1 to '
expect_every_voice_silenced

# The buses make one ring, which only the mute of Bus 1 breaks. Every voice is missing.
large_church
awk 'BEGIN {
  for (c = 1; c < 128; c++) print "[Ch " c "]\nsend: Bus 1"
  for (b = 1; b <= 48; b++) print "[Bus " b "]\nsend: Bus " (b % 48 + 1) (b == 1 ? "\nmuted: yes" : "")
}' > church/scenes/Ring.txt
expect_exit 1 "$PROGRAM" check church Ring
expect_count 1 '^Ring: 6,096 problems'
expect_count 6096 'Opening this also makes a loop$'

# With everyone away, nobody is missing, and all that can be heard is still judged.
large_church
send_everyone_away
add_twenty_scenes
add_shared_scene
expect_exit 1 "$PROGRAM" check church
expect_count 21 "(checked 0 must hear, 47 must not hear; away: $(seq -s ', ' -f 'Mic %g' 1 128))\$"
expect_count 19 ': ok '
expect_count 0 'MISSING'
expect_count 1 '^Bad: 256 problems'
expect_count 1 '^Shared: 47 problems'
expect_count 47 'Closing it also silences: '

# Everyone is away, and all but the one that leaks are muted. Each return is still protected.
large_church
send_everyone_away
add_shared_scene
{
  printf '[group: Away]\nmuted: yes\n'
  seq -f 'members: Ch %g' 1 127
} >> church/scenes/Shared.txt
expect_exit 1 "$PROGRAM" check church Shared
expect_every_voice_silenced
