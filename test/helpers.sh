# What the scripts in this folder share. Each script runs in an empty folder of its own.

# Runs a command, saves what it prints in the files out and err, and checks its exit code.
expect_exit() {
  expected_code=$1
  shift
  code=0
  "$@" > out 2> err || code=$?
  if [ "$code" != "$expected_code" ]; then
    echo "$*: expected exit code $expected_code, but got $code: $(cat err)"
    exit 1
  fi
}

expect_text() {
  grep -qF -- "$2" "$1" || { echo "expected '$2' in $1, but got: $(cat "$1")"; exit 1; }
}

# Checks how many lines of the latest command's output match a pattern.
expect_count() {
  count=$(grep -c -- "$2" out || true)
  [ "$count" = "$1" ] || { echo "expected $1 lines with '$2', but got $count"; exit 1; }
}

# Starts church/ afresh, with no sheet and no scenes. It has $1 microphones, each cabled to its own
# channel, and $2 buses, each cabled to its own output.
new_church() {
  rm -rf church
  mkdir -p church/scenes
  awk -v channels="$1" -v buses="$2" 'BEGIN {
    for (c = 1; c <= channels; c++) print "mic: Mic " c "\nchannel: Ch " c "\nMic " c " -> Ch " c
    for (b = 1; b <= buses; b++) print "bus: Bus " b "\noutput: Out " b "\nBus " b " -> Out " b
  }' > church/cables.txt
}
