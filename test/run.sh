#!/bin/sh
# Tests the output and exit codes of the built program, $PROGRAM. It runs in an empty folder.
set -eu

# Runs a command, saves what it prints in the files out and err, and checks its exit code.
expect_exit() {
  expected_code=$1
  shift
  code=0
  "$@" > out 2> err || code=$?
  if [ "$code" != "$expected_code" ]; then
    echo "$*: expected exit code $expected_code, but got $code: $(cat err)"
    exit 1
  fi
}

expect_text() {
  grep -qF -- "$2" "$1" || { echo "expected '$2' in $1, but got: $(cat "$1")"; exit 1; }
}

cat > districts <<'END'
{"type":"FeatureCollection","features":[{"type":"Feature","properties":{"name":"Only"},
 "geometry":{"type":"Polygon","coordinates":[[[0,0],[1,0],[1,1]]]}}]}
END
printf 'name,All\nOnly,5000\n' > counts
expect_exit 0 "$PROGRAM" districts counts -o map.png
expect_text map.png IEND

expect_exit 0 "$PROGRAM" districts counts -o /dev/null
expect_text out '50 dots'

mkfifo pipe
timeout 60 sh -c 'cat districts > pipe' &
expect_exit 0 "$PROGRAM" pipe counts -o piped.png
cmp map.png piped.png

expect_exit 1 "$PROGRAM" counts counts -o map.png
expect_text err 'dotmap: counts:'

expect_exit 2 "$PROGRAM" missing counts -o map.png
expect_text err 'no such file or folder'

expect_exit 0 "$PROGRAM" --help
expect_text out usage
expect_text out '--dot-size N'
