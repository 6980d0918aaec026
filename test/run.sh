#!/bin/sh
# Tests the output and exit codes of the built program, $PROGRAM. It runs in an empty folder.
set -e

# Runs a command, saves what it prints in the files out and err, and checks its exit code.
expect_exit() {
  expected_code=$1
  shift
  code=0
  "$@" > out 2> err || code=$?
  if [ "$code" != "$expected_code" ]; then
    echo "$*: expected exit code $expected_code, but got $code: $(cat err)"
    exit 1
  fi
}

expect_text() {
  grep -qF -- "$2" "$1" || { echo "expected '$2' in $1, but got: $(cat "$1")"; exit 1; }
}

example=$(dirname "$0")/../examples/soft-water.json
expect_exit 0 "$PROGRAM" "$example"
diff "${example%.json}.txt" out

expect_exit 0 "$PROGRAM" "$(dirname "$0")/../examples/band.json"
expect_text out '(5.114 mg/L as Ca(OH)2)'

expect_exit 0 "$PROGRAM" --step 0.5 "$(dirname "$0")/../examples/band.json"
expect_text out 'Lime  5.500 mg/L as Ca(OH)2'

sed 's/"saturation_index": 0.2/"saturation_index": 0/' "$example" > unreachable.json
expect_exit 1 "$PROGRAM" - < unreachable.json
expect_text out 'Acid is an obstacle'
expect_text out 'At index 0.000000, the highest pH is 8.232788'

expect_exit 2 "$PROGRAM" missing
expect_text err 'no such file or folder'

expect_exit 0 "$PROGRAM" --help
expect_text out usage
expect_text out '--step MG'
