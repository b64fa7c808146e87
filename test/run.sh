#!/bin/sh
# Tries the built program, $PROGRAM, on real files. It runs in an empty folder.
set -eu

# Runs a command, saves what it prints in the files out and err, and checks its exit code.
expect_exit() {
  expected_code=$1
  shift
  code=0
  "$@" > out 2> err || code=$?
  if [ "$code" != "$expected_code" ]; then
    echo "$*: expected exit code $expected_code, but got $code: $(cat err)"
    exit 1
  fi
}

expect_text() {
  grep -qF -- "$2" "$1" || { echo "expected '$2' in $1, but got: $(cat "$1")"; exit 1; }
}

printf 'x,y,z,rock,metal\n1,1,1,skarn,7\n2,1,1,skarn,7\n' > cells.csv
expect_exit 0 "$PROGRAM" pack cells.csv --out cells.ore --cutoff 5
expect_text out kept
expect_exit 0 "$PROGRAM" unpack cells.ore
diff cells.csv out

ln -s cells.csv link.csv
expect_exit 2 "$PROGRAM" pack cells.csv -o link.csv --cutoff 5
expect_text err 'is the input'

expect_exit 2 "$PROGRAM" pack cells.csv -o /dev/stdout --cutoff 5
expect_text err 'is standard output'

expect_exit 1 "$PROGRAM" pack missing.csv -o cells.ore --cutoff 5
expect_text err 'no such file or folder'

expect_exit 0 "$PROGRAM" --help
expect_text out usage
