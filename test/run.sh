#!/bin/sh
# Tries the built program, $PROGRAM, on real files. It runs in an empty folder.
set -eu

# Runs a command, saves what it prints in the files out and err, and checks its exit code.
expect_exit() {
  expected_code=$1
  shift
  code=0
  "$@" > out 2> err || code=$?
  if [ "$code" != "$expected_code" ]; then
    echo "$*: expected exit code $expected_code, but got $code: $(cat err)"
    exit 1
  fi
}

expect_text() {
  grep -qF -- "$2" "$1" || { echo "expected '$2' in $1, but got: $(cat "$1")"; exit 1; }
}

printf 'x,y,z,rock,metal\n1,1,1,skarn,7\n2,1,1,skarn,7\n' > cells.csv
expect_exit 0 "$PROGRAM" pack cells.csv --out cells.ore --cutoff 5
expect_text out kept
expect_exit 0 "$PROGRAM" unpack cells.ore
diff cells.csv out

ln -s cells.csv link.csv
expect_exit 2 "$PROGRAM" pack cells.csv -o link.csv --cutoff 5
expect_text err 'is the input'

expect_exit 2 "$PROGRAM" pack cells.csv -o /dev/stdout --cutoff 5
expect_text err 'is standard output'

expect_exit 1 "$PROGRAM" pack missing.csv -o cells.ore --cutoff 5
expect_text err 'no such file or folder'

# The largest grid that two cells may have.
printf 'x,y,z,rock,metal\n1,1,1,skarn,120\n4096,4096,1,basalt,10\n' > edge.csv
expect_exit 0 "$PROGRAM" pack edge.csv --out edge.ore --cutoff 100 --order xyz
diff - out <<END
Grid 4096 x 4096 x 1, cutoff 100, tolerance 25, order xyz

order  boxes  bytes  flattened
xyz        2    141      0.00%  kept

       cells  metal  variance before  variance after  flattened
ore        1    120             0.00            0.00      0.00%
waste      1     10             0.00            0.00      0.00%
all        2    130          3025.00         3025.00      0.00%
Largest change to a cell: 0
END

printf 'x,y,z,rock,metal\n1,1,1,skarn,150\n4097,4096,1,basalt,20\n' > over.csv
printf 'x,y,z,rock,metal\n1,1,1,skarn,120\n2,1,1,skarn,130\n16384,16384,1,skarn,110\n' > stray.csv
for cells in over.csv stray.csv; do
  expect_exit 1 "$PROGRAM" pack "$cells" --out edge.ore --cutoff 100 --order xyz
  expect_text err 'nearly all air'
  diff /dev/null out
done

expect_exit 0 "$PROGRAM" unpack edge.ore
diff edge.csv out

expect_exit 0 "$PROGRAM" --help
expect_text out usage
