#!/bin/sh
# Tests the output and exit codes of the built program, $PROGRAM. It runs in an empty folder.
set -eu

# Runs a command, saves what it prints in the files out and err, and checks its exit code.
expect_exit() {
  expected_code=$1
  shift
  code=0
  "$@" > out 2> err || code=$?
  if [ "$code" != "$expected_code" ]; then
    echo "$*: expected exit code $expected_code, but got $code: $(cat err)"
    exit 1
  fi
}

expect_text() {
  grep -qF -- "$2" "$1" || { echo "expected '$2' in $1, but got: $(cat "$1")"; exit 1; }
}

plot() { "$PROGRAM" --roll 16dots --dpi 254 --gap 2dots --overlap 3dots "$@"; }

printf 'P4\n8 2\n\377\200' > a.pbm
expect_exit 0 plot a.pbm
expect_text out '8 x 2 dots'

expect_exit 0 plot a.pbm --out roll.pbm
printf 'P4\n16 4\n\0\0\377\0\200\0\0\0' | cmp - roll.pbm

# Standard output gets only the roll, however it's named.
ln -s /dev/stdout plotter
for name in - /dev/stdout plotter; do
  expect_exit 0 plot a.pbm --out "$name"
  cmp out roll.pbm
  expect_text err 'Paper length'
done

# A roll is no use without its report, so losing either is a failure.
if [ -w /dev/full ]; then
  lose_report() { plot a.pbm --out - 2> /dev/full; }
  lose_roll() { plot a.pbm --out - > /dev/full; }
  expect_exit 1 lose_report
  expect_exit 1 lose_roll
fi

ln -s a.pbm link.pbm
expect_exit 2 plot a.pbm --out link.pbm
expect_text err 'one of the scans'

# A scan that isn't in the batch is kept too, however --out leads to it.
cp a.pbm b.pbm
for name in a.pbm link.pbm /dev/fd/3; do
  expect_exit 2 plot b.pbm --out "$name" 3>> a.pbm
  expect_text err "$name is a picture of another width"
  cmp a.pbm b.pbm
done

# A named pipe isn't read to find out, and gets the whole roll.
mkfifo plotter.pipe
cat plotter.pipe > sent.pbm &
expect_exit 0 plot a.pbm --out plotter.pipe
wait
cmp sent.pbm roll.pbm

# A batch can have more files than may be open at once, even in one row.
for number in $(seq 300); do cp a.pbm "many-$number.pbm"; done
(ulimit -n 64 && expect_exit 0 plot --roll 3000dots many-*.pbm --out wide.pbm)
expect_text out 'Paper length: 0.4 mm'

# A scan is read more than once, so it can't be a pipe.
mkfifo pipe.pbm
expect_exit 1 plot pipe.pbm
expect_text err 'pipe.pbm has to be an ordinary file'

expect_exit 0 "$PROGRAM" --help
expect_text out usage
