#!/bin/sh
# Tests the output and exit codes of the built program, $PROGRAM. It runs in an empty folder.
set -eu

# Runs a command, saves what it prints in the files out and err, and checks its exit code.
expect_exit() {
  expected_code=$1
  shift
  code=0
  "$@" > out 2> err || code=$?
  if [ "$code" != "$expected_code" ]; then
    echo "$*: expected exit code $expected_code, but got $code: $(cat err)"
    exit 1
  fi
}

expect_text() {
  grep -qF -- "$2" "$1" || { echo "expected '$2' in $1, but got: $(cat "$1")"; exit 1; }
}

printf '0\n0\n90\n0\n0\n' > ridge

# The same picture goes to a file and to standard output.
expect_exit 0 "$PROGRAM" ridge -t 20 -f 900 -s 500 -o saved.ppm
expect_exit 0 "$PROGRAM" - -t 20 -f 900 -s 500 < ridge
cmp out saved.ppm
[ "$(head -n 3 out | tr '\n' ' ')" = 'P6 1200 600 255 ' ]
[ "$(wc -c < out)" -eq $((16 + 1200 * 600 * 3)) ]

# The profile isn't overwritten through another of its names.
ln -s ridge soft
ln ridge hard
for name in soft hard; do
  expect_exit 2 "$PROGRAM" ridge -t 20 -f 900 -o "$name"
  expect_text err 'would overwrite the profile'
done
expect_exit 2 "$PROGRAM" - -t 20 -f 900 -o ridge < ridge
[ "$(tr '\n' ' ' < ridge)" = '0 0 90 0 0 ' ]

expect_exit 2 "$PROGRAM" missing -t 20 -f 900
expect_text err 'no such file or folder'

# Whatever is wrong with a name, the exit code tells whether it's the profile's or the picture's.
mkdir folder
ln -s loop loop
ln -s missing/file dangling
for name in missing/file ridge/file folder loop loop/file dangling "$(printf '%0300d' 0)"; do
  expect_exit 2 "$PROGRAM" "$name" -t 20 -f 900 -o saved.ppm
  for profile in ridge -; do
    expect_exit 3 "$PROGRAM" "$profile" -t 20 -f 900 -o "$name" < ridge
    expect_text err "couldn't write the picture"
  done
done

expect_exit 0 "$PROGRAM" --help
expect_text out usage
