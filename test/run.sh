#!/bin/sh
# Tests the output and exit codes of the built program, $PROGRAM. It runs in an empty folder.
set -eu

# Runs a command, saves what it prints in the files out and err, and checks its exit code.
expect_exit() {
  expected_code=$1
  shift
  code=0
  "$@" > out 2> err || code=$?
  if [ "$code" != "$expected_code" ]; then
    echo "$*: expected exit code $expected_code, but got $code: $(cat err)"
    exit 1
  fi
}

expect_text() {
  grep -qF -- "$2" "$1" || { echo "expected '$2' in $1, but got: $(cat "$1")"; exit 1; }
}

printf '0\n0\n90\n0\n0\n' > ridge

# The same picture goes to a file and to standard output.
expect_exit 0 "$PROGRAM" ridge -t 20 -f 900 -s 500 -o saved.ppm
expect_exit 0 "$PROGRAM" - -t 20 -f 900 -s 500 < ridge
cmp out saved.ppm
[ "$(head -n 3 out | tr '\n' ' ')" = 'P6 1200 600 255 ' ]
[ "$(wc -c < out)" -eq $((16 + 1200 * 600 * 3)) ]

# A plain, or one sharp ridge, has no edge for a second level to find.
expect_same_at_depth_1() {
  depth=$1
  shift
  expect_exit 0 "$PROGRAM" "$@" -f 150 -d 1 --width 400 --height 150 -o shallow.ppm
  expect_exit 0 "$PROGRAM" "$@" -f 150 -d "$depth" --width 400 --height 150 -o deep.ppm
  cmp shallow.ppm deep.ppm
}

yes 0 | head -n 91 > plain
{ yes 0 | head -n 41; seq 2 2 20; seq 18 -2 2; yes 0 | head -n 41; } > sharp
awk 'BEGIN { for (i = 0; i <= 8000; i++) print (i < 4000 ? i : 8000 - i) / 40 }' > fine
expect_same_at_depth_1 5 plain -s 100 -t 30
expect_same_at_depth_1 3 sharp -s 10 -t 10
expect_same_at_depth_1 3 fine -t 10

# However the profile is read, and however the picture would reach that file, it's left as it was.
ln -s ridge soft
ln ridge hard
for profile in ridge soft hard '- < ridge' '- <> hard' '/dev/stdin < ridge'; do
  draw="\"\$PROGRAM\" $profile -t 20 -f 900 --width 2 --height 1"
  for route in '-o ' '>> ' '1<> ' '-o /dev/stdout >> '; do
    for name in ridge soft hard; do
      expect_exit 2 sh -c "$draw $route$name"
      expect_text err 'would overwrite the profile'
      [ "$(tr '\n' ' ' < ridge)" = '0 0 90 0 0 ' ]
    done

    : > other
    expect_exit 0 sh -c "$draw ${route}other"
    [ "$(wc -c < other)" -eq 17 ]
  done
done

# Nor can the report reach the profile's file, or the picture's.
for profile in ridge soft hard '- < ridge'; do
  for route in '>> ridge' '1<> soft' '-o saved.ppm >> hard'; do
    expect_exit 2 sh -c "\"\$PROGRAM\" $profile -t 20 -f 900 --at 4:2 $route"
    expect_text err 'report would overwrite the profile'
    [ "$(tr '\n' ' ' < ridge)" = '0 0 90 0 0 ' ]
  done
done

report='"$PROGRAM" ridge -t 20 -f 900 --at 4:2 --width 2 --height 1'
echo kept > other
ln -s other alias
for route in '-o other >> other' '-o alias 1<> other' '-o /dev/stdout >> other'; do
  expect_exit 2 sh -c "$report $route"
  expect_text err "picture's file"
  [ "$(cat other)" = kept ]
done

expect_exit 0 sh -c "$report -o /dev/stdout | wc -c"
expect_text err "picture's file"
[ "$(cat out)" -eq 0 ]
expect_exit 0 sh -c "$report -o /dev/null > /dev/null"

expect_exit 3 sh -c "$report > /dev/full"
expect_text err "couldn't write the report"

# Standard output is added to whatever it holds. Its file isn't replaced under its own name.
draw='"$PROGRAM" ridge -t 20 -f 900 --width 2 --height 1'
ln -s /dev/stdout printed
for route in '' '-o /dev/stdout' '-o /dev/fd/1' '-o printed'; do
  echo kept > other
  expect_exit 0 sh -c "$draw $route >> other"
  [ "$(head -n 2 other | tr '\n' ' ')" = 'kept P6 ' ]
done

for route in '-o other >> other' '-o other' '-o alias' '-o alias >&-'; do
  echo kept > other
  expect_exit 2 sh -c "$draw $route"
  expect_text err --out
  [ "$(cat other)" = kept ]
done

# A named pipe isn't read from, and a descriptor that's only open for writing can take the picture.
mkfifo pipe
timeout 20 cat pipe > piped &
expect_exit 0 sh -c "$draw -o pipe"
wait $!
expect_exit 0 sh -c "$draw -o /dev/fd/3 3> other"
[ "$(wc -c < piped)" -eq 17 ]
cmp piped other

# The name becomes a link to the profile once the program has been drawing for a fifth of a second.
"$PROGRAM" fine -t 10 -f 150 --at 8000:2 --width 2400 --height 1200 -o late > out 2> err &
while [ "$(cut -d ' ' -f 14 "/proc/$!/stat")" -lt 20 ]; do :; done
ln -s fine late
code=0
wait $! || code=$?
[ "$(wc -l < fine)" -eq 8001 ] || { echo 'the picture replaced the profile'; exit 1; }
[ "$code" -eq 2 ]
[ ! -s out ]
expect_text err --out

# A device or a socket may be both input and output, since it holds nothing to lose.
expect_exit 2 sh -c '"$PROGRAM" - -t 20 -f 900 < /dev/null > /dev/null'
expect_text err 'at least two heights'

expect_exit 2 "$PROGRAM" missing -t 20 -f 900
expect_text err 'no such file or folder'

# Whatever is wrong with a name, the exit code tells whether it's the profile's or the picture's.
mkdir folder
ln -s loop loop
ln -s missing/file dangling
for name in missing/file ridge/file folder loop loop/file dangling "$(printf '%0300d' 0)"; do
  expect_exit 2 "$PROGRAM" "$name" -t 20 -f 900 -o saved.ppm
  for profile in ridge -; do
    expect_exit 3 "$PROGRAM" "$profile" -t 20 -f 900 -o "$name" < ridge
    expect_text err "couldn't write the picture"
  done
done

expect_exit 0 "$PROGRAM" --help
expect_text out usage
