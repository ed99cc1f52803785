#!/bin/sh
# Runs the built program, $PROGRAM, on real links, pipes and odd names. It starts in an empty folder.
set -eu

# Begins a case in a folder of its own.
begin() {
  cd "$top"
  mkdir -p "$1/train" "$1/test" "$1/pool"
  cd "$1"
}

# Runs the program, given the exit code that it should have and then its arguments. Callers redirect
# its output, so a failure is reported on descriptor 3.
exec 3>&2
expect_exit() {
  expected=$1
  shift
  code=0
  timeout 60 "$PROGRAM" "$@" || code=$?
  [ "$code" = "$expected" ] || { echo "$PWD: expected exit code $expected, but got $code" >&3; exit 1; }
}

expect_line() {
  grep -qxF -- "$1" out || { echo "expected the line '$1' in:"; cat out; exit 1; }
}

top=$PWD

begin links
echo hard > train/hard
ln train/hard test/hard
echo soft > pool/soft
ln -s ../pool/soft train/soft
ln -s "$PWD/pool" test/folder
expect_exit 1 train test > out
expect_line '     -> train/hard (same file)'
expect_line '  Leak: test/folder/soft'
expect_line '     -> train/soft (same file, by a symbolic link)'

begin ignored
: > train/empty
ln train/empty test/empty
mkfifo train/pipe
ln -s /dev/zero test/zero
ln -s . test/loop
expect_exit 0 train test > out
expect_line '  test/empty (empty)'
expect_line '  train/pipe (not a regular file)'
expect_line '  test/zero (not a regular file)'
expect_line '  test/loop (a loop back to a folder above it)'

begin broken
ln -s gone train/dangling
ln -s itself test/itself
expect_exit 3 train test > out
expect_line '  train/dangling (a link that leads to nothing)'
expect_line "The survey is incomplete: 2 paths couldn't be read, so there may be more leaks."

begin names
echo same > "train/$(printf 'a\377')"
echo same > "test/$(printf 'b\nLeak\033')"
echo same > 'pool/odd'
ln -s ../pool/odd 'test/..\c'
expect_exit 1 train test > out
expect_line '  Leak: test/b\nLeak\x1b'
expect_line '  Leak: test/..\\c'
expect_line '     -> train/a\xff (identical contents)'

# A landing path that's too long for Linux can't be looked up, though its folders are just missing.
begin long
long=$(printf '%0250d' 0)
below=$(for _ in $(seq 1 16); do printf '%s/' "$long"; done)a
mkdir -p "$long" "test/${below%a}"
for path in "$long/b" "$long/c" "test/$below"; do echo same > "$path"; done
expect_exit 1 "$long" test > out
expect_line "  test/$below -> $long (name taken)"

# The last folder has 2^30 names, and the survey still ends.
begin maze
for level in $(seq 1 30); do
  mkdir "pool/$level"
  ln -s "../$((level + 1))" "pool/$level/left"
  ln -s "../$((level + 1))" "pool/$level/right"
done
mkdir pool/31
ln -s ../pool/1 train/maze
expect_exit 3 train test > out

# Splits overlap by where they lead, and not by how they're spelled.
begin overlap
mkdir train2
expect_exit 0 train train2 > out
rmdir test
ln -s train test
expect_exit 2 train test > out

# A split is inside another even if it's kept elsewhere, and only linked there.
begin nested
echo one > pool/a
ln -s ../pool train/held_out
expect_exit 2 train train/held_out > out 2>&1
expect_line 'splitleaks: the splits train and train/held_out overlap'

begin full
expect_exit 3 train test > /dev/full 2> out

# A reader that has gone, as after `| head`, ends the survey quietly, and never as clean.
begin closed
mkfifo pipe
exec 4<> pipe 5> pipe 4<&-
expect_exit 141 train test >&5 2> out
[ ! -s out ]
