#!/bin/sh
# Tests the output and exit codes of the built program, $PROGRAM. It runs in an empty folder.
set -eu

# Runs a command, saves what it prints in the files out and err, and checks its exit code.
expect_exit() {
  expected_code=$1
  shift
  code=0
  "$@" > out 2> err || code=$?
  if [ "$code" != "$expected_code" ]; then
    echo "$*: expected exit code $expected_code, but got $code: $(cat err)"
    exit 1
  fi
}

expect_exit 0 "$PROGRAM" index init
printf 'caf\351\000\nsecond line' > document
expect_exit 0 "$PROGRAM" index put a document
"$PROGRAM" index get a | "$PROGRAM" index put b
expect_exit 0 "$PROGRAM" index get b
cmp document out

# A query needn't be UTF-8.
expect_exit 0 "$PROGRAM" index search "$(printf 'af\351')"
printf 'a\t1\tcaf\351\000\nb\t1\tcaf\351\000\n' | cmp - out

# A prefix has to be, and an unset variable doesn't open up every repository.
for wrong in "$(printf 'a\303')" ""; do
  expect_exit 2 "$PROGRAM" index search --in a --in "$wrong" line
  test ! -s out
  expect_exit 2 "$PROGRAM" index search --after "$wrong" line
  test ! -s out
done

expect_exit 0 "$PROGRAM" index remove a
expect_exit 1 "$PROGRAM" index get a
expect_exit 2 "$PROGRAM" missing get a

# Two indexes never give their segments the same stamp.
for name in ours theirs; do
  expect_exit 0 "$PROGRAM" $name init
  yes "$name" | head -c 2048 | "$PROGRAM" $name put $name
done

cp theirs/1.segment ours/1.segment
expect_exit 2 "$PROGRAM" ours search theirs
expect_exit 2 "$PROGRAM" ours get ours
grep -q 'ours/1.segment is damaged' err

# Output that's lost is an error like any other.
without_output() { "$@" >&-; }
for command in "get b" "search line" "search --limit 1 line" "search --max-lines 1 line" \
  "explain line" status; do
  expect_exit 2 without_output "$PROGRAM" index $command
done
