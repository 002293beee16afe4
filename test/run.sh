#!/bin/sh
# Tests the output and exit codes of the built program, $PROGRAM. It runs in an empty folder.
set -eu

# Runs a command, saves what it prints in the files out and err, and checks its exit code.
expect_exit() {
  expected_code=$1
  shift
  code=0
  "$@" > out 2> err || code=$?
  if [ "$code" != "$expected_code" ]; then
    echo "$*: expected exit code $expected_code, but got $code: $(cat err)"
    exit 1
  fi
}

expect_text() {
  grep -qF -- "$2" "$1" || { echo "expected '$2' in $1, but got: $(cat "$1")"; exit 1; }
}

head -c 8192 /dev/zero > image
printf '0\n4093\n8184\n' > pointers
expect_exit 0 "$PROGRAM" pack image pointers -o table
expect_exit 0 "$PROGRAM" list table
diff pointers out

expect_exit 3 "$PROGRAM" list missing
expect_text err 'no such file or folder'

expect_exit 0 "$PROGRAM" --help
expect_text out usage

# Users have to be told that a page can pass for a wrong address.
for command in '' move check; do
  expect_exit 0 "$PROGRAM" $command --help
  expect_text out 'in 2^32'
done

cp pointers list
expect_exit 2 "$PROGRAM" pack image - -o list < list
expect_text err 'would overwrite an input'
cmp list pointers

# --in-place replaces the file, so another hard link keeps the old bytes, and set-id bits are lost.
chmod 6755 image
ln image link
expect_exit 0 "$PROGRAM" move image table --to 1 --in-place
expect_exit 0 "$PROGRAM" check image table --at 1
expect_exit 1 "$PROGRAM" check link table --at 1
expect_text out '0x0: 0-1'
test -x image
test ! -u image
test ! -g image

# The moved copy of a private image is private.
umask 022
chmod 600 link
expect_exit 0 "$PROGRAM" move link table --to 1 --out copy
ls -l copy > out
expect_text out '-rw-------'

# Its table has the usual mode.
expect_exit 0 "$PROGRAM" pack link pointers --out new_table
ls -l new_table > out
expect_text out '-rw-r--r--'
