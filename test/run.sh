#!/bin/sh
# Tests the output and exit codes of the built program, $PROGRAM. It runs in an empty folder.
set -eu

# Runs a command, saves what it prints in the files out and err, and checks its exit code.
expect_exit() {
  expected_code=$1
  shift
  code=0
  "$@" > out 2> err || code=$?
  if [ "$code" != "$expected_code" ]; then
    echo "$*: expected exit code $expected_code, but got $code: $(cat err)"
    exit 1
  fi
}

expect_text() {
  grep -qF -- "$2" "$1" || { echo "expected '$2' in $1, but got: $(cat "$1")"; exit 1; }
}

mailbox_with() {
  printf 'From 1234abc Mon Sep 17 00:00:00 2001\nSubject: Fix\n\n%s: Ann\n---\n' "$1"
}

echo 'acked = Acked-by' > aliases
mailbox_with ACKED > in
mailbox_with Acked-by > expected
expect_exit 0 "$PROGRAM" aliases in
cmp expected out
expect_text err '"ACKED" -> Acked-by'

cat in | expect_exit 0 "$PROGRAM" aliases
cmp expected out

ln -s in link
chmod 640 in
expect_exit 0 "$PROGRAM" --in-place aliases link
cmp expected in
[ -L link ]
ls -l in | grep -q '^-rw-r-----'

expect_exit 2 "$PROGRAM" --drop '' aliases in
expect_text err "can't be empty"

mailbox_with Change-Id > gerrit
expect_exit 0 "$PROGRAM" --drop change-id --in-place aliases gerrit
mailbox_with Change-Id | grep -v Change-Id | cmp - gerrit

if [ -w /dev/full ]; then
  expect_exit 3 sh -c '"$PROGRAM" aliases in > /dev/full'
  expect_text err "couldn't be written"
fi

expect_exit 1 "$PROGRAM" aliases aliases
expect_text err "isn't an mbox"

expect_exit 2 "$PROGRAM" aliases missing
expect_text err 'no such file or folder'

mkfifo pipe
expect_exit 2 "$PROGRAM" --in-place aliases pipe

expect_exit 0 "$PROGRAM" --help
expect_text out usage
