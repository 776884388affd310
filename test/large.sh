#!/bin/sh
# Runs a table of 2,000 spellings over 50,000 patches, and over one with 500,000 trailers.
set -eu

awk 'BEGIN { for (n = 0; n < 2000; n++) printf "local alias %d = Key-%d\n", n, n % 40 }' > aliases

# Prints $1 messages of $2 trailers each. A key is the format $3, given a number below $4.
mailbox() {
  awk -v messages="$1" -v trailers="$2" -v key="$3" -v keys="$4" 'BEGIN {
    for (line = 0; line < 40; line++) diff = diff "+a line that the patch adds to the file\n"
    for (m = 0; m < messages; m++) {
      printf "From 1234abc Mon Sep 17 00:00:00 2001\nSubject: %d\n\nWhy.\n\n", m
      for (t = 0; t < trailers; t++) printf key ": Ann\n more\n", (m + t) % keys
      printf "---\n%s\n", diff
    }
  }'
}

check() {
  mailbox "$1" "$2" 'Local ALIAS %d' 2000 | "$PROGRAM" aliases > out 2> summary
  mailbox "$1" "$2" 'Key-%d' 40 | cmp - out
  [ "$(head -n 1 summary)" = "$3" ] || { head -n 1 summary; exit 1; }
}

check 50000 5 '50,000 messages, 50,000 changed'
check 1 500000 '1 message, 1 changed'

# The same in quoted-printable, without the trailers that mean Key-0 or Key-1.
check_dropping() {
  encoding='/^Subject/ { print "Content-Transfer-Encoding: quoted-printable" } { print }'
  mailbox "$1" "$2" 'Local ALIAS %d' 2000 | awk "$encoding" |
    "$PROGRAM" --drop key-0 --drop 'local alias 41' aliases > out 2> summary
  mailbox "$1" "$2" 'Key-%d' 40 | awk "$encoding" | sed '/^Key-[01]:/,/^ more/d' | cmp - out
  grep -qx 'Trailers dropped:' summary
}

check_dropping 50000 5
check_dropping 1 500000

# Beside a line of prose, a key to drop stays, and each message is named once.
check_leftovers() {
  mailbox "$1" "$2" 'Key-%d' 40 | awk '/^---$/ { print "Old-Id: 1\nThanks" } { print }' > in
  "$PROGRAM" --drop old-id aliases in 2> summary | cmp - in
  [ "$(grep -c '^Message [0-9]* still has "Old-Id"$' summary)" = "$1" ]
}

check_leftovers 50000 5
check_leftovers 1 500000
