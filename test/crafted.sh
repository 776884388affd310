#!/bin/sh
# Runs mailboxes that are made to stall the tool. Each takes under a second if time grows in step
# with size, and over half a minute if it grows with its square.
set -eu

echo 'acked = Acked-by' > aliases

# Prints 80,000 short mails with the key $1, and then one with a line of 16 MB. Each Content-Length
# ends inside that line.
mailbox() {
  awk -v key="$1" 'BEGIN {
    mails = 80000
    separator = "From 1234abc Mon Sep 17 00:00:00 2001\n"
    mail = separator "Content-Length: %09d\n\n%s: A\n\n"
    size = length(sprintf(mail, 0, "acked"))
    for (m = 1; m <= mails; m++) printf mail, (mails - m) * size + 400000, key
    printf "%sSubject: long\n\n", separator
    for (n = 0; n < mails * 20; n++) printf "xxxxxxxxxx"
    printf "\n"
  }'
}

mailbox acked > in
(ulimit -t 10; exec "$PROGRAM" aliases in > out 2> summary) || { echo "it stalled or failed"; exit 1; }
mailbox Acked-by | cmp - out
grep -qx '80,001 messages, 80,000 changed' summary
