#!/bin/sh
# Runs mailboxes that are made to stall the tool. Each takes about a second or less if time grows in
# step with size, and over half a minute if it grows with its square.
set -eu

echo 'acked = Acked-by' > aliases

# Prints 80,000 short mails with the key $1, and then one whose text is $2 and 1,600,000 times $3.
# Each Content-Length ends $4 bytes into that text.
mailbox() {
  awk -v key="$1" -v first="$2" -v unit="$3" -v depth="$4" 'BEGIN {
    mails = 80000
    separator = "From 1234abc Mon Sep 17 00:00:00 2001\n"
    header = separator "Content-Length: %09d\n\n"
    body = key ": A\n\n"
    size = length(sprintf(header, 0) body)
    last = separator "Subject: long\n\n"
    for (m = 1; m <= mails; m++) printf header body, length(body last) + (mails - m) * size + depth
    printf "%s%s", last, first
    for (n = 0; n < mails * 20; n++) printf "%s", unit
    printf "\nA field: no\n"
  }'
}

check() {
  mailbox acked-by "$@" > in
  if ! (ulimit -t 10; exec "$PROGRAM" aliases in > out 2> summary); then
    echo "it stalled or failed on '$1', '$2', $3"
    status=1
    return
  fi

  mailbox Acked-by "$@" | cmp - out
  grep -qx '80,001 messages, 80,000 changed' summary
}

status=0
check '' 'xxxxxxxxxx' 5
check '' '          ' 5
check '' '\r\r\r\r\r\r\r\r\r\r' 5
check '' '\n\n\n\n\n\n\n\n\n\n' 5
check 'From ' 'x x x x x ' 0
check '' 'From From ' 5
check '' 'xxxxxxxxxx' 99000000
exit $status
