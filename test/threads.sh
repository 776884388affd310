#!/bin/sh
# Gathers from 100,000 replies, in threads that are made to stall the tool. Each takes about a
# second if time grows in step with size, and minutes if it grows with its square.
set -eu

echo 'acked = Acked-by' > aliases

# Prints a patch of 1 MB whose last trailer is $2, and replies in the shape $1. Each has another
# sender. If $3 is 1, the patch has all their trailers. In the shape "diff", the first has a patch.
mailbox() {
  awk -v shape="$1" -v last="$2" -v gathered="$3" 'BEGIN {
    replies = 100000
    separator = "From 1234abc Mon Sep 17 00:00:00 2001\n"
    printf "%sSubject: [PATCH] x\nMessage-ID: <0>\n\nWhy.\n\n%s\n", separator, last
    if (gathered) for (n = 1; n <= replies; n++) printf "Acked-by: <%d@x>\n", n
    print "---"
    for (n = 0; n < 25000; n++) print "+a line that the patch adds to the file"
    for (n = 1; n <= replies; n++) {
      if (shape == "down" || shape == "diff") parent = n - 1
      if (shape == "up") parent = (n + 1) % (replies + 1)
      if (shape == "circle") parent = n % replies + 1
      if (shape == "wide") parent = 0
      printf "\n%sFrom: %d@x\nSubject: Re: x\nMessage-ID: <%d>\n", separator, n, n
      printf "In-Reply-To: <%d>\n\nacked: <%d@x>\nThanks\n", parent, n
      if (shape == "diff" && n == 1) print "diff -u a b"
    }
  }'
}

check() {
  mailbox "$1" "$2" 0 > in
  mailbox "$1" "$2" "$3" > expected
  (ulimit -t 20; exec "$PROGRAM" --gather aliases in > out 2> summary)
  cmp expected out
  [ "$(grep -c "^Message [0-9]*: Acked-by $4\$" summary)" = 100000 ]
  (ulimit -t 20; exec "$PROGRAM" --gather --in-place aliases out 2> summary)
  cmp expected out
}

check down 'Cc: A' 1 'added to message 1'
check up 'Cc: A' 1 'added to message 1'
check wide 'Cc: A' 1 'added to message 1'
check circle 'Cc: A' 0 'not added: it answers no patch'
check down 'From - to: A' 0 "not added: message 1 can't take it"
check diff 'Cc: A' 0 'not added: message 2 has a patch of its own'
