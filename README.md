# trailers

A commit message often ends with trailers, such as `Signed-off-by: Ann`, and people who mail patches
spell their keys in many ways. This command is for maintainers who need one spelling, as for release
notes. It reads a table of spellings and a mailbox of patches, gives each key that it knows its
canonical form, and lists the spellings that it didn't know.

## An example

Run these commands in the project's folder. They use the table in [aliases.txt](aliases.txt).

```sh
stet build -o trailers

cat > series.mbox <<'END'
From 1234 Mon Sep 17 00:00:00 2001
From: Ann <ann@example.org>
Subject: [PATCH] Fix the parser

It lost the last line.

signed off by: Ann <ann@example.org>
ACKED: Bob <bob@example.org>
Looked At By: Cy <cy@example.org>
---
diff --git a/parser.c b/parser.c
END

./trailers aliases.txt series.mbox
```

The last command prints the mailbox, with two of its keys changed:

```text
From 1234 Mon Sep 17 00:00:00 2001
From: Ann <ann@example.org>
Subject: [PATCH] Fix the parser

It lost the last line.

Signed-off-by: Ann <ann@example.org>
Acked-by: Bob <bob@example.org>
Looked At By: Cy <cy@example.org>
---
diff --git a/parser.c b/parser.c
```

It also prints this summary, on standard error:

```text
1 message, 1 changed
Keys changed:
      1  "ACKED" -> Acked-by
      1  "signed off by" -> Signed-off-by
Unknown spellings:
      1  "Looked At By"
```

## Running it

    trailers [--in-place] [--drop KEY]... [--gather] ALIASES [MAILBOX]

The mailbox is an mbox file, such as `git format-patch --stdout` writes. If you name none, the
command reads standard input. With `--in-place`, it writes the file back and doesn't print it.
[`--drop`](#dropping-trailers) also removes trailers, and
[`--gather`](#gathering-reviews-from-replies) also copies reviews from replies onto their patches.
You can use the three options together.

It exits with 0 if it wrote the mailbox, whatever the summary says. It exits with 1 if the table or
the mailbox is malformed, or if the changes would make two messages run together. It exits with 2
for a wrong argument or a file that it can't read, and with 3 if it couldn't write.

The mailbox is held in memory. A gigabyte of patches takes about 2 GB and a few seconds, and
`--drop` adds a second or two. With `--gather`, a gigabyte of patches and replies takes about 3 GB
and ten seconds. Time grows in step with size, except that a review of a cover letter is judged once
for each of its patches.

## The alias table

The table is a UTF-8 file with a line for each spelling. You can start from
[aliases.txt](aliases.txt).

    # A comment
    signed off by = Signed-off-by
    Fixes = Fixes

Case is ignored, but a space isn't a hyphen, so each form needs its own line. A canonical key is
always a spelling of itself, and a table that gives one spelling two meanings is refused. A comment
needs a line of its own, so a table is also refused if a canonical key has a space, then `#`, then
anything more. `Bug #` is a good key. [NOTES.md](NOTES.md) says which characters a key may have.

## What it changes

The commit message is the text of a mail above its `---` line or its diff. If every line of its
final paragraph is a `key: value` trailer or an indented continuation of one, the keys that the
table knows are rewritten. Otherwise the message is left alone. Quoted-printable, base64, flowed
and multipart mails are read too. The summary counts a message as changed if one of its keys is
rewritten, or it loses or gains a trailer.

A mail that can't be changed safely is skipped, which means that it's left as it was and the summary
says why. For example, a patch that's attached below a covering note gets `Skipped message 3: its
patch is an attachment`. Mail from `git format-patch --attach` or `--inline` has its commit message
in the first part, so it's normalized. [NOTES.md](NOTES.md) has the exact rules.

## Dropping trailers

`--drop KEY` removes every trailer with that key, and its continuations, from each final paragraph
that's all trailers. You may repeat the option, and case is ignored. KEY needn't be in the table,
but if it is, every spelling of its canonical key goes. Say that the one message in series.mbox ends
with these lines:

    signed off by: Ann <ann@example.org>
    Change-Id: I8f3a2c
    tested: Cy <cy@example.org>
      on arm64

After `./trailers --drop change-id --drop Tested-by --in-place aliases.txt series.mbox`, only this
line is left of them:

    Signed-off-by: Ann <ann@example.org>

The summary says:

    1 message, 1 changed
    Keys changed:
          1  "signed off by" -> Signed-off-by
    Trailers dropped:
          1  "Change-Id"
          1  "tested"

**A `Change-Id` can still get through.** It stays if it's outside the final paragraph, if that
paragraph isn't all trailers, or if its mail is skipped. So the summary names each message that
comes out with such a line, as in `Message 3 still has "Change-Id"`. It looks in every part that can
be decoded, but not in header fields or inside a compressed file.

## Gathering reviews from replies

`--gather` normalizes as usual, and then copies trailers from replies onto the patches that they
answer. Say that thread.mbox holds these two messages:

    From 1234 Mon Sep 17 00:00:00 2001
    From: Ann <ann@example.org>
    Subject: [PATCH] Fix the parser
    Message-ID: <p1@example.org>

    It lost the last line.

    Signed-off-by: Ann <ann@example.org>
    ---
    diff --git a/parser.c b/parser.c

    From 1234 Mon Sep 17 00:00:00 2001
    From: Bob <bob@example.org>
    Subject: Re: [PATCH] Fix the parser
    In-Reply-To: <p1@example.org>

    Looks good, and Cy tried it.
    reviewed by: Bob <bob@example.org>
    tested: Cy <cy@example.org>

    Thanks

After `./trailers --gather --in-place aliases.txt thread.mbox`, the patch's message ends with
these lines:

    Signed-off-by: Ann <ann@example.org>
    Reviewed-by: Bob <bob@example.org>

The summary says:

    2 messages, 1 changed
    Message 2: Reviewed-by added to message 1
    Message 2: Tested-by not added: it isn't the sender's own

A reply *offers* each unindented trailer whose canonical key ends in `-by`, other than
`Signed-off-by`. An offer is added only if its `<address>` is the one that the reply is from, and
the patch has no trailer with that key and address. A reply to a cover letter, such as
`[PATCH v2 0/3]`, answers every patch whose parent is that letter, and that has its version.

An offer isn't added if it goes on to an indented line, which may or may not be part of it. Nor is
it added if it's in or below a reply with a patch of its own, since it may be meant for that patch.
The summary says what became of each offer, unless the patch had it already. Read the replies that
it names before you apply the patches, since the [limits](#limits) include forged reviews.

## Where a message begins

A line may begin a message if it's `From ` and then a time and a year, just an address, a dash and
anything, or nothing. It does if any of these is so, and is otherwise ordinary text:
- It's the file's first separator.
- It has a time and a year in the form `00:00:00 2001`, with no other digit just before or after.
- The line just below it is a header field (a name of printable ASCII with no space, then a colon),
  or begins with `>From `.

So git's, Thunderbird's and Gmail's mailboxes are all read.

## Limits

The first of these apply to every run, and the later ones to `--drop` and `--gather`.

- **A signed mail is rewritten too.** If it changes, its PGP or DKIM signature will no longer match,
  so check signatures first.
- Prose that looks like a separator splits a mail, as `From - to +` does just above `Note: …` or a
  URL, unless the mail has a Content-Length that's right. The paragraph above it is then taken for a
  final one, and may have trailers renamed or dropped.
- A bare `From MAILER-DAEMON` or `From nobody` begins no message, unless it's the file's first. Nor
  does a separator that comes after a byte order mark or a missing line ending, as it may where
  files were joined. That mail is read as part of the one above it.
- A form feed after `---` ends a commit message elsewhere than git does, so the wrong paragraph may
  be changed.
- A scissors line that's written `--- >8 ---` ends a commit message, so the commit below it isn't
  normalized, though `git am --scissors` accepts it.
- An attached patch is neither normalized nor reported if its covering note has a `---` line, as
  above a name. The same goes for a quoted-printable attachment that has its own unquoted separator
  line and a wrapped trailer.
- A mailing list's footer that's in a part of its own, and has a `---` line, is taken for an
  attached patch. That gets a reply skipped, so its reviews aren't gathered.
- Git reads a few odd mails differently. Those are nested multiparts, flowed text with a last space
  above a blank or quoted line, and a line of one space below a `From:` or `Date:` that begins the
  text.
- Crafted mail can be costly. Each part of a mail takes some 350 bytes while that mail is read, and
  10 MB inside 100 attached mails can take about 8 seconds.
- `git interpret-trailers` puts a `Change-Id` in a paragraph of its own below a spelling that it
  doesn't know, such as `signed off by`. `--drop` skips that mail, so it keeps both.
- Dropping can make git read the diffstat as part of the message. In flowed quoted-printable, git
  2.39 joins a line that ends with a space to the next that isn't blank, which may now be `---`.
- **A From field can be forged,** and nothing here checks it. Anyone who can send mail to the thread
  can offer a trailer in another's name.
- Only a review's first address is checked, so eve@e.org can give
  `Reviewed-by: Linus <eve@e.org> <linus@e.org>`.
- **A review is gathered whatever is said around it.** That includes one just below "With that
  fixed:", and an old, unquoted one below `-----Original Message-----`.
- **A gathered value may have a stray byte from 0x80 to 0x9f,** which isn't UTF-8. Git may store it
  as a control character, so it can still put a terminal's escape in a commit.
- A review is missed in silence if its subject begins with `AW:` or `EXT: Re:`, or if it's below a
  `---` line or a diff in its reply.
- `[PATCH 0/2 v2]`, `[PATCH 0 of 2]` and `[RFC,v2,0/2]` aren't cover letters. Their reviews miss the
  patches, and may be added to the letter itself.
- If each patch of a series replies to the last, a cover letter's review reaches only the first.
- `[PATCH v2 ipv6 1/2]` counts as version 6, and misses the reviews of `[PATCH v2 0/2]`, with
  nothing said if they reach another patch. A `[PATCH RESEND 1/2]`, or a new version with no number,
  still gains the reviews of the letter that it replies to.
- `[PATCH 2/2] re: fix b`, for a module named `re`, counts as a reply, so it gains no reviews.
- A real review that's beside or below a small suggested diff is held back, so add that one by hand.
  A patch in a reply isn't noticed if it's quoted, indented, compressed or only linked to, and its
  reviews go to the patch above.
- A review that lies above a patch's final paragraph is gained again, as when a `Change-Id` in a
  paragraph of its own is below it.

## What's proved, and what's tested

A rule that's proved holds for every input, and `stet prove --thorough` checks the proofs. A rule
that's only tested has been tried on some inputs, by `stet test --thorough --scripts`.

### Proved

Two gaps apply to all of these rules:
- **A skipped mail is left as it was,** with its old keys and any trailers that were to be dropped.
  Which mails are skipped, and that the summary names them, is only tested.
- **Where a mail and its text begin and end is only tested,** and so is telling how the text is
  encoded. If [prose splits a mail](#limits), the rules hold for each piece, so a
  paragraph in the middle of that mail may have trailers renamed or dropped.

The proofs also rely on the claims of Stet's libraries, and say nothing of a run that panics.

These rules hold of **a table** that's accepted:
- Each line's spelling gets that line's key, in any case, and the table knows nothing else. Taking a
  line apart at its `=`, and which tables are refused, are only tested.
- A canonical key means itself, and has no comment, colon or control character, and no whitespace
  but plain spaces.

**The keys to drop** are just those that `--drop` names, in any case, and the other spellings of
their canonical keys. Naming one doesn't change what the table knows. Without `--drop` there are
none.

These hold of **a mail's decoded text,** for any text, table and keys to drop:
- The commit message begins and ends at the lines that NOTES.md says it does.
- If every line of its final paragraph is a trailer or a continuation below one, by the rules in
  NOTES.md, each trailer there with a key to drop goes whole, with its continuations, and every
  other known key there gets its canonical form. Otherwise nothing changes. Which characters outside
  ASCII are letters, marks and digits is only tested, on every one.
- Nothing else changes: not the text above that paragraph, another trailer's value or
  continuations, a blank line or the patch.
- A second run changes nothing. If a trailer is dropped, that's checked on every run, and the mail
  is skipped if the check fails.

These hold of **a whole mail:**
- All the bytes before and after its text, such as the header fields and the other parts, are kept.
- The new text decodes to just what's described above, whether it's plain, base64 or
  quoted-printable. In quoted-printable, the encoded bytes outside the renamed keys and the
  dropped lines are kept too.
- A mail that needs no change comes out byte for byte.

These hold of **a mailbox,** without `--gather`:
- Its messages make up the whole file. Each is written once and in order, with its own separator
  line, and is normalized unless it's skipped. A file with no message is copied.
- A second run that succeeds finds as many messages, and changes nothing.
- It's only refused if it isn't an mbox, or if the output would be split into other messages.
- The messages that are listed for the summary as still having a key to drop are just those, skipped
  or not, that come out with such a line in a decoded part. Finding and decoding the parts, which
  key is given, and printing the list are only tested.

These hold of **gathering,** which is done to the normalized mailbox:
- Each message is written once and in order, either as it was or with lines added at the end of its
  final paragraph. The rest of its decoded text, and the bytes around that, are kept.
- Each added line is a trailer in a reply, under its canonical key. That key ends in `-by`, and
  isn't `Signed-off-by` or one to drop. The trailer had no continuation, and its value has no
  control character but tabs.
- The line's first `<address>` is the one that the reply is from. The name beside it isn't checked.
- The line goes only to the reply's nearest ancestor that isn't a reply. If that's a cover letter,
  it goes only to messages whose parent is that letter, and that have its version. Replies and cover
  letters gain nothing.
- Neither that reply, nor any between it and that ancestor, has a patch of its own.
- The final paragraph that gains it was all trailers, and none had that key and address, even with
  the address on a continuation. No key and address is added twice.

These rules take as given what was read from each mail: its subject, version, ids, sender and text,
whether a reply has a patch, and the address in a patch's trailer. That reading is only tested. So
is that an offer does get added, and that a skipped mail neither gives nor gains one.

**The command** prints or saves just the normalized form of the mailbox that it read, or with
`--gather` the gathered form, once, and writes no file without `--in-place`. That it uses the table
and the mailbox that you named is only tested.

### Checked at run time

Every run checks that its output will be read as its input was. The proofs about a second run rest
on the first three of these checks:
- A text that loses a trailer is scanned again, and its mail is skipped if there's more to change.
- A changed mail is parsed again, and is skipped if its text has moved.
- The whole output is split again, and the mailbox is refused unless its messages are the same.
- A changed mail with a line that begins with `From ` is skipped if it would be read as two.
- A mail is skipped if one of its trailers would become its commit's author, subject or date.
- A flowed mail is skipped unless the edit is just what its unwrapped text asks for.

A patch that gains lines is checked in those ways too, and takes none if it would be skipped. It's
also decoded again, and the proof that its text has gained just those lines rests on that check.

### Only tested

The rest is tested by examples, against models, with damaged and rearranged input, and with
`git am`. The tests check that:
- The messages, and each one's text and character set, are found, and flowed text is unwrapped.
- The right messages are skipped, and a second run isn't refused. For an attached patch, judging one
  part's decoded text is proved, but not finding or decoding the parts.
- Wrong Content-Lengths, or a thread of 100,000 replies, don't stall a run.
- `--gather` tells which messages are patches, and finds a reply's offers. A patch takes the offers
  that it can, in order and with its own line ending, and a second run changes nothing.
- The summary is right. Finding a text's dropped and unknown keys is proved, but not collecting or
  printing them. With `--gather`, it's only tested that each message with a key to drop is named.
- Quoted-printable stays within 76 bytes a line, and base64 keeps its width.
- A wrong KEY is refused, and the exit codes are as given above.
- `--in-place` leaves the old file or the new one after a crash or a failing disk.
