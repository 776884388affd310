# trailers

Rewrites the trailer keys in a mailbox of patches, such as `signed off by` or `ACKED`, to their
canonical forms, and lists the spellings that it didn't know.

    stet build -o trailers

    git format-patch --stdout -3 > series.mbox
    ./trailers aliases.txt series.mbox > normalized.mbox    # or read standard input
    ./trailers --in-place aliases.txt series.mbox           # or write the file back
    ./trailers --gather aliases.txt thread.mbox > out.mbox  # also copy reviews from replies
    ./trailers --drop Change-Id aliases.txt < series.mbox   # also remove those trailers

The summary goes to standard error:

    3 messages, 2 changed
    Keys changed:
          2  "ACKED" -> Acked-by
          1  "signed off by" -> Signed-off-by
    Unknown spellings:
          1  "Looked At By"

It exits with 0 if it wrote the mailbox, even with unknown spellings or skipped messages, 1 for a
malformed table or mailbox, or one whose messages would merge, 2 for wrong arguments or an
unreadable file, and 3 if it couldn't write.
The mailbox is held in memory: 1 GB of patches takes about 2 GB, and about three seconds. Time
grows in step with size, whatever the Content-Lengths say. Each part of a multipart mail takes some
350 bytes more while that mail is read. `--drop` adds a second or two for each GB. With `--gather`,
1 GB of patches and replies takes about 3 GB and ten seconds, and each offer to a cover letter is
judged once for each of its patches.

## The alias table

[aliases.txt](aliases.txt) is one to start from. It's UTF-8, with a line for each spelling:

    # A comment
    signed off by = Signed-off-by
    Fixes = Fixes

Case is ignored. A canonical key is always a spelling of itself, and a table that gives one spelling
two meanings is refused. A comment needs a line of its own, so a table is also refused if a
canonical key has a space, then `#`, then anything more. `Bug #` is a good key. It's refused too if
any key has a control character, or a canonical key has any whitespace but plain spaces, such as a
no-break space at the end of its line.

## What it changes

The commit message is the text of a mail above its `---` line or its diff. If every line of its
final paragraph is a `key: value` trailer or an indented continuation of one, the keys that the
table knows are rewritten. Otherwise the message is left alone. Quoted-printable, base64, flowed
and multipart mails are read too. [NOTES.md](NOTES.md) has the details.

A patch that's attached below a covering note isn't normalized. Its mail is left as it was, and the
summary says `Skipped message 3: its patch is an attachment`. Mail from `git format-patch --attach`
or `--inline` has its commit message in the first part, so it's normalized.

**A signed mail is rewritten too,** so if a key changes or a line is added or dropped, its PGP or
DKIM signature will no longer match. Check signatures first.

## Dropping trailers

`--drop KEY` removes every trailer with that key, and its continuations, from each final paragraph
that's all trailers. It may be repeated, and works with `--in-place`. Case is ignored. KEY needn't
be in the table, but if it is, every spelling of its canonical key goes. Say that a message ends:

    signed off by: Ann <ann@example.org>
    Change-Id: I8f3a2c
    tested: Cy <cy@example.org>
      on arm64

After `./trailers --drop change-id --drop Tested-by --in-place aliases.txt series.mbox`, it ends:

    Signed-off-by: Ann <ann@example.org>

and the summary says:

    1 message, 1 changed
    Keys changed:
          1  "signed off by" -> Signed-off-by
    Trailers dropped:
          1  "Change-Id"
          1  "tested"

With `--gather`, dropping comes first, and a reply's line with a dropped key is ignored.

**A `Change-Id` can still get through.** It stays if it's outside the final paragraph, or that
paragraph isn't all trailers. It also stays in a mail that the summary says was skipped. One reason
for that is that its whole final paragraph would go, and the paragraph above is trailers with a key
to rename or drop, which a second run would then change. The exit code is still 0, but the summary
names each message that comes out with a line that begins with such a key and a colon:

    Message 3 still has "Change-Id"

It looks in every part that can be decoded, and below `---` too, but not in header fields or inside
a compressed file. [NOTES.md](NOTES.md) has the details.

## Gathering reviews from replies

`--gather` normalizes as usual, and then copies trailers from replies onto the patches that they
answer. It works with `--in-place`. Say that thread.mbox is:

    From 1234 Mon Sep 17 00:00:00 2001
    From: Ann <ann@example.org>
    Subject: [PATCH] Fix the parser
    Message-ID: <p1@example.org>

    It lost the last line.

    Signed-off-by: Ann <ann@example.org>
    ---
    diff --git a/parser.c b/parser.c

    From 1234 Mon Sep 17 00:00:00 2001
    From: Bob <bob@example.org>
    Subject: Re: [PATCH] Fix the parser
    In-Reply-To: <p1@example.org>

    Looks good, and Cy tried it.
    reviewed by: Bob <bob@example.org>
    tested: Cy <cy@example.org>

    Thanks

After `./trailers --gather --in-place aliases.txt thread.mbox`, the patch's message ends with:

    Signed-off-by: Ann <ann@example.org>
    Reviewed-by: Bob <bob@example.org>

and the summary says:

    2 messages, 1 changed
    Message 2: Reviewed-by added to message 1
    Message 2: Tested-by not added: it isn't the sender's own

A reply offers each unindented trailer whose canonical key ends in `-by`, other than
`Signed-off-by`. It's added only if its `<address>` is the one that the reply is from, and the patch
has no trailer with that key and address. A reply to a cover letter, such as `[PATCH 0/3]`, answers
every patch whose parent is that letter, and that has its version. An offer isn't added if it goes
on to an indented line, which may or may not be part of it. The summary says so, and also if an
offer answers no patch, if a patch can't take it, as when its final paragraph isn't all trailers or
the value has a control character, and if a line with the sender's address has a key that the table
doesn't know. [NOTES.md](NOTES.md) has the details.

The mail can't always settle which patch a review is for, so two rules decide, and each has limits:
- **A reply has a patch of its own** if any part that can be decoded has a line that begins with
  `diff -` or `+++ `. No offer in it, or in the replies below it, is added, and the summary says
  `message 2 has a patch of its own`. That also holds back a real review that's beside or below a
  small suggested diff, so add that one by hand. A patch that's quoted, indented, compressed or only
  linked to isn't noticed, and its reviews go to the patch above. A new `[PATCH v2]` that's sent
  below such a reply still gains its own reviews.
- **A version** is the last number just after a `v` or `V` in the subject's leading tags, or else 1.
  So `[PATCH v2 ipv6 1/2]` is version 6, and misses the reviews of `[PATCH v2 0/2]`, with nothing
  said if they reach another patch. A `[PATCH RESEND 1/2]`, or a new version with no number, still
  gains the reviews of the letter that it replies to.

**A From field can be forged,** and nothing here checks it, so anyone who can send mail to the
thread can offer a trailer in another's name. **A review that's given on a condition is gathered
too,** even just below "With that fixed:". Read the replies that the summary names before you apply
the patches.

## Where a message begins

A line may begin a message if it's `From ` and then a time and a year, just an address, a dash and
anything, or nothing. It does if any of these is so, and is otherwise ordinary text:
- It's the file's first separator.
- It has a time and a year in the form `00:00:00 2001`.
- The line just below it is a header field (a name of printable ASCII with no space, then a colon),
  or begins with `>From `.

So git's, Thunderbird's and Gmail's mailboxes are all read. **Prose that meets this rule still
splits a mail,** as `From - to +` does just above `Note: …` or a URL, unless the mail has a
Content-Length that's right. The paragraph above it is then taken for a final one.

## What's proved, and what's tested

### Proved

Two gaps apply to all of these rules:
- **A skipped mail is left as it was,** with its old keys and any trailers that were to be dropped.
  Which mails are skipped, and that the summary names them, is only tested.
- **Where a mail and its text begin and end is only tested,** and so is telling how the text is
  encoded. If [prose splits a mail](#where-a-message-begins), the rules hold for each piece, so a
  paragraph in the middle of that mail may have trailers renamed or dropped.

The proofs also rely on the claims of Stet's libraries, and say nothing of a run that panics.

**The table,** if it's accepted:
- Each line's spelling gets that line's key, in any case, and the table knows nothing else. Taking a
  line apart at its `=`, and which tables are refused, are only tested.
- A canonical key means itself, and has no comment, colon or control character, and no whitespace
  but plain spaces.

**The keys to drop** are just those that `--drop` names, in any case, and the other spellings of
their canonical keys. Naming one doesn't change what the table knows. Without `--drop` there are
none.

**A mail's decoded text,** for any text, table and keys to drop:
- The commit message begins and ends at the lines that NOTES.md says it does.
- If every line of its final paragraph is a trailer or a continuation below one, by the rules in
  NOTES.md, each trailer there with a key to drop goes whole, with its continuations, and every
  other known key there gets its canonical form. Otherwise nothing changes. Which characters outside
  ASCII are letters, marks and digits is only tested, on every one.
- Nothing else changes: not the text above that paragraph, another trailer's value or
  continuations, a blank line or the patch.
- A second run changes nothing. If a trailer is dropped, that's checked on every run, and the mail
  is skipped if the check fails.

**A mail:**
- All the bytes before and after its text, such as the header fields and the other parts, are kept.
- The new text decodes to just what's described above, whether it's plain, base64 or
  quoted-printable. In quoted-printable, the encoded bytes outside the renamed keys and the
  dropped lines are kept too.
- A mail that needs no change comes out byte for byte.

**A mailbox,** without `--gather`:
- Its messages make up the whole file. Each is written once and in order, with its own separator
  line, and is normalized unless it's skipped. A file with no message is copied.
- A second run that succeeds finds as many messages, and changes nothing.
- It's only refused if it isn't an mbox, or if the output would be split into other messages.
- The messages that are listed for the summary as still having a key to drop are just those, skipped
  or not, that come out with such a line in a decoded part. Finding and decoding the parts, which
  key is given, and printing the list are only tested.

**Gathering,** which is done to the normalized mailbox:
- Each message is written once and in order, either as it was or with lines added at the end of its
  final paragraph. The rest of its decoded text, and the bytes around that, are kept.
- Each added line is a trailer in a reply, under its canonical key. That key ends in `-by`, and
  isn't `Signed-off-by` or one to drop. The trailer had no continuation, and its value has no
  control character but tabs.
- The line's first `<address>` is the one that the reply is from. The name beside it isn't checked.
- The line goes only to the reply's nearest ancestor that isn't a reply. If that's a cover letter,
  it goes only to messages whose parent is that letter, and that have its version. Replies and cover
  letters gain nothing.
- Neither that reply, nor any between it and that ancestor, has a patch of its own.
- The final paragraph that gains it was all trailers, and none had that key and address, even with
  the address on a continuation. No key and address is added twice.

These rules take as given what was read from each mail: its subject, version, ids, sender and text,
whether a reply has a patch, and the address in a patch's trailer. That reading is only tested. So
is that an offer does get added, and that a skipped mail neither gives nor gains one.

**The command** prints or saves just the normalized form of the mailbox that it read, or with
`--gather` the gathered form, once, and writes no file without `--in-place`. That it uses the table
and the mailbox that you named is only tested.

### Checked at run time

Every run checks that its output will be read as its input was. The proofs about a second run rest
on the first three of these checks:
- A text that loses a trailer is scanned again, and its mail is skipped if there's more to change.
- A changed mail is parsed again, and is skipped if its text has moved.
- The whole output is split again, and the mailbox is refused unless its messages are the same.
- A changed mail with a line that begins with `From ` is skipped if it would be read as two.
- A mail is skipped if one of its trailers would become its commit's author, subject or date.
- A flowed mail is skipped unless the edit is just what its unwrapped text asks for.

A patch that gains lines is checked in those ways too, and takes none if it would be skipped. It's
also decoded again, and the proof that its text has gained just those lines rests on that check.

### Only tested

By examples, against a model, with damaged and rearranged input, and with `git am`:
- Finding the messages, each one's text and its character set, and unwrapping flowed text.
- Which messages are skipped, and that a second run isn't refused. For an attached patch, judging
  one part's decoded text is proved, but not finding or decoding the parts.
- That wrong Content-Lengths, or a thread of 100,000 replies, don't stall a run.
- For `--gather`, which messages are patches, where a reply's offers may lie, that a patch takes the
  offers that it can, in order and with its own line ending, and that a second run changes nothing.
- The summary. Finding a text's dropped and unknown keys is proved, but not collecting or printing
  them. With `--gather`, it's only tested that each message with a key to drop is named.
- That quoted-printable stays within 76 bytes a line, and that base64 keeps its width.
- Which KEYs are refused, and the exit codes.
- That `--in-place` leaves the old file or the new one after a crash or a failing disk.
