# Reviews

## 2027-01-07, after `--drop`

No serious bug was found. There's one small one, and some known gaps for the owner to decide.

### What was tried
- `--drop`, alone and with `--gather`: odd KEYs, whole paragraphs, CRLF, quoted-printable, base64,
  flowed and multipart mail, right and wrong Content-Lengths, the same mail twice, a patch inside
  another mail, 19 forms of separator line, 14 of From field and 17 of `git format-patch`.
- 60,000 random mailboxes, some cut short: none panicked, and no second run changed anything. One
  was refused, as its messages would merge. 10,000 encoded texts, read back by Python, changed just
  as they did when sent plain. Without `--drop`, 10,000 mailboxes came out as before that ticket.
- `--in-place` through links, on a pipe and four runs at once, a full disk for standard output, and
  the program piped into itself.
- A table of 100,000 spellings, a 40 MB line, and 80,000 each of replies, parts, nested parts,
  header fields and dropped trailers. None took over two seconds.

### Bug (minor)
**A spelling outside ASCII is recognized in a mail that names another character set,** if its bytes
happen to be UTF-8, as in a mislabelled mail.
- Input: the table `geprüft = Reviewed-by`, and a patch with `Content-Type: text/plain;
  charset=us-ascii` (or `iso-8859-1`) whose final paragraph is `Geprüft: x`, in UTF-8 bytes.
- Right answer: it's unchanged, and the key is listed as unknown. NOTES.md says "In a mail that
  names another character set, a spelling outside ASCII is unknown".
- The program wrote `Reviewed-by: x`. That's probably what the sender meant, so it may be the note
  that should change.

### For the owner to decide, worst first
Each was seen, and follows a rule in a ticket, README.md or NOTES.md.

1. **A review can land on a patch that its sender didn't review,** with an ordinary "added" line in
   the summary.
   - Cy answers Ann's patch with a patch of his own, under `Re: [PATCH] x`. Bob's `Reviewed-by` in
     reply to Cy is added to Ann's.
   - `[PATCH 2/2] re: fix b`, for a module named `re`, counts as a reply. A review of it is added to
     patch 1/2, and not to 2/2.
   - A `[PATCH v2 1/2]` sent in reply to v1's cover letter gains the reviews of that letter.
   - A reply that says "NAK", with the sender's earlier `Reviewed-by` unquoted below
     `-----Original Message-----`, gives that review. So does one below "With that fixed:".
2. **A `Change-Id` stays with nothing said,** not even as an unknown spelling, and the exit code is
   0. Should the summary name each mail that still has a line with a dropped key? It happens if:
   - its paragraph has `(cherry picked from commit …)`, or it's written `Change-Id:I1`;
   - the commit message has a `---` line above it, or a `-- ` signature between it and the patch;
   - the patch is attached, and the covering note has a `---` line, as above a name. README.md says
     that an attached patch is reported as skipped. Only NOTES.md gives this exception;
   - the mail's separator is a bare `From MAILER-DAEMON` or `From nobody`, and it isn't the first.
     It's then read as part of the patch above.
3. **NOTES.md's open question may be a common case.** Given a message that ends with
   `signed off by: Ann <a@e>`, `git interpret-trailers` puts a `Change-Id` in a paragraph of its
   own, since it doesn't know that spelling. That's just the mail that `--drop` skips, so it keeps
   both its `Change-Id` and its spelling. The summary does say so.
4. **Prose that splits a mail now loses lines.** In a commit message with the paragraphs
   `Change-Id: I0`, then `From - to +` above `Note: more`, then `Cc: x`, the `Change-Id` is dropped
   though it isn't in the final paragraph. The only sign is "2 messages" for one.
5. **A gathered trailer loses its continuation.** `Acked-by: Bob <bob@e.org> # only the`, with
   `  x86 part` below it, is added as its first line alone. And a patch whose own `Reviewed-by: Bob`
   has its address on a continuation gains Bob's review again.
6. **A review is missed with nothing said** if its subject begins with `AW:` or `EXT: Re:`, or it's
   below a `---` line or a suggested diff in the reply. In a series where each patch replies to the
   one before, a review of the cover letter reaches only the first.
7. **Only a review's first address is checked.** From eve@e.org,
   `Reviewed-by: Linus <eve@e.org> <linus@e.org>` is added as it stands.

## 2027-01-07, a second look

This looked where the review above didn't. No serious bug was found. There are three small ones.

### What was tried
- 20,000 random mails (plain, base64, quoted-printable, flowed, multipart, CRLF) with `--drop` and
  `--gather`, read by `git mailinfo` before and after. 17 differed from what was expected. Each had
  a flowed line with a last space above a blank or quoted line, or a line of one space below an
  inner `From:` or `Date:`. Nested multiparts were left out, since git misreads them as sent.
- This project's own 126 commits, given trailers, through `git format-patch`, the tool and `git am`,
  with and without `--attach`. Every tree was the same.
- Punctuation and spaces outside ASCII in mails and tables, byte order marks, form feeds, scissors
  lines, 12 character set labels, encoded subjects, and odd ids and cover letter tags.
- Odd arguments, closed standard streams, and file names that are 255 bytes long or aren't UTF-8.
  `--in-place` kept the owner, mode and extended attributes. Under SIGINT, SIGTERM, SIGKILL or a
  limit on file size, it left the old mailbox or the new one.
- A mailbox of 4.4 GB came out right in 17 seconds. Of 53 crafted mailboxes, mostly with huge
  header fields, the slowest was 10 MB inside 99 attached mails: 8 seconds, in step with its size.

### Bugs (minor), worst first
1. **Prose is taken for a trailer if its punctuation isn't ASCII,** so a paragraph that should be
   left alone is changed.
   - Input: aliases.txt, `--drop Change-Id`, and a patch whose final paragraph is this, with a curly
     apostrophe (U+2019):

         Here’s the catch: it leaks
         tested: on arm only
         Change-Id: I1

   - Right answer: it's unchanged, as it is with a straight apostrophe. NOTES.md says that an
     unknown key "may have only letters, digits, spaces and `-_./+&`", so the paragraph isn't all
     trailers, and rules 3 and 11 apply.
   - The program wrote `Tested-by: on arm only`, dropped the `Change-Id`, and listed
     `"Here’s the catch"` as an unknown spelling. `• Fix: x`, `“foo”: x`, `→ see: x` and a Chinese
     sentence with `，` in it and `: ` after it do the same. With `--gather`, a patch whose final
     paragraph is just that first line gains a review right below it, though it should take none.
2. **A form feed after `---` moves the end of the commit message.**
   - Input: a patch whose message is `tested: on arm only`, then `---` and a form feed, then a blank
     line and `acked: Bob`.
   - Right answer: only `acked` changes. NOTES.md says that a message ends where `git am` ends it,
     and `git mailinfo` keeps all four lines.
   - The program renamed `tested`, above the final paragraph, and left `acked`. With `--- `, a form
     feed and `x`, it's the other way round: git ends the message there, and the program doesn't.
3. **A table's key may have a control character outside ASCII.**
   - Input: the table `acked = Acked`, U+0085, `by`, and a patch with `acked: Bob`.
   - Right answer: the table is refused. NOTES.md says that a key has no control character.
   - The program wrote that character into the mail's key, and exited with 0.

### For the owner to decide, worst first
Each was seen, and follows the written rules.

1. **A review of a cover letter can miss every patch, and be reported as added.** `[PATCH 0/2 v2]`,
   `[PATCH 0 of 2]` and `[RFC,v2,0/2]` aren't cover letters. If such a letter has a sign-off and a
   `---` line, the review is added to the letter itself.
2. **A reply that holds another patch gives that patch's trailers to the first.** Bob answers "How
   about this instead?" with his own patch, which has `Tested-by: Bob`. Ann's patch gains it.
3. **More ways for a `Change-Id` to stay with nothing said:**
   - the commit is below a scissors line written `--- >8 ---`, which `git am --scissors` accepts;
   - the patch is a quoted-printable attachment with its own unquoted separator line, and another
     of its trailers is long enough to be wrapped. The summary says "2 messages, 0 changed";
   - files were joined, and one lacks its last line ending or the next begins with a byte order
     mark. The next patch is then read as part of the one above.
4. **A patch gains a review that it already has,** if a `Change-Id` in a paragraph of its own lies
   below that review, and isn't dropped. Rule 8 says never, but only the final paragraph counts.
5. **Text that can't be seen is written into a commit.** A no-break space at the end of a table's
   line becomes part of the canonical key. A gathered value keeps its terminal escapes, so it can
   be shown as somebody else's `Signed-off-by`.
6. **Dropping can make git read the diffstat as part of the message.** In flowed quoted-printable,
   take a line that ends with a space, then a blank line, a `Change-Id` and `---`. Git 2.39 joins
   that first line to the next that isn't blank, which after the drop is the `---`.
