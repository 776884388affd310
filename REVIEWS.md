# Reviews

## 2027-01-07, after `--drop`

No serious bug was found. There's one small one, and some known gaps for the owner to decide.

### What was tried
- `--drop`, alone and with `--gather`: odd KEYs, whole paragraphs, CRLF, quoted-printable, base64,
  flowed and multipart mail, right and wrong Content-Lengths, the same mail twice, a patch inside
  another mail, 19 forms of separator line, 14 of From field and 17 of `git format-patch`.
- 60,000 random mailboxes, some cut short: none panicked, and no second run changed anything. One
  was refused, as its messages would merge. 10,000 encoded texts, read back by Python, changed just
  as they did when sent plain. Without `--drop`, 10,000 mailboxes came out as before that ticket.
- `--in-place` through links, on a pipe and four runs at once, a full disk for standard output, and
  the program piped into itself.
- A table of 100,000 spellings, a 40 MB line, and 80,000 each of replies, parts, nested parts,
  header fields and dropped trailers. None took over two seconds.

### Bug (minor)
**A spelling outside ASCII is recognized in a mail that names another character set,** if its bytes
happen to be UTF-8, as in a mislabelled mail.
- Input: the table `geprüft = Reviewed-by`, and a patch with `Content-Type: text/plain;
  charset=us-ascii` (or `iso-8859-1`) whose final paragraph is `Geprüft: x`, in UTF-8 bytes.
- Right answer: it's unchanged, and the key is listed as unknown. NOTES.md says "In a mail that
  names another character set, a spelling outside ASCII is unknown".
- The program wrote `Reviewed-by: x`. That's probably what the sender meant, so it may be the note
  that should change.

### For the owner to decide, worst first
Each was seen, and follows a rule in a ticket, README.md or NOTES.md.

1. **A review can land on a patch that its sender didn't review,** with an ordinary "added" line in
   the summary.
   - Cy answers Ann's patch with a patch of his own, under `Re: [PATCH] x`. Bob's `Reviewed-by` in
     reply to Cy is added to Ann's.
   - `[PATCH 2/2] re: fix b`, for a module named `re`, counts as a reply. A review of it is added to
     patch 1/2, and not to 2/2.
   - A `[PATCH v2 1/2]` sent in reply to v1's cover letter gains the reviews of that letter.
   - A reply that says "NAK", with the sender's earlier `Reviewed-by` unquoted below
     `-----Original Message-----`, gives that review. So does one below "With that fixed:".
2. **A `Change-Id` stays with nothing said,** not even as an unknown spelling, and the exit code is
   0. Should the summary name each mail that still has a line with a dropped key? It happens if:
   - its paragraph has `(cherry picked from commit …)`, or it's written `Change-Id:I1`;
   - the commit message has a `---` line above it, or a `-- ` signature between it and the patch;
   - the patch is attached, and the covering note has a `---` line, as above a name. README.md says
     that an attached patch is reported as skipped. Only NOTES.md gives this exception;
   - the mail's separator is a bare `From MAILER-DAEMON` or `From nobody`, and it isn't the first.
     It's then read as part of the patch above.
3. **NOTES.md's open question may be a common case.** Given a message that ends with
   `signed off by: Ann <a@e>`, `git interpret-trailers` puts a `Change-Id` in a paragraph of its
   own, since it doesn't know that spelling. That's just the mail that `--drop` skips, so it keeps
   both its `Change-Id` and its spelling. The summary does say so.
4. **Prose that splits a mail now loses lines.** In a commit message with the paragraphs
   `Change-Id: I0`, then `From - to +` above `Note: more`, then `Cc: x`, the `Change-Id` is dropped
   though it isn't in the final paragraph. The only sign is "2 messages" for one.
5. **A gathered trailer loses its continuation.** `Acked-by: Bob <bob@e.org> # only the`, with
   `  x86 part` below it, is added as its first line alone. And a patch whose own `Reviewed-by: Bob`
   has its address on a continuation gains Bob's review again.
6. **A review is missed with nothing said** if its subject begins with `AW:` or `EXT: Re:`, or it's
   below a `---` line or a suggested diff in the reply. In a series where each patch replies to the
   one before, a review of the cover letter reaches only the first.
7. **Only a review's first address is checked.** From eve@e.org,
   `Reviewed-by: Linus <eve@e.org> <linus@e.org>` is added as it stands.
