# trailers

Rewrites the trailer keys in a mailbox of patches, such as `signed off by` or `ACKED`, to their
canonical forms, and lists the spellings that it didn't know.

    stet build -o trailers

    git format-patch --stdout -3 > series.mbox
    ./trailers aliases.txt series.mbox > normalized.mbox    # or read standard input
    ./trailers --in-place aliases.txt series.mbox           # or write the file back

The summary goes to standard error:

    3 messages, 2 changed
    Keys changed:
          2  "ACKED" -> Acked-by
          1  "signed off by" -> Signed-off-by
    Unknown spellings:
          1  "Looked At By"

It exits with 0 if it wrote the mailbox, even with unknown spellings or skipped messages, 1 for a
malformed table or mailbox, 2 for wrong arguments or an unreadable file, and 3 if it couldn't write.
The mailbox is held in memory: 1 GB of patches takes about 2 GB, and two seconds.

## The alias table

[aliases.txt](aliases.txt) is one to start from. It's UTF-8, with a line for each spelling:

    # A comment
    signed off by = Signed-off-by
    Fixes = Fixes

The case of ASCII letters is ignored. A canonical key is always a spelling of itself, and a table
that gives one spelling two meanings is refused.

## What it changes

The commit message is the text of a mail above its `---` line or its diff. If every line of its
final paragraph is a `key: value` trailer or an indented continuation of one, the keys that the
table knows are rewritten. Otherwise the message is left alone. Quoted-printable, base64 and
multipart mails are read too. [NOTES.md](NOTES.md) has the details.

## What's proved, and what's tested

Proved, for the decoded text of any one mail and any table:
- Everything above the commit message's final paragraph, and everything below the commit message,
  stays byte for byte as it was.
- All that's ever replaced is the start of an unindented line, up to its first colon. So values and
  continuations stay as they were.
- Nothing changes unless each line of the final paragraph has a colon or is indented, and the first
  isn't indented.

It's also proved that the tool writes no file without `--in-place`.

Only tested, by examples, against a model, with damaged input and with `git am`:
- Finding where the commit message ends, and telling a key from prose that has a colon in it.
- That each known key gets its canonical form, and that the summary is right.
- That a second run changes nothing.
- Splitting the mailbox, finding and decoding each mail's text, and putting it all back together.
  That includes writing the new keys into quoted-printable text.
- That `--in-place` leaves the old file or the new one after a crash or a failing disk.
