# Notes

## Rules that must always hold
1. Everything above a message's final paragraph stays byte for byte as it was, and so does the patch
   below it.
2. A message is left unchanged unless every line of its final paragraph is a trailer or an indented
   continuation of one.
3. A trailer's value and its continuations are never changed. Only whole trailers with a key that
   `--drop` names are ever removed.
4. Every key that the table knows, in any case, gets its one canonical form. Every other key is left
   alone, and is listed in the summary. Neither applies to a trailer that's dropped.
5. A second run changes nothing, whether it normalizes or gathers.
6. No message is lost, split or half written.
7. A mail that's skipped comes out unchanged, and the summary names it.
8. The summary names every message that keeps a line with a key to drop.
9. With `--gather`, a patch gains only trailers that their own senders gave in reply to it or its
   cover letter, and never one that its final paragraph already has.
10. Apart from the added lines, every message's decoded text is just what it would be without
    `--gather`.

## Other rules

### Commit messages and keys
- A commit message ends at the first line that is `---` and any whitespace, or begins with
  `--- FILE`, `diff -` or `Index: `. If there's none, it ends at the first `-- ` signature line. A
  form feed counts as whitespace here, though it doesn't for `git am`.
- The subject and the other header fields are never trailers. Nor are any `From:`, `Subject:` and
  `Date:` lines that begin the text, which `git am` takes for the commit's own.
- A line of only whitespace is blank. A continuation begins with a space or a tab.
- A known key needs only a colon after it, and any blanks before that colon are removed. An unknown
  one also needs whitespace or the line's end after the colon, and may have only letters, digits,
  spaces and `-_./+&`. It has at most three words, not counting a last "by". Outside ASCII, it may
  have only Unicode's letters, marks and decimal digits. Bytes that aren't UTF-8 count as letters.
- `[name: note]` and `(cherry picked from …)` aren't trailers, so their paragraph is left alone, and
  none of its keys is listed as changed or unknown.
- Case is ignored as Unicode folds it, so `Ü` is `ü` and `ß` is `SS`, but Turkish `ı` isn't `I`.
- A key in the table begins with a letter, a digit or a character outside ASCII, and has no `:`, `=`
  or control character. A canonical key has no whitespace but plain spaces. Both go by Unicode, but
  only ASCII's whitespace is trimmed from around a key. A canonical key can't be `Index`, or begin
  with `From ` or `diff -`, since it would cut the message short.

### Parts and encodings
- Only the first part of a multipart mail is normalized.
- A mail's patch is attached if its first part has no `---` line or diff, and a later part, once
  decoded, has something other than blank lines above its first one. That part may be of any type
  but HTML, and may be an attached mail or lie in one. One that can't be decoded doesn't count.
- An attached patch's own unquoted `From … 00:00:00 2001` line begins a message, as in git. The
  covering note and the patch are then normalized as two mails, and neither is skipped.
- A rule that looks in every decodable part takes in HTML, attachments of any type and the parts of
  attached mails, and goes by the unwrapped lines of flowed text. It leaves out all their headers,
  and what lies before a multipart's first boundary or after its last.
- A quoted `>From …` line is kept as it's stored. At the top of a header, the header is read below
  it. In a text it's never a trailer, as for `git am`.
- Keys are compared and written as UTF-8. A spelling whose bytes are UTF-8 is recognized whatever
  character set its mail names.
- A base64 text that changes is encoded again, so rules 1 and 3 hold for its decoded bytes. In
  quoted-printable, soft line breaks go before, in or after a new key that would make its line
  longer than 76 bytes.

### When a mail is skipped
- It's skipped if its patch is attached. That reason comes before the others, and none of its keys
  is listed as changed or unknown.
- It's skipped if its first part is HTML, isn't text, or can't be decoded. UTF-16, UTF-32 and
  uuencode count as not decodable.
- It's skipped if it names a character set other than UTF-8, and would get a key outside ASCII.
- It's skipped if its new keys or dropped trailers would change where its text begins or ends. That
  happens if a line would become a header field, one of the three fields that may begin the text, or
  a separator.
- A `format=flowed` text is judged by its unwrapped lines. It's skipped if they call for other
  changes than its lines do as they were sent, as when one of its trailers is wrapped.
- It's skipped if its size would change, and it couldn't be read correctly without its
  Content-Length, because it has unquoted From lines. One that's ordinary text, by the rule in
  README.md, doesn't count.
- If `--drop` takes a whole paragraph, the one above it becomes final. The mail is skipped if that
  one is all trailers, and has a key to rename or to drop.

### The mailbox
- A Content-Length is kept as it was, and the summary counts those that are now out of date. One
  that ends at a From line that's ordinary text is wrong.
- If new keys, gathered lines or dropped ones would make a wrong Content-Length end exactly at a
  later message, so that a reader took several messages for one, the whole mailbox is refused.
- `--in-place` takes turns with other runs of this tool, but doesn't take a mail program's locks. It
  starts again if the file changes meanwhile, but mail that arrives just as it saves can be lost.

### With `--drop`
- An empty KEY, or one with a colon, is a wrong argument. KEY isn't trimmed, so one with a blank at
  either end matches nothing. Naming a key doesn't make it known, so `Change-Id:I1` is a trailer
  only if the table has that key.
- A trailer's line endings go with it. Every other byte stays, including the blank lines around a
  paragraph that had nothing else.
- In quoted-printable, a trailer's own soft line breaks go with it. One is left in its place if the
  encoded line would otherwise be longer than 76 bytes, or the text would lose its last line ending.
- The summary lists each dropped key as it was spelled, without any blanks before its colon, just
  before the unknown spellings and ordered like them. It's in neither of the other lists.
- A message keeps a key to drop, skipped or not, if it comes out with a line that begins with that
  key, any blanks and a colon, in any decodable part. The line needn't be a trailer, so it may be
  below `---`, in a reply, or a `Date:` line that begins the text. The summary has one line for each
  such message, with its first such key as it's spelled, last but for the lines of `--gather`.
- With `--gather`, dropping comes first, in replies too. So a patch that loses its whole final
  paragraph takes offers just if the one above is all trailers, and they go at the end of that one.
  A reply's line with a dropped key is neither gathered nor reported as an offer or an unknown key.

### With `--gather`
- A message is a reply if its decoded subject begins with `Re:`, in any case, after any `[tags]`.
  Otherwise it's a cover letter if a leading tag's last word is zeros, a slash and digits. Any other
  is a patch if it's skipped, or has a `---` line or diff. That may be in a later part, as with
  `git format-patch --attach --no-stat`.
- A message's parent is the mailbox's first message whose Message-ID has, as its first `<…>`,
  exactly the first `<…>` in its In-Reply-To. It may come later in the file.
- A reply answers its nearest ancestor that isn't a reply. If the thread breaks off or goes in a
  circle first, it answers nothing. A message that isn't a reply begins its own thread, so a new
  version below a reply with a patch gains its own reviews.
- A message's version is the last number just after a `v` or `V` in its subject's leading tags, or
  else 1. A number is a run of ASCII digits, so `v02` and `v2.1` are both 2.
- A reply's decoded, unwrapped text is read as far as a commit message would go. An offer may be
  anywhere there, even among prose, and the case of its `-by` is ignored. Quoted lines and skipped
  replies offer nothing.
- A trailer's address is the first `<…>` after its colon. In a patch, that may be on a continuation,
  but in a reply it has to be on the first line. Addresses are compared ignoring ASCII case.
- An offer is the sender's own if its address is the only one in the reply's From field. One in a
  quoted name or a comment doesn't count. A reply with two From fields has no offer of its own.
- A reply, skipped or not, has a patch of its own if any decodable part has a line that begins with
  `diff -` or `+++ `. The summary names the nearest such reply.
- An offer that's held back, for such a patch or for its continuation, keeps no later offer out.
- Offers go at the end of a patch's final paragraph, in mailbox order, as the canonical key, a
  colon, a space, and the rest of that one line without its outer blanks. They get the patch's
  encoding, and the line ending of that paragraph's last line. If the paragraph already has a
  trailer with that key and address, nothing is said.
- A patch takes no offer if it's skipped, or its final paragraph is missing or isn't all trailers.
  It has no trailers then, so every offer to it is reported.
- A patch can't take a value that isn't ASCII if either mail names a character set other than UTF-8,
  or such a key if it names one itself. Nor can it take a value with one of Unicode's control
  characters other than a tab, which rules out ISO-2022-JP's escapes. A stray byte from 0x80 to
  0x9f, which isn't UTF-8, is no control character, so its value is added.
- A patch's other offers are added together. It takes none of them if they'd be misread, as below a
  flowed line that ends with a space, or would cause something that gets a mail skipped, such as
  resizing one that relies on its Content-Length.
- The summary ends with a line for each offer and patch, in order of reply, line and patch. An offer
  gets just one line if it isn't the sender's own, answers no patch, is in or below a reply with a
  patch, or has a continuation. That line has the first of those reasons, and is there even if the
  patch already has the trailer. A line with an unknown key and the sender's address gets one too,
  whatever its reply answers.
