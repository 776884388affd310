# Notes

## Open questions
- **Where does a commit message end in a mailed patch?** SPEC.md says "final paragraph", but a mail
  ends with its diff. We take the text above the patch, as `git am` does.
- **Is `Some words: text` a trailer if the table doesn't know it?** It may be a new spelling or it
  may be prose. We take it for a trailer if the key has at most three words, not counting a last
  "by".

## Rules that must always hold
1. Everything above a message's final paragraph stays byte for byte as it was, and so does the patch
   below it.
2. A trailer's value and its continuations are never changed.
3. A message is left unchanged unless every line of its final paragraph is a trailer or an indented
   continuation of one.
4. Every key that the table knows, in any case, gets its one canonical form. Every other key is left
   alone, and is listed in the summary.
5. Normalizing a normalized mailbox changes nothing.
6. No message is lost, split or half written.
