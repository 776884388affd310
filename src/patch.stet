// The text of a mailed patch: a commit message, and then a diff or a signature.
import ./aliases { Aliases }
import ./edits
import ./paragraphs { final_paragraph, is_blank, line_at }
import ./trailers

// These are the lines at which `git am` ends a commit message.
fn starts_patch(line: [u8]) -> Bool {
  if line.strip_prefix("---") is some(rest) {
    return is_blank(rest) or (rest is [' ', first, ..] and not first.is_space())
  }

  line.starts_with("diff -") or line.starts_with("Index: ")
}

fn starts_signature(line: [u8]) -> Bool { line == "-- ".bytes or line == "-- \r".bytes }

fn find_line(text: [u8], is_wanted: fn([u8]) -> Bool) -> Size? {
  claim if result is some(start) { start < text.size }

  var at = 0
  while at < text.size {
    line = line_at(text, at)
    if is_wanted(line) { return at }
    at += line.size + 1
  }

  none
}

// Where the commit message ends. A reply or an empty commit has no patch, but may have a signature.
fn message_end(body: [u8]) -> Size {
  claim result <= body.size

  find_line(body, starts_patch) else find_line(body, starts_signature) else body.size
}

// The offsets in `scan` are those of the original body.
pub data Normalized { bytes: List<u8>, scan: trailers.Scan }

pub fn normalize(body: [u8], aliases: Aliases) -> Normalized {
  spec message = body[..message_end(body)]

  // All that's above the final paragraph stays as it was, and so does the patch.
  claim result.bytes.starts_with(body[..final_paragraph(message).start])
  claim result.bytes.ends_with(body[message.size..])

  // Nothing changes unless the whole final paragraph is trailers.
  claim result.bytes == body or trailers.ends_with_trailers(message)

  // Only keys are replaced, so values and continuations stay as they were.
  claim result.bytes == edits.edited(body, result.scan.renames, body.size)
  claim every rename in result.scan.renames { trailers.is_key(message, rename.start, rename.end) }

  scan = trailers.scan(body[..message_end(body)], aliases)
  Normalized { bytes: edits.apply(body, scan.renames), scan }
}
