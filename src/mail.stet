// One mail: finds the part that holds its text, and normalizes that or adds to it where it lies.
import codec
import extra/mime
import ./aliases { Aliases }
import ./base64
import ./encodings { Encoding, Format, decode, decoded, read_encoding, read_format }
import ./flowed
import ./heading { Heading }
import ./inner_header
import ./obstacles { Obstacle, misreading }
import ./parts
import ./patch
import ./quoted_printable
import ./trailers

pub data Rename { spelling: List<u8>, canonical_key: Text }

pub data Normalized {
  bytes: List<u8>,
  is_changed: Bool,
  renames: List<Rename>,
  dropped: List<List<u8>>,
  unknown: List<List<u8>>,
}

// Pairs a normalized body with an account of what the scan of its decoded text found.
fn with_findings(take bytes: List<u8>, text: [u8], scan: trailers.Scan) -> Normalized {
  renames = scan.changes.filter(change => not change.replacement.is_empty()).map(rename => Rename {
    spelling: copy text[rename.start..rename.end],
    canonical_key: rename.replacement,
  })

  is_changed = not scan.changes.is_empty()
  Normalized { bytes, is_changed, renames, dropped: scan.dropped, unknown: scan.unknown }
}

// Normalizes a decoded text, unless the result would be misread.
fn normalize_decoded(text: [u8], format: Format, aliases: Aliases) -> patch.Normalized {
  // Nothing else is a reason to leave a text as it is.
  claim if fails and patch.normalize(text, aliases) returns edited {
    ((fails :misread or fails :misread_dropping) and not inner_header.stays(text, edited.bytes))
      or (fails :not_utf8
        and not format.is_utf8
        and not edited.scan.changes.all(it => it.replacement.is_ascii()))
      or (fails :wrapped
        and format.wrapping is some(it)
        and not (patch.normalize(flowed.unwrap(text, it), aliases) returns wanted
          and flowed.unwrap(edited.bytes, it) == wanted.bytes))
  }

  normalized = patch.normalize(text, aliases) catch _ { fail Obstacle.uncovers }
  if not inner_header.stays(text, normalized.bytes) { fail misreading(normalized.scan.dropped) }
  if not format.is_utf8 and normalized.scan.changes.any(it => not it.replacement.is_ascii()) {
    fail Obstacle.not_utf8
  }

  // Flowed text is edited as it was sent, which has to do just what its unwrapped lines ask for.
  wrapping = format.wrapping else return normalized
  wanted = patch.normalize(flowed.unwrap(text, wrapping), aliases) catch _ { fail Obstacle.wrapped }
  if flowed.unwrap(normalized.bytes, wrapping) != wanted.bytes { fail Obstacle.wrapped }
  scan = trailers.Scan { ..wanted.scan, changes: normalized.scan.changes }
  patch.Normalized { ..normalized, scan }
}

fn normalize_text(text: [u8], format: Format, aliases: Aliases) -> Normalized {
  patch.Normalized { bytes, scan } = normalize_decoded(text, format, aliases)
  with_findings(bytes, text, scan)
}

fn normalize_quoted_printable(
  body: [u8],
  newline: Str,
  format: Format,
  aliases: Aliases,
) -> Normalized {
  proved require newline == "\n" or newline == "\r\n"

  sent = quoted_printable.decode(body)
  scan = normalize_decoded(sent.text, format, aliases).scan
  with_findings(sent.apply_edits(scan.changes, newline), sent.text, scan)
}

fn normalize_base64(body: [u8], newline: Str, format: Format, aliases: Aliases) -> Normalized {
  proved require newline == "\n" or newline == "\r\n"

  text = codec.from_base64_wrapped(body) else fail Obstacle.undecodable
  normalized = normalize_text(text, format, aliases)
  if not normalized.is_changed { return Normalized { ..normalized, bytes: copy body } }
  Normalized { ..normalized, bytes: base64.rewrite(body, normalized.bytes, newline) }
}

fn normalize_body(
  body: [u8],
  encoding: Encoding,
  newline: Str,
  format: Format,
  aliases: Aliases,
) -> Normalized {
  proved require newline == "\n" or newline == "\r\n"
  claim if decoded(body, encoding) is some(text) {
    succeeds == (normalize_decoded(text, format, aliases) returns _)
  } else {
    fails :undecodable
  }

  claim if succeeds and decoded(body, encoding) is some(text) {
    decoded(result.bytes, encoding) == some(patch.normalized(text, aliases))
      and patch.is_normalized(patch.normalized(text, aliases), aliases)
      and (not result.is_changed or not patch.is_normalized(text, aliases))
  }

  claim if succeeds and not result.is_changed { result.bytes == body and result.renames.is_empty() }

  // No trailer becomes the commit's author, subject or date.
  claim if succeeds and decoded(body, encoding) is some(text) {
    inner_header.stays(text, patch.normalize(text, aliases).bytes)
  }

  claim if succeeds and encoding is :quoted_printable {
    sent = quoted_printable.decode(body)
    result.bytes == sent.apply_edits(patch.normalize(sent.text, aliases).scan.changes, newline)
  }

  match encoding {
    :plain => normalize_text(body, format, aliases)
    :base64 => normalize_base64(body, newline, format, aliases)
    :quoted_printable => normalize_quoted_printable(body, newline, format, aliases)
  }
}

fn line_ending(text: [u8]) -> Str {
  if text.contains("\r\n") { "\r\n" } else { "\n" }
}

// Where a mail's text lies, and how it's written there.
data TextPart { start: Size, end: Size, encoding: Encoding, format: Format } where start <= end

fn find_text(mail: [u8]) -> TextPart {
  message = parts.below_old_separators(mail)
  top = mail.size - message.size
  root = parts.parse(message)
  if parts.is_patch_attached(root) { fail Obstacle.attached }

  part = parts.first_part(root)
  content_type = part.headers.content_type()
  if not content_type.starts_with("text/") or content_type == "text/html" { fail Obstacle.no_text }

  (encoding, format) = (read_encoding(part), read_format(part))
  TextPart { start: top + part.body_start, end: top + part.end, encoding, format }
}

fn text_part(mail: [u8]) -> TextPart? {
  find_text(mail) catch _ { none }
}

// Whether `written` is `sent` with its text normalized. The header fields, the other parts and all
// else around the text are the same bytes.
spec fn is_rewritten(sent: [u8], part: TextPart, written: [u8], aliases: Aliases) -> Bool {
  new_end = part.end + written.size - sent.size
  part.end <= sent.size
    and part.start <= new_end
    and written[..part.start] == sent[..part.start]
    and written[new_end..] == sent[part.end..]
    and decoded(sent[part.start..part.end], part.encoding) is some(text)
    and decoded(written[part.start..new_end], part.encoding)
      == some(patch.normalized(text, aliases))
}

spec fn is_normalized(mail: [u8], part: TextPart, aliases: Aliases) -> Bool {
  part.end <= mail.size
    and decoded(mail[part.start..part.end], part.encoding) is some(text)
    and patch.is_normalized(text, aliases)
}

// Whether extra/mime finds the new text where it was put.
pub spec fn text_stays(sent: [u8], written: [u8]) -> Bool {
  text_part(sent) is some(part)
    and text_part(written) is some(found)
    and found.start == part.start
    and found.encoding == part.encoding
    and found.format == part.format
    and written.size - found.end == sent.size - part.end
}

pub proof fn second_run_changes_nothing(mail: [u8], aliases: Aliases) {
  claim if normalize(mail, aliases) returns once and normalize(once.bytes, aliases) returns twice {
    twice.bytes == once.bytes
  }
}

pub fn normalize(mail: [u8], aliases: Aliases) -> Normalized {
  claim if succeeds { is_rewritten(mail, find_text(mail), result.bytes, aliases) }

  // Quoted-printable is edited by `apply_edits`, which keeps the encoding of all but the changes.
  claim if succeeds and find_text(mail) returns part and part.encoding is :quoted_printable {
    (above, below) = (mail[..part.start], mail[part.end..])
    sent = quoted_printable.decode(mail[part.start..part.end])
    changes = patch.normalize(sent.text, aliases).scan.changes
    result.bytes == above + sent.apply_edits(changes, line_ending(above)) + below
  }

  // What it returns needs no change, and a mail that needs none is returned as it is.
  claim if succeeds {
    text_stays(mail, result.bytes) and is_normalized(result.bytes, find_text(result.bytes), aliases)
  }

  claim if find_text(mail) returns part and is_normalized(mail, part, aliases) {
    if succeeds {
      result.bytes == mail and not result.is_changed and result.renames.is_empty()
    } else {
      fails :wrapped and part.format.wrapping is not none
    }
  }

  // An entry that's only a separator line stays so.
  claim if succeeds and mail.is_empty() { result.bytes.is_empty() }

  // A text that can be normalized is only refused if it would move.
  claim if find_text(mail) returns part and fails {
    above = mail.first_items(part.start)
    sent = mail.slice(part.start, part.end) else []
    if normalize_body(sent, part.encoding, line_ending(above), part.format, aliases) returns body {
      (fails :misread or fails :misread_dropping)
        and not text_stays(mail, concat([above, body.bytes, mail[part.end..]]))
    }
  }

  part = find_text(mail)
  (above, sent, below) = (mail[..part.start], mail[part.start..part.end], mail[part.end..])
  body = normalize_body(sent, part.encoding, line_ending(above), part.format, aliases)
  bytes = concat([above, body.bytes, below])
  prove bytes[part.start..part.start + body.bytes.size] == body.bytes

  // A new key, or the line below a dropped one, could be taken for a header field or a boundary.
  if body.is_changed {
    new_part = TextPart { ..part, end: part.start + body.bytes.size }
    if text_part(bytes) != new_part { fail misreading(body.dropped) }
  }

  Normalized { ..body, bytes }
}

// ## Gathering

pub fn read_heading(mail: [u8]) -> Heading {
  heading.read(mime.Headers.parse(parts.below_old_separators(mail)))
}

// A mail's text as its sender wrote it: decoded and unwrapped, but in its own character set.
pub data Body { text: List<u8>, is_utf8: Bool }

pub fn read_body(mail: [u8]) -> Body {
  part = find_text(mail)
  text = decode(mail[part.start..part.end], part.encoding)
  wrapping = part.format.wrapping else return Body { text, is_utf8: part.format.is_utf8 }
  Body { text: flowed.unwrap(text, wrapping), is_utf8: part.format.is_utf8 }
}

// Whether a mail has a patch, in its text or in a part of its own.
pub fn has_patch(mail: [u8], body: Body) -> Bool {
  patch.contents(body.text) != :no_patch or parts.has_bare_patch(mail)
}

// Whether `written` is `sent` with these lines in its decoded text. The header fields, the other
// parts and all else around the text are the same bytes.
spec fn is_inserted(sent: [u8], part: TextPart, written: [u8], new_lines: [[u8]]) -> Bool {
  new_end = part.end + written.size - sent.size
  part.end <= sent.size
    and part.start <= new_end
    and written[..part.start] == sent[..part.start]
    and written[new_end..] == sent[part.end..]
    and decoded(sent[part.start..part.end], part.encoding) is some(text)
    and decoded(written[part.start..new_end], part.encoding) is some(new_text)
    and patch.is_extended(text, new_lines, new_text)
}

// Whether the mail has gained just these lines, and extra/mime finds its text where it was.
pub spec fn is_extended(sent: [u8], new_lines: [[u8]], written: [u8]) -> Bool {
  text_part(sent) is some(part)
    and is_inserted(sent, part, written, new_lines)
    and text_stays(sent, written)
}

// Returns the mail with new lines at the end of its final paragraph, unless they'd be misread.
pub fn add_lines(mail: [u8], new_lines: [List<u8>]) -> List<u8> {
  claim if succeeds { is_extended(mail, new_lines, result) }

  part = find_text(mail)
  (above, sent, below) = (mail[..part.start], mail[part.start..part.end], mail[part.end..])
  text = decode(sent, part.encoding)
  newline = line_ending(above)
  insertion =
    patch.place_lines(text, new_lines, if text.has('\n') { line_ending(text) } else { newline })
  new_text = insertion.apply(text)
  body = match part.encoding {
    :plain => copy new_text
    :base64 => base64.rewrite(sent, new_text, newline)
    :quoted_printable =>
      quoted_printable.decode(sent).insert(insertion.at, insertion.bytes, newline)
  }

  bytes = concat([above, body, below])
  new_part = TextPart { ..part, end: part.start + body.size }
  if text_part(bytes) != new_part or decode(body, part.encoding) != new_text {
    fail Obstacle.misread
  }

  // A flowed line that ends with a space would take in the new one below it.
  if part.format.wrapping is some(wrapping) {
    unwrapped = flowed.unwrap(text, wrapping)
    wanted = patch.place_lines(unwrapped, new_lines, "\n").apply(unwrapped)
    if flowed.unwrap(new_text, wrapping) != wanted { fail Obstacle.wrapped }
  }

  bytes
}
