// Normalizes one mail's text where it lies, in the mail's own encoding.
import codec
import ./aliases { Aliases }
import ./base64
import ./encodings { Encoding, Format, decoded }
import ./flowed
import ./inner_header
import ./mail_text { TextPart, find_text, line_ending, old_and_new_text, text_stays }
import ./obstacles { Obstacle, misreading }
import ./patch
import ./quoted_printable
import ./trailers

pub data Rename { spelling: List<u8>, canonical_key: Text }

pub data Normalized {
  bytes: List<u8>,
  is_changed: Bool,
  renames: List<Rename>,
  dropped: List<List<u8>>,
  unknown: List<List<u8>>,
}

// Pairs a normalized body with an account of what the scan of its decoded text found.
fn with_findings(take bytes: List<u8>, text: [u8], scan: trailers.Scan) -> Normalized {
  renames = scan.changes.filter(change => not change.is_removal()).map(rename => Rename {
    spelling: copy text[rename.start..rename.end],
    canonical_key: rename.replacement,
  })

  is_changed = not scan.changes.is_empty()
  Normalized { bytes, is_changed, renames, dropped: scan.dropped, unknown: scan.unknown }
}

// Normalizes a decoded text, unless the result would be misread.
fn normalize_decoded(text: [u8], format: Format, aliases: Aliases) -> patch.Normalized {
  // Nothing else is a reason to leave a text as it is.
  claim if fails and patch.normalize(text, aliases) returns edited {
    ((fails :misread or fails :misread_dropping) and not inner_header.stays(text, edited.bytes))
      or (fails :not_utf8
        and not format.is_utf8
        and not edited.scan.changes.all(it => it.replacement.is_ascii()))
      or (fails :wrapped
        and format.wrapping is some(it)
        and not (patch.normalize(flowed.unwrap(text, it), aliases) returns wanted
          and flowed.unwrap(edited.bytes, it) == wanted.bytes))
  }

  normalized = patch.normalize(text, aliases) catch _ { fail Obstacle.uncovers }
  if not inner_header.stays(text, normalized.bytes) { fail misreading(normalized.scan.dropped) }
  if not format.is_utf8 and normalized.scan.changes.any(it => not it.replacement.is_ascii()) {
    fail Obstacle.not_utf8
  }

  // Flowed text is edited as it was sent, which has to do just what its unwrapped lines ask for.
  wrapping = format.wrapping else return normalized
  wanted = patch.normalize(flowed.unwrap(text, wrapping), aliases) catch _ { fail Obstacle.wrapped }
  if flowed.unwrap(normalized.bytes, wrapping) != wanted.bytes { fail Obstacle.wrapped }
  scan = trailers.Scan { ..wanted.scan, changes: normalized.scan.changes }
  patch.Normalized { ..normalized, scan }
}

fn normalize_text(text: [u8], format: Format, aliases: Aliases) -> Normalized {
  patch.Normalized { bytes, scan } = normalize_decoded(text, format, aliases)
  with_findings(bytes, text, scan)
}

fn normalize_quoted_printable(
  body: [u8],
  newline: Str,
  format: Format,
  aliases: Aliases,
) -> Normalized {
  proved require newline == "\n" or newline == "\r\n"

  sent = quoted_printable.decode(body)
  scan = normalize_decoded(sent.text, format, aliases).scan
  with_findings(sent.apply_edits(scan.changes, newline), sent.text, scan)
}

fn normalize_base64(body: [u8], newline: Str, format: Format, aliases: Aliases) -> Normalized {
  proved require newline == "\n" or newline == "\r\n"

  text = codec.from_base64_wrapped(body) else fail Obstacle.undecodable
  normalized = normalize_text(text, format, aliases)
  if not normalized.is_changed { return Normalized { ..normalized, bytes: copy body } }
  Normalized { ..normalized, bytes: base64.rewrite(body, normalized.bytes, newline) }
}

fn normalize_body(
  body: [u8],
  encoding: Encoding,
  newline: Str,
  format: Format,
  aliases: Aliases,
) -> Normalized {
  proved require newline == "\n" or newline == "\r\n"
  claim if decoded(body, encoding) is some(text) {
    succeeds == (normalize_decoded(text, format, aliases) returns _)
  } else {
    fails :undecodable
  }

  claim if succeeds and decoded(body, encoding) is some(text) {
    decoded(result.bytes, encoding) == some(patch.normalized(text, aliases))
      and patch.is_normalized(patch.normalized(text, aliases), aliases)
      and (not result.is_changed or not patch.is_normalized(text, aliases))
  }

  claim if succeeds and not result.is_changed { result.bytes == body and result.renames.is_empty() }

  // No trailer becomes the commit's author, subject or date.
  claim if succeeds and decoded(body, encoding) is some(text) {
    inner_header.stays(text, patch.normalize(text, aliases).bytes)
  }

  claim if succeeds and encoding is :quoted_printable {
    sent = quoted_printable.decode(body)
    result.bytes == sent.apply_edits(patch.normalize(sent.text, aliases).scan.changes, newline)
  }

  match encoding {
    :plain => normalize_text(body, format, aliases)
    :base64 => normalize_base64(body, newline, format, aliases)
    :quoted_printable => normalize_quoted_printable(body, newline, format, aliases)
  }
}

// Whether `written` is `sent` with its text normalized, and no other change.
spec fn is_rewritten(sent: [u8], part: TextPart, written: [u8], aliases: Aliases) -> Bool {
  old_and_new_text(sent, part, written) is some((text, new_text))
    and new_text == patch.normalized(text, aliases)
}

spec fn is_normalized(mail: [u8], part: TextPart, aliases: Aliases) -> Bool {
  part.end <= mail.size
    and decoded(mail[part.start..part.end], part.encoding) is some(text)
    and patch.is_normalized(text, aliases)
}

pub proof fn second_run_changes_nothing(mail: [u8], aliases: Aliases) {
  claim if normalize(mail, aliases) returns once and normalize(once.bytes, aliases) returns twice {
    twice.bytes == once.bytes
  }
}

pub fn normalize(mail: [u8], aliases: Aliases) -> Normalized {
  claim if succeeds { is_rewritten(mail, find_text(mail), result.bytes, aliases) }

  // Quoted-printable is edited by `apply_edits`, which keeps the encoding of all but the changes.
  claim if succeeds and find_text(mail) returns part and part.encoding is :quoted_printable {
    (above, below) = (mail[..part.start], mail[part.end..])
    sent = quoted_printable.decode(mail[part.start..part.end])
    changes = patch.normalize(sent.text, aliases).scan.changes
    result.bytes == above + sent.apply_edits(changes, line_ending(above)) + below
  }

  // What it returns needs no change, and a mail that needs none is returned as it is.
  claim if succeeds {
    text_stays(mail, result.bytes) and is_normalized(result.bytes, find_text(result.bytes), aliases)
  }

  claim if find_text(mail) returns part and is_normalized(mail, part, aliases) {
    if succeeds {
      result.bytes == mail and not result.is_changed and result.renames.is_empty()
    } else {
      fails :wrapped and part.format.wrapping is not none
    }
  }

  // An entry that's only a separator line stays so.
  claim if succeeds and mail.is_empty() { result.bytes.is_empty() }

  // A text that can be normalized is only refused if it would move.
  claim if find_text(mail) returns part and fails {
    above = mail.first_items(part.start)
    sent = mail.slice(part.start, part.end) else []
    if normalize_body(sent, part.encoding, line_ending(above), part.format, aliases) returns body {
      (fails :misread or fails :misread_dropping)
        and not text_stays(mail, concat([above, body.bytes, mail[part.end..]]))
    }
  }

  part = find_text(mail)
  body = normalize_body(part.body(mail), part.encoding, part.newline(mail), part.format, aliases)
  if not body.is_changed { return Normalized { ..body, bytes: copy mail } }
  bytes = part.replace(mail, body.bytes) else fail misreading(body.dropped)
  Normalized { ..body, bytes }
}
