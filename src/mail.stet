// One mail: finds the part that holds its text, and normalizes that where it lies.
import codec
import system
import extra/mime
import ./aliases { Aliases }
import ./patch
import ./quoted_printable
import ./trailers

// Why a mail had to be left as it was.
pub table Obstacle | message: Str {
  no_text          | "it doesn't begin with plain text"
  undecodable      | "its text can't be decoded"
  relies_on_length | "its size can't change, since it has From lines that need its Content-Length"
}

pub data Rename { spelling: List<u8>, canonical_key: Text }
pub data Normalized { bytes: List<u8>, renames: List<Rename>, unknown: List<List<u8>> }

// Pairs a normalized body with an account of what the scan of its decoded text found.
fn with_findings(take bytes: List<u8>, text: [u8], scan: trailers.Scan) -> Normalized {
  renames = scan.renames.map(rename => Rename {
    spelling: copy text[rename.start..rename.end],
    canonical_key: rename.replacement,
  })

  Normalized { bytes, renames, unknown: scan.unknown }
}

fn normalize_text(text: [u8], aliases: Aliases) -> Normalized {
  patch.Normalized { bytes, scan } = patch.normalize(text, aliases)
  with_findings(bytes, text, scan)
}

fn normalize_quoted_printable(body: [u8], newline: Str, aliases: Aliases) -> Normalized {
  decoded = quoted_printable.decode(body)
  scan = patch.normalize(decoded.text, aliases).scan
  bytes = quoted_printable.rename_keys(body, decoded, scan.renames, newline)
  with_findings(bytes, decoded.text, scan)
}

fn line_ending(text: [u8]) -> Str {
  if text.contains("\r\n") { "\r\n" } else { "\n" }
}

// Keeps the width of the lines, so that those above the first renamed key come out the same.
fn normalize_base64(body: [u8], newline: Str, aliases: Aliases) -> Normalized {
  text = codec.from_base64_wrapped(body) else fail Obstacle.undecodable
  normalized = normalize_text(text, aliases)
  if normalized.renames.is_empty() { return Normalized { ..normalized, bytes: copy body } }

  (first_line, other_lines) = body.trim().cut('\n')
  width = if other_lines is none { 76 } else { first_line.trim().size.round_up(4) }
  encoded = codec.base64_wrapped(normalized.bytes, width, newline)
  above = body[..body.size - body.trim_start().size]
  below = body[body.trim_end().size..]
  Normalized { ..normalized, bytes: concat([above, encoded.trim_end(), below]) }
}

// The commit message is in the first part, whether the patch is inline or attached.
fn first_part(part: mime.Part) -> read mime.Part {
  if part.is_multipart and not part.parts.is_empty() { first_part(part.parts[0]) } else { part }
}

pub fn normalize(mail: [u8], aliases: Aliases) -> Normalized {
  // Like git, this reads a malformed or truncated mail as far as it goes.
  (root, _) = mime.parse(mail, mime.Limits { max_header_bytes: system.no_limit })
  part = first_part(root)
  content_type = part.headers.content_type()
  if not content_type.starts_with("text/") or content_type == "text/html" { fail Obstacle.no_text }

  newline = line_ending(mail[..part.body_start])
  body = match part.headers.transfer_encoding() {
    :identity => normalize_text(part.body, aliases)
    :base64 => normalize_base64(part.body, newline, aliases)
    :quoted_printable => normalize_quoted_printable(part.body, newline, aliases)
    :uuencode | :unknown => fail Obstacle.undecodable
  }

  Normalized { ..body, bytes: concat([mail[..part.body_start], body.bytes, mail[part.end..]]) }
}
