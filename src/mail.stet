// One mail: finds the part that holds its text, and normalizes that where it lies.
import codec
import system
import extra/mime
import ./aliases { Aliases }
import ./base64
import ./patch
import ./quoted_printable
import ./trailers

// Why a mail had to be left as it was.
pub table Obstacle | message: Str {
  no_text          | "it doesn't begin with plain text"
  undecodable      | "its text can't be decoded"
  relies_on_length | "its size can't change, since it has From lines that need its Content-Length"
  misread          | "its new keys would change where its text begins or ends"
}

pub data Rename { spelling: List<u8>, canonical_key: Text }
pub data Normalized { bytes: List<u8>, renames: List<Rename>, unknown: List<List<u8>> }

// Pairs a normalized body with an account of what the scan of its decoded text found.
fn with_findings(take bytes: List<u8>, text: [u8], scan: trailers.Scan) -> Normalized {
  renames = scan.renames.map(rename => Rename {
    spelling: copy text[rename.start..rename.end],
    canonical_key: rename.replacement,
  })

  Normalized { bytes, renames, unknown: scan.unknown }
}

fn normalize_text(text: [u8], aliases: Aliases) -> Normalized {
  patch.Normalized { bytes, scan } = patch.normalize(text, aliases)
  with_findings(bytes, text, scan)
}

fn normalize_quoted_printable(body: [u8], newline: Str, aliases: Aliases) -> Normalized {
  proved require newline == "\n" or newline == "\r\n"

  decoded = quoted_printable.decode(body)
  scan = patch.normalize(decoded.text, aliases).scan
  bytes = decoded.rename_keys(scan.renames, newline)
  with_findings(bytes, decoded.text, scan)
}

fn line_ending(text: [u8]) -> Str {
  if text.contains("\r\n") { "\r\n" } else { "\n" }
}

fn normalize_base64(body: [u8], newline: Str, aliases: Aliases) -> Normalized {
  proved require newline == "\n" or newline == "\r\n"

  text = codec.from_base64_wrapped(body) else fail Obstacle.undecodable
  normalized = normalize_text(text, aliases)
  if normalized.renames.is_empty() { return Normalized { ..normalized, bytes: copy body } }
  Normalized { ..normalized, bytes: base64.rewrite(body, normalized.bytes, newline) }
}

// The commit message is in the first part, whether the patch is inline or attached.
fn first_part(part: mime.Part) -> read mime.Part {
  if part.is_multipart and not part.parts.is_empty() { first_part(part.parts[0]) } else { part }
}

type Encoding = plain | base64 | quoted_printable

// Where a mail's text lies, and how it's written there.
data TextPart { start: Size, end: Size, encoding: Encoding } where start <= end

fn find_text(mail: [u8]) -> TextPart {
  // Like git, this reads a malformed or truncated mail as far as it goes.
  (root, _) = mime.parse(mail, mime.Limits { max_header_bytes: system.no_limit })
  part = first_part(root)
  content_type = part.headers.content_type()
  if not content_type.starts_with("text/") or content_type == "text/html" { fail Obstacle.no_text }

  encoding: Encoding = match part.headers.transfer_encoding() {
    :identity => :plain
    :base64 => :base64
    :quoted_printable => :quoted_printable
    :uuencode | :unknown => fail Obstacle.undecodable
  }

  TextPart { start: part.body_start, end: part.end, encoding }
}

fn has_text_at(mail: [u8], part: TextPart) -> Bool {
  (find_text(mail) catch _ { none }) == part
}

// If no blank line ends the header, a new key may be taken for one of its fields. In
// quoted-printable, a key may share a line with what could become a boundary. Other mails aren't
// parsed twice, which would slow a run by a seventh.
fn may_be_misread(above: [u8], encoding: Encoding) -> Bool {
  encoding is :quoted_printable or not (above.ends_with("\n\n") or above.ends_with("\n\r\n"))
}

pub fn normalize(mail: [u8], aliases: Aliases) -> Normalized {
  part = find_text(mail)
  (above, sent, below) = (mail[..part.start], mail[part.start..part.end], mail[part.end..])
  body = match part.encoding {
    :plain => normalize_text(sent, aliases)
    :base64 => normalize_base64(sent, line_ending(above), aliases)
    :quoted_printable => normalize_quoted_printable(sent, line_ending(above), aliases)
  }

  bytes = concat([above, body.bytes, below])
  if not body.renames.is_empty() and may_be_misread(above, part.encoding) {
    new_part = TextPart { ..part, end: part.start + body.bytes.size }
    if not has_text_at(bytes, new_part) { fail Obstacle.misread }
  }

  Normalized { ..body, bytes }
}
