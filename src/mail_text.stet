// Where a mail's text lies, reading it, and putting another in its place.
import ./encodings { Encoding, Format, decode, decoded, read_encoding, read_format }
import ./flowed
import ./obstacles { Obstacle }
import ./parts
import ./patch

// Where a mail's text lies, and how it's written there.
pub data TextPart { start: Size, end: Size, encoding: Encoding, format: Format } where start <= end

pub fn find_text(mail: [u8]) -> TextPart {
  root = parts.parse(mail)
  if parts.is_patch_attached(root) { fail Obstacle.attached }

  part = parts.first_part(root)
  content_type = part.headers.content_type()
  if not content_type.starts_with("text/") or content_type == "text/html" { fail Obstacle.no_text }

  (encoding, format) = (read_encoding(part), read_format(part))
  top = mail.size - parts.below_old_separators(mail).size
  TextPart { start: top + part.body_start, end: top + part.end, encoding, format }
}

pub fn text_part(mail: [u8]) -> TextPart? {
  find_text(mail) catch _ { none }
}

pub fn line_ending(text: [u8]) -> Str {
  if text.contains("\r\n") { "\r\n" } else { "\n" }
}

// The text as it was sent, still encoded.
pub fn TextPart.body(self, mail: [u8]) -> [u8] {
  from mail

  mail[@start..@end]
}

// The line ending for new encoded lines, which is that of the header above them.
pub fn TextPart.newline(self, mail: [u8]) -> Str { line_ending(mail[..@start]) }

// A mail's text as its sender wrote it: decoded and unwrapped, but in its own character set.
pub data Body { text: List<u8>, is_utf8: Bool }

pub fn read_body(mail: [u8]) -> Body {
  part = find_text(mail)
  text = decode(part.body(mail), part.encoding)
  wrapping = part.format.wrapping else return Body { text, is_utf8: part.format.is_utf8 }
  Body { text: flowed.unwrap(text, wrapping), is_utf8: part.format.is_utf8 }
}

// Whether a mail has a patch, in its text or in a part of its own.
pub fn has_patch(mail: [u8], body: Body) -> Bool {
  patch.contents(body.text) != :no_patch or parts.has_bare_patch(mail)
}

// The decoded texts of `sent` and `written`, if nothing else differs. The header fields, the other
// parts and all else around the text have to be the same bytes.
pub spec fn old_and_new_text(sent: [u8], part: TextPart, written: [u8]) -> ([u8], [u8])? {
  new_end = part.end + written.size - sent.size
  is_rest_kept = part.end <= sent.size
    and part.start <= new_end
    and written[..part.start] == sent[..part.start]
    and written[new_end..] == sent[part.end..]
  if not is_rest_kept { return none }
  text = try decoded(sent[part.start..part.end], part.encoding)
  (text, try decoded(written[part.start..new_end], part.encoding))
}

// Whether extra/mime finds the new text where it was put.
pub spec fn text_stays(sent: [u8], written: [u8]) -> Bool {
  text_part(sent) is some(part)
    and text_part(written) is some(found)
    and found.start == part.start
    and found.encoding == part.encoding
    and found.format == part.format
    and written.size - found.end == sent.size - part.end
}

// Returns the mail with this encoded text in place of its own. It's none if the text would then be
// found elsewhere, as when one of its lines is taken for a header field or a boundary.
pub fn TextPart.replace(self, mail: [u8], body: [u8]) -> List<u8>? {
  bytes = concat([mail[..@start], body, mail[@end..]])
  if text_part(bytes) == TextPart { ..self, end: @start + body.size } { bytes } else { none }
}
