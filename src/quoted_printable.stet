// Editing quoted-printable text (RFC 2045) without encoding it again, so that every byte outside
// the edits stays as the sender wrote it.
import ./edits { Edit }
import ./paragraphs { line_at }

const max_line_bytes = 76
const padding = ascii_set(" \t\r")

// `origins` has the offset in the encoded text of each byte of `text`.
pub data Decoded { text: List<u8>, origins: List<Size> }

// Returns the byte that an escape such as =3D stands for, if there is one at this offset.
fn escaped_byte(encoded: [u8], at: Int) -> u8? {
  ['=', high, low] = encoded[at..].first_items(3) else return none
  u8((try high.to_digit(16)) * 16 + (try low.to_digit(16)))
}

// Returns the offset after a soft line break, if there is one at this offset.
fn skip_soft_break(encoded: [u8], at: Int) -> Int? {
  if encoded[at] != '=' { return none }
  end = encoded.skip(at + 1, padding)
  if end == encoded.size or encoded[end] == '\n' { end + 1 } else { none }
}

// As in git, an = that begins no escape stands for itself, and blanks that end a line are kept.
pub fn decode(encoded: [u8]) -> Decoded {
  var decoded = Decoded { text: [], origins: [] }, at = 0
  decoded.text.reserve(encoded.size)
  decoded.origins.reserve(encoded.size)
  while at < encoded.size {
    if skip_soft_break(encoded, at) is some(next) {
      at = next
      continue
    }

    escaped = escaped_byte(encoded, at)
    decoded.text.push(escaped else encoded[at])
    decoded.origins.push(at)
    at += if escaped is none { 1 } else { 3 }
  }

  decoded
}

fn hex_digit(value: u8) -> u8 {
  require value < 16

  if value < 10 { '0' + value } else { 'A' + (value - 10) }
}

// Encodes a key that begins at `column`, and has `rest_size` bytes after it on its line. Soft
// breaks keep the lines within the limit.
fn encode_key(key: [u8], column: Size, rest_size: Size, newline: Str) -> Text {
  var encoded = "", line_size: Int = column
  for byte in key {
    is_escaped = byte >= 0x80 or byte == '='
    size = if is_escaped { 3 } else { 1 }
    if line_size + size >= max_line_bytes {
      encoded.add("={newline}")
      line_size = 0
    }

    if is_escaped {
      encoded.push('=')
      encoded.push(hex_digit(byte / 16))
      encoded.push(hex_digit(byte % 16))
    } else {
      encoded.push(byte)
    }

    line_size += size
  }

  if line_size + rest_size > max_line_bytes { encoded.add("={newline}") }
  encoded
}

fn column_after(column: Size, written: [u8]) -> Size {
  if written.find_last('\n') is some(at) { written.size - at - 1 } else { column + written.size }
}

// Applies renames that were made for the decoded text. Each runs from a line's start to its colon.
// That may be in the middle of an encoded line, since some mailers write a line ending as =0A.
pub fn rename_keys(encoded: [u8], decoded: Decoded, renames: [Edit], newline: Str) -> List<u8> {
  var encoded_renames = List<Edit>(), copied = 0, column: Size = 0
  for rename in renames {
    (start, end) = (decoded.origins[rename.start], decoded.origins[rename.end])
    column = column_after(column, encoded[copied..start])
    rest = line_at(encoded[end..].first_items(max_line_bytes), 0)
    key = encode_key(rename.replacement, column, (rest.strip_suffix("\r") else rest).size, newline)
    column = column_after(column, key)
    copied = end
    encoded_renames.push(Edit { start, end, replacement: key })
  }

  edits.apply(encoded, encoded_renames)
}
