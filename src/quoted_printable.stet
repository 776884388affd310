// Editing quoted-printable text (RFC 2045) without encoding it again, so that every byte outside
// the edits stays as the sender wrote it.
import ./edits { Edit }
import ./paragraphs { line_at }

const max_line_bytes = 76
const padding = ascii_set(" \t\r")

// `origins` has the offset in the encoded text of each byte of `text`.
pub data Decoded { text: List<u8>, origins: List<Size> }

// Returns the byte that an escape such as =3D stands for, if there is one at this offset.
fn escaped_byte(encoded: [u8], at: Int) -> u8? {
  ['=', high, low] = encoded[at..].first_items(3) else return none
  u8((try high.to_digit(16)) * 16 + (try low.to_digit(16)))
}

// Returns the offset after a soft line break, if there is one at this offset.
fn skip_soft_break(encoded: [u8], at: Int) -> Int? {
  if encoded[at] != '=' { return none }
  end = encoded.skip(at + 1, padding)
  if end == encoded.size or encoded[end] == '\n' { end + 1 } else { none }
}

// As in git, an = that begins no escape stands for itself, and blanks that end a line are kept.
pub fn decode(encoded: [u8]) -> Decoded {
  var decoded = Decoded { text: [], origins: [] }, at = 0
  while at < encoded.size {
    if skip_soft_break(encoded, at) is some(next) {
      at = next
      continue
    }

    escaped = escaped_byte(encoded, at)
    decoded.text.push(escaped else encoded[at])
    decoded.origins.push(at)
    at += if escaped is none { 1 } else { 3 }
  }

  decoded
}

fn encode_key(key: Str) -> Text {
  var encoded = ""
  for byte in key.bytes {
    if byte >= 0x80 or byte == '=' {
      encoded.add("={Int(byte).hex(2).upper_ascii()}")
    } else {
      encoded.push_char(Char(byte))
    }
  }

  encoded
}

// Applies renames that were made for the decoded text. Each runs from a line's start to its colon.
pub fn rename_keys(encoded: [u8], decoded: Decoded, renames: [Edit], newline: Str) -> List<u8> {
  encoded_renames = renames.map(rename => {
    (start, end) = (decoded.origins[rename.start], decoded.origins[rename.end])
    key = encode_key(rename.replacement)

    // If the new key makes its line too long, a soft break moves the value to the next.
    rest = line_at(encoded[end..].first_items(max_line_bytes), 0)
    fits = key.size + (rest.strip_suffix("\r") else rest).size <= max_line_bytes
    Edit { start, end, replacement: if fits { key } else { "{key}={newline}" } }
  })

  edits.apply(encoded, encoded_renames)
}
