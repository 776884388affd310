// Editing quoted-printable text (RFC 2045) without encoding it again, so that every byte outside
// the edits stays as the sender wrote it.
import ./edits { Edit, edited }
import ./paragraphs { is_blank, line_at, starts_line }

part proofs/quoted_printable

const max_line_bytes = 76
const padding = ascii_set(" \t\r")

spec fn is_padding(byte: u8) -> Bool { byte == ' ' or byte == '\t' or byte == '\r' }

// The size of the soft line break that begins the text: an =, any padding, and the line's end.
spec fn soft_break_size(encoded: [u8]) -> Int? {
  claim if result is some(size) { 1 <= size <= encoded.size }

  if encoded.is_empty() or encoded[0] != '=' { return none }
  padding_size = encoded[1..].find_where(byte => not is_padding(byte)) else return encoded.size
  if encoded[1 + padding_size] == '\n' { padding_size + 2 } else { none }
}

spec fn begins_with_escape(encoded: [u8]) -> Bool {
  encoded.size >= 3
    and encoded[0] == '='
    and digit_of(encoded[1]) < 16
    and digit_of(encoded[2]) < 16
}

// What an encoded text stands for. As in git, an = that begins no escape stands for itself, and
// blanks that end a line are kept.
pub spec fn text_of(encoded: [u8]) -> [u8] {
  decreases encoded.size

  if encoded.is_empty() { return [] }
  if soft_break_size(encoded) is some(size) { return text_of(encoded[size..]) }
  if not begins_with_escape(encoded) { return [encoded[0]] + text_of(encoded[1..]) }
  [u8(digit_of(encoded[1]) * 16 + digit_of(encoded[2]))] + text_of(encoded[3..])
}

// `origins` has the offset in `encoded` of each byte of `text`.
pub type Decoded {
  pub readonly encoded: [u8],
  pub readonly text: List<u8>,
  pub readonly origins: List<Size>,
}
  claim @text == text_of(@encoded)
  claim @origins.size == @text.size and are_origins(@origins, @encoded, @text)

// Returns the byte that an escape such as =3D stands for, if there is one at this offset.
fn escaped_byte(encoded: [u8], at: Int) -> u8? {
  require 0 <= at < encoded.size
  claim (result is not none) == begins_with_escape(encoded[at..])
  claim if result is some(byte) {
    byte == digit_of(encoded[at + 1]) * 16 + digit_of(encoded[at + 2])
  }

  ['=', high, low] = encoded[at..].first_items(3) else return none
  u8((try high.to_digit(16)) * 16 + (try low.to_digit(16)))
}

// Returns the offset after a soft line break, if there is one at this offset.
fn skip_soft_break(encoded: [u8], at: Int) -> Int? {
  require 0 <= at < encoded.size
  claim (result is none) == (soft_break_size(encoded[at..]) is none)
  claim if result is some(next) { soft_break_size(encoded[at..]) == some(next - at) }
  claim if result is some(next) { next == encoded.size or encoded[next - 1] == '\n' }

  if encoded[at] != '=' { return none }
  end = encoded.skip(at + 1, padding)
  if end == encoded.size { end } else if encoded[end] == '\n' { end + 1 } else { none }
}

pub fn decode(encoded: [u8]) -> Decoded {
  claim result.encoded == encoded

  var text = List<u8>(), origins = List<Size>(), at = 0
  text.reserve(encoded.size)
  origins.reserve(encoded.size)
  while at < encoded.size {
    invariant 0 <= at <= encoded.size and text + text_of(encoded[at..]) == text_of(encoded)
    invariant origins.size == text.size and are_origins(origins, encoded, text_of(encoded))
    invariant origins.is_empty() or origins[origins.size - 1] < at
    invariant if at < encoded.size and (text.is_empty() or text[text.size - 1] == '\n') {
      is_closed(encoded[..at])
    }

    if skip_soft_break(encoded, at) is some(next) {
      at = next
      continue
    }

    escaped = escaped_byte(encoded, at)
    text.push(escaped else encoded[at])
    origins.push(at)
    at += if escaped is none { 1 } else { 3 }
  }

  Decoded { encoded, text, origins }
}

fn hex_digit(value: u8) -> u8 {
  require value < 16
  claim digit_of(result) == value

  if value < 10 { '0' + value } else { 'A' + (value - 10) }
}

// What may come just after a soft break that the encoder makes. There, an F, a > or a - could begin
// a From line, quoted or not, or a boundary.
type AfterBreak =
  | as_is    // for a key, which is spelled plainly. A mail that's then misread is skipped.
  | escaped  // for a gathered line, whose value a stranger chose

// Encodes a text that begins at `column`, and has `rest_size` bytes after it on its last line. Each
// `newline` in it stays a line ending, and soft breaks keep the lines within the limit.
fn encode(
  text: [u8],
  column: Size,
  rest_size: Size,
  newline: Str,
  after_break: AfterBreak,
) -> Text {
  proved require newline == "\n" or newline == "\r\n"
  claim spells(result, text)

  var encoded = "", line_size: Int = column, at = 0
  while at < text.size {
    // What's written so far stands for the text so far, whatever follows it.
    invariant 0 <= at <= text.size and spells(encoded, text[..at])

    byte = text[at]
    if byte is '\r' | '\n' and text[at..].starts_with(newline) {
      proof adds_newline(encoded, text[..at], newline)
      encoded.add(newline)
      (line_size, at) = (0, at + newline.size)
      continue
    }

    is_printable = byte is ' '..='~' | '\t' and byte != '='
    wraps = line_size + (if is_printable { 1 } else { 3 }) >= max_line_bytes
    if wraps {
      proof adds_soft_break(encoded, text[..at], newline)
      encoded.add("={newline}")
      line_size = 0
    }

    spec before = encoded
    if is_printable and not (wraps and after_break is :escaped and byte is 'F' | '>' | '-') {
      encoded.push(byte)
      proof adds_byte(before, text[..at], byte)
      line_size += 1
    } else {
      encoded.push('=')
      encoded.push(hex_digit(byte / 16))
      encoded.push(hex_digit(byte % 16))
      proof adds_escape(before, text[..at], hex_digit(byte / 16), hex_digit(byte % 16), byte)
      line_size += 3
    }

    at += 1
  }

  if line_size + rest_size > max_line_bytes { encoded.add("={newline}") }
  encoded
}

// The size of the rest of an encoded line, as far as it matters for the limit.
fn size_from(encoded: [u8], start: Int) -> Size {
  rest = line_at(encoded[start..].first_items(max_line_bytes), 0)
  (rest.strip_suffix("\r") else rest).size
}

fn column_after(column: Size, written: [u8]) -> Size {
  if written.find_last('\n') is some(at) { written.size - at - 1 } else { column + written.size }
}

// Whether each edit is of a decoded line's first bytes, which may be all of them.
pub spec fn begin_lines(changes: [Edit], text: [u8]) -> Bool {
  edits.fit(changes, text.size) and every change in changes { starts_line(text, change.start) }
}

// Whether removing `start..end` would take the line ending from the text's last encoded line, so
// that it ran into the blank line or the separator below.
fn holds_last_ending(encoded: [u8], start: Size, end: Size) -> Bool {
  encoded[start..end].ends_with("\n") and is_blank(encoded[end..])
}

// Returns an edit of the encoded text for each change, which renames a key or removes a line. That
// may begin in the middle of an encoded line, since some mailers write a line ending as =0A.
pub fn Decoded.encode_edits(self, changes: [Edit], newline: Str) -> List<Edit> {
  proved require begin_lines(changes, @text), newline == "\n" or newline == "\r\n"
  claim are_encoded(result, changes, @origins, @encoded.size) and edits.fit(result, @encoded.size)

  var encoded_edits = List<Edit>(), copied = 0, column: Size = 0
  for change in changes {
    (start, end) = (@origins[change.start], @origins.get(change.end) else @encoded.size)
    column = column_after(column, @encoded[copied..start])
    replacement = if change.is_removal()
        and column > 0
        and holds_last_ending(@encoded, start, end) {
      soft_break(newline)
    } else {
      encode(change.replacement, column, size_from(@encoded, end), newline, :as_is)
    }

    column = column_after(column, replacement)
    copied = end
    encoded_edits.push(Edit { start, end, replacement })
  }

  encoded_edits
}

fn soft_break(newline: Str) -> Text {
  proved require newline == "\n" or newline == "\r\n"
  claim spells(result, [])

  "={newline}"
}

// Whether each edit covers just the bytes that its change's came from, and spells the replacement.
// `size` is that of the encoded text.
pub spec fn are_encoded(
  encoded_edits: [Edit],
  changes: [Edit],
  origins: [Size],
  size: Int,
) -> Bool {
  encoded_edits.size == changes.size and every index, it in encoded_edits {
    origins.get(changes[index].start) == it.start
      and (origins.get(changes[index].end) else size) == it.end
      and spells(it.replacement, changes[index].replacement)
  }
}

// Applies changes that were made for the decoded text.
pub fn Decoded.apply_edits(self, changes: [Edit], newline: Str) -> List<u8> {
  proved require begin_lines(changes, @text), newline == "\n" or newline == "\r\n"

  // It decodes to the changed text.
  claim text_of(result) == edited(@text, changes, @text.size)

  // Outside the changes, even the encoding stays as it was.
  claim result == edited(@encoded, @encode_edits(changes, newline), @encoded.size)
  claim if changes.is_empty() { result == @encoded }

  encoded_edits = @encode_edits(changes, newline)
  proof edits_decode(@encoded, @origins, changes, encoded_edits)
  edits.apply(@encoded, encoded_edits)
}

// Puts `added` in at an offset of the decoded text, and keeps all the encoded bytes around it.
pub fn Decoded.insert(self, at: Size, added: [u8], newline: Str) -> List<u8> {
  proved require newline == "\n" or newline == "\r\n"

  // At the very end, it has to go ahead of any last soft line break.
  start = @origins.get(at) else match @origins.last() {
    some(last) => last + if escaped_byte(@encoded, last) is none { 1 } else { 3 }
    none => 0
  }

  (above, below) = (@encoded[..start], @encoded[start..])

  // Most readers drop blanks that end an encoded line, so these mustn't come to end one.
  guards_blank = above.last() is some(' ' | '\t') and below.starts_with("=")
  (guard, column) = if guards_blank { ("={newline}", 0) } else { ("", column_after(0, above)) }
  concat([above, guard, encode(added, column, size_from(below, 0), newline, :escaped), below])
}
