// Lines and paragraphs, by their offsets. A line ends with LF, so a CR before it is whitespace.

// Returns the line that begins at `start`, without its LF.
pub fn line_at(text: [u8], start: Int) -> [u8] {
  require 0 <= start <= text.size
  claim result.size <= text.size - start and result == text[start..start + result.size]
  claim every at in start..start + result.size { text[at] != '\n' }
  claim start + result.size == text.size or text[start + result.size] == '\n'

  rest = text[start..]
  rest[..rest.find_or_end('\n')]
}

pub fn is_blank(line: [u8]) -> Bool { line.all(byte => byte.is_space()) }

pub spec fn starts_line(text: [u8], at: Int) -> Bool {
  0 <= at < text.size and (at == 0 or text[at - 1] == '\n')
}

// Whether `from..to` is a whole line of nothing but whitespace.
pub spec fn is_blank_line(text: [u8], from: Int, to: Int) -> Bool {
  starts_line(text, from)
    and from <= to < text.size
    and text[to] == '\n'
    and every at in from..to { text[at].is_space() }
}

pub data Paragraph { start: Size, end: Size } where start <= end

// Returns the last run of lines that aren't blank, without the whitespace at its end.
pub fn final_paragraph(text: [u8]) -> Paragraph {
  // Only whitespace follows it, and it isn't empty unless the text is blank.
  claim result.end <= text.size and every at in result.end..text.size { text[at].is_space() }
  claim result.end == 0 or (result.start < result.end and not text[result.end - 1].is_space())

  // It has no blank line in it.
  claim every from in result.start..result.end {
    every to in from..result.end { not is_blank_line(text, from, to) }
  }

  // It reaches all the way up to a blank line, or to the top.
  claim result.start == 0
    or any from in 0..result.start { is_blank_line(text, from, result.start - 1) }

  end = (text.find_last_where(byte => not byte.is_space()) else -1) + 1
  var start = 0, at = 0
  while at < end {
    invariant at >= end or starts_line(text, at)
    invariant every from in start..min(at, end) {
      every to in from..end { not is_blank_line(text, from, to) }
    }

    line = line_at(text, at)
    next = at + line.size + 1
    if is_blank(line) { start = next }

    at = next
  }

  Paragraph { start, end }
}
