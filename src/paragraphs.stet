// Lines and paragraphs, by their offsets. A line ends with LF, so a CR before it is whitespace.
import ./lines { Line, cut_at_line, is_at_line, joined, lines_of, next_line, offset }

part proofs/paragraphs

// Returns the line that begins at `start`, without its LF.
pub fn line_at(text: [u8], start: Int) -> [u8] {
  require 0 <= start <= text.size
  claim result.size <= text.size - start and result == text[start..start + result.size]
  claim every at in start..start + result.size { text[at] != '\n' }
  claim start + result.size == text.size or text[start + result.size] == '\n'

  rest = text[start..]
  rest[..rest.find_or_end('\n')]
}

pub fn is_blank(line: [u8]) -> Bool { line.all(byte => byte.is_space()) }

pub spec fn starts_line(text: [u8], at: Int) -> Bool {
  0 <= at < text.size and (at == 0 or text[at - 1] == '\n')
}

// Whether `from..to` is a whole line of nothing but whitespace.
pub spec fn is_blank_line(text: [u8], from: Int, to: Int) -> Bool {
  starts_line(text, from)
    and from <= to < text.size
    and text[to] == '\n'
    and every at in from..to { text[at].is_space() }
}

// The final paragraph is `lines[first_line(lines)..end_line(lines)]`. Only blank lines follow it.
pub spec fn end_line(lines: [Line]) -> Int {
  claim 0 <= result <= lines.size

  (lines.find_last_where(line => not line.is_blank()) else -1) + 1
}

pub spec fn first_line(lines: [Line]) -> Int {
  claim 0 <= result <= end_line(lines)

  (lines[..end_line(lines)].find_last_where(line => line.is_blank()) else -1) + 1
}

pub data Paragraph { start: Size, end: Size } where start <= end

// Returns the last run of lines that aren't blank, without the whitespace at its end.
pub fn final_paragraph(text: [u8]) -> Paragraph {
  // Only whitespace follows it, and it isn't empty unless the text is blank.
  claim result.end <= text.size and every at in result.end..text.size { text[at].is_space() }
  claim result.end == 0 or (result.start < result.end and not text[result.end - 1].is_space())

  // It has no blank line in it.
  claim every from in result.start..result.end {
    every to in from..result.end { not is_blank_line(text, from, to) }
  }

  // It reaches all the way up to a blank line, or to the top.
  claim result.start == 0
    or any from in 0..result.start { is_blank_line(text, from, result.start - 1) }

  // It begins with the final paragraph's first line, and ends within its last.
  spec lines = lines_of(text)
  claim result.start == offset(lines, first_line(lines))
  claim every index in 0..=lines.size {
    (offset(lines, index) < result.end) == (index < end_line(lines))
  }

  end = (text.find_last_where(byte => not byte.is_space()) else -1) + 1
  prove every index in 0..=lines.size {
    (offset(lines, index) < end) == (index < end_line(lines))
  } by {
    text_ends_in_last_line(text, end, index)
  }

  var start = 0, at = 0
  spec var count = 0
  spec var first = 0
  while at < end {
    invariant at >= 0 and is_at_line(text, at, count) and 0 <= first <= count <= end_line(lines)
    invariant start == offset(lines, first) and (first == 0 or lines[first - 1].is_blank())
    invariant every index in first..count { not lines[index].is_blank() }
    invariant at >= end or starts_line(text, at)

    line = line_at(text, at)
    next = at + line.size + 1
    proof next_line(text, at, count, line)
    if is_blank(line) { start = next }

    at = next
    spec count += 1
    spec first = if is_blank(line) { count } else { first }
  }

  Paragraph { start, end }
}
