// Where a text's last byte that isn't whitespace lies among its lines.
part of paragraphs

proof fn text_ends_in_last_line(text: [u8], end: Int, index: Int) {
  lines = lines_of(text)

  require 0 <= end <= text.size, 0 <= index <= lines.size
  require every at in end..text.size { text[at].is_space() }
  require end == 0 or not text[end - 1].is_space()

  claim (offset(lines, index) < end) == (index < end_line(lines))

  cut_at_line(text, index)
  rest = lines[index..]
  blank_lines_are_whitespace(rest)
}

spec fn is_whitespace(text: [u8]) -> Bool {
  every byte in text { byte.is_space() }
}

proof fn blank_lines_are_whitespace(lines: [Line]) {
  decreases lines.size
  claim is_whitespace(joined(lines)) == every line in lines { line.is_blank() }

  if lines.last() is some(last) {
    others = lines[..lines.size - 1]
    blank_lines_are_whitespace(others)
  }
}
