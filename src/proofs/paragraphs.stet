// Where a text's last byte that isn't whitespace lies among its lines.
part of paragraphs

proof fn text_ends_in_last_line(text: [u8], end: Int, index: Int) {
  lines = lines_of(text)

  require 0 <= end <= text.size, 0 <= index <= lines.size
  require every at in end..text.size { text[at].is_space() }
  require end == 0 or not text[end - 1].is_space()

  claim (offset(lines, index) < end) == (index < end_line(lines))

  cut_at_line(text, index)
  rest = lines[index..]
  blank_lines_are_whitespace(rest)
  start = offset(lines, index)
  prove if start < end { joined(rest)[end - 1 - start] == text[end - 1] }
  prove (start < end) == not is_whitespace(joined(rest))
  prove if index < end_line(lines) { not rest[end_line(lines) - 1 - index].is_blank() }
}

spec fn is_whitespace(text: [u8]) -> Bool {
  every byte in text { byte.is_space() }
}

proof fn blank_lines_are_whitespace(lines: [Line]) {
  decreases lines.size
  claim is_whitespace(joined(lines)) == every line in lines { line.is_blank() }

  if lines.last() is some(last) {
    others = lines[..lines.size - 1]
    blank_lines_are_whitespace(others)
    prove joined(lines) == joined(others) + last.bytes()
    whitespace_in_two(joined(others), last.bytes())
    whitespace_in_two(last.content, ['\n'])
  }
}

proof fn whitespace_in_two(first: [u8], second: [u8]) {
  claim is_whitespace(first + second) == (is_whitespace(first) and is_whitespace(second))

  prove every at in 0..first.size { (first + second)[at] == first[at] }
  prove every at in 0..second.size { (first + second)[first.size + at] == second[at] }
}
