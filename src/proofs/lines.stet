// How lines and offsets correspond.
part of lines

pub proof fn joined_in_two(first: [Line], second: [Line]) {
  claim joined(first + second) == joined(first) + joined(second)
}

pub proof fn cut_at_line(text: [u8], index: Int) {
  lines = lines_of(text)

  require 0 <= index <= lines.size

  claim offset(lines, index) <= text.size
  claim text[..offset(lines, index)] == joined(lines[..index])
  claim text[offset(lines, index)..] == joined(lines[index..])
  claim (offset(lines, index) == text.size) == (index == lines.size)
}

pub proof fn line_lies_at_offset(text: [u8], index: Int) {
  lines = lines_of(text)

  require 0 <= index < lines.size

  claim offset(lines, index + 1) == offset(lines, index) + lines[index].bytes().size
  claim offset(lines, index + 1) <= text.size
  claim text[offset(lines, index)..offset(lines, index + 1)] == lines[index].bytes()
}

pub proof fn offsets_rise(text: [u8], a: Int, b: Int) {
  lines = lines_of(text)

  require 0 <= a <= lines.size, 0 <= b <= lines.size

  claim max(offset(lines, a), offset(lines, b)) == offset(lines, max(a, b))
}

pub proof fn begins_at_offset(text: [u8], index: Int) {
  lines = lines_of(text)

  require 0 <= index < lines.size

  claim offset(lines, index) == 0 or text[offset(lines, index) - 1] == '\n'
}

// One turn of a loop over a text's lines, which has read `content` at `at`.
pub proof fn next_line(text: [u8], at: Int, count: Int, content: [u8]) {
  end = at + content.size

  require is_at_line(text, at, count), 0 <= at < text.size, end <= text.size
  require content == text[at..end], not content.has('\n'), end == text.size or text[end] == '\n'

  claim count < lines_of(text).size
  claim lines_of(text)[count] == Line { content, has_lf: end < text.size }
  claim is_at_line(text, end + 1, count + 1)

  line_lies_at_offset(text, count)
}

// Lines can be joined and split again.
pub proof fn lines_of_joined(lines: [Line]) {
  require are_lines(lines)
  decreases lines.size
  claim lines_of(joined(lines)) == lines

  if lines.size > 0 {
    (first, rest) = (lines[0], lines[1..])
    lines_of_joined(rest)
    prove [first] + rest == lines
  }
}
