// The From, Subject and Date fields that may begin a mail's text, as they do in a patch that's sent
// for someone else. `git am` takes them for the commit's own, and leaves them out of its message.
import ./lines { Line, cut_at_line, is_at_line, lines_of, next_line, offset }
import ./paragraphs { is_blank, line_at }

pub spec fn is_field(line: [u8]) -> Bool {
  colon = line.find_or_end(':')
  name = line[..colon].lower_ascii()
  colon < line.size and (name == "from".bytes or name == "subject".bytes or name == "date".bytes)
}

// Whether a line is part of the header, given that all those above it are. Blank lines may come
// first, but one below a field ends it.
pub spec fn goes_on(lines: [Line], index: Int) -> Bool {
  require 0 <= index < lines.size

  line = lines[index]
  is_below_field = index > 0 and not lines[index - 1].is_blank()
  if line.is_blank() { return not is_below_field }
  is_field(line.content) or (is_below_field and (line.content[0] == ' ' or line.content[0] == '\t'))
}

// How many lines the header has.
pub spec fn size(lines: [Line]) -> Int { end_line(lines, 0) }

spec fn end_line(lines: [Line], from: Int) -> Int {
  require 0 <= from <= lines.size
  decreases lines.size - from
  claim from <= result <= lines.size and every index in from..result { goes_on(lines, index) }
  claim result == lines.size or not goes_on(lines, result)

  if from < lines.size and goes_on(lines, from) { end_line(lines, from + 1) } else { from }
}

fn has_field_name(line: [u8]) -> Bool {
  claim result == is_field(line)

  (name, value) = line.cut(':')
  value is not none
    and (name.equals_no_case_ascii("from")
      or name.equals_no_case_ascii("subject")
      or name.equals_no_case_ascii("date"))
}

// The offset at which the header ends.
pub fn end(text: [u8]) -> Size {
  spec lines = lines_of(text)
  claim result == offset(lines, size(lines)) and result <= text.size

  var at = 0, is_below_field = false
  spec var count = 0
  while at < text.size {
    invariant at >= 0 and is_at_line(text, at, count) and count <= size(lines)
    invariant is_below_field == (count > 0 and not lines[count - 1].is_blank())

    line = line_at(text, at)
    proof next_line(text, at, count, line)
    if is_blank(line) {
      if is_below_field { return at }
    } else {
      is_folded = is_below_field and line[0] is ' ' | '\t'
      if not is_folded and not has_field_name(line) { return at }
      is_below_field = true
    }

    at += line.size + 1
    spec count += 1
  }

  proof cut_at_line(text, count)
  text.size
}

// Whether no trailer has become a field. Blank lines at the top count as header, so if they're all
// that's left of a commit message, they move its end without adding one.
pub fn stays(text: [u8], changed: [u8]) -> Bool {
  size = end(changed)
  size == end(text) or is_blank(changed[..size])
}
