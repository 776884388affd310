// The From, Subject and Date fields that may begin a mail's text, as they do in a patch that's sent
// for someone else. `git am` takes them for the commit's own, and leaves them out of its message.
import ./lines { Line }

pub spec fn is_field(line: [u8]) -> Bool {
  colon = line.find_or_end(':')
  name = line[..colon].lower_ascii()
  colon < line.size and (name == "from".bytes or name == "subject".bytes or name == "date".bytes)
}

// Whether a line is part of the header, given that all those above it are. Blank lines may come
// first, but one below a field ends it.
pub spec fn goes_on(lines: [Line], index: Int) -> Bool {
  require 0 <= index < lines.size

  line = lines[index]
  is_below_field = index > 0 and not lines[index - 1].is_blank()
  if line.is_blank() { return not is_below_field }
  is_field(line.content) or (is_below_field and (line.content[0] == ' ' or line.content[0] == '\t'))
}

// How many lines the header has.
pub spec fn size(lines: [Line]) -> Int { end_line(lines, 0) }

spec fn end_line(lines: [Line], from: Int) -> Int {
  require 0 <= from <= lines.size
  decreases lines.size - from
  claim from <= result <= lines.size and every index in from..result { goes_on(lines, index) }
  claim result == lines.size or not goes_on(lines, result)

  if from < lines.size and goes_on(lines, from) { end_line(lines, from + 1) } else { from }
}
