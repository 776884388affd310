// A text as a list of lines. The code works on offsets, and its claims use these terms instead.

part proofs/lines

pub spec data Line { content: List<u8>, has_lf: Bool }

pub spec fn Line.bytes(self) -> [u8] {
  if @has_lf { @content + ['\n'] } else { @content }
}

pub spec fn Line.is_blank(self) -> Bool {
  every byte in @content { byte.is_space() }
}

pub spec fn joined(lines: [Line]) -> [u8] { lines.flat_map(line => line.bytes()) }

// Whether these could be the lines of a text. Only the last may lack an LF.
pub spec fn are_lines(lines: [Line]) -> Bool {
  every index, line in lines {
    not line.content.has('\n')
      and (line.has_lf or (index == lines.size - 1 and line.content.size > 0))
  }
}

pub spec fn lines_of(text: [u8]) -> [Line] {
  decreases text.size
  claim joined(result) == text and are_lines(result)

  if text.is_empty() { return [] }
  end = text.find_or_end('\n')
  if end == text.size { return [Line { content: text, has_lf: false }] }
  [Line { content: text[..end], has_lf: true }] + lines_of(text[end + 1..])
}

// Where the line with this index begins.
pub spec fn offset(lines: [Line], index: Int) -> Int {
  require 0 <= index <= lines.size

  joined(lines[..index]).size
}

// Whether a loop that has read `count` lines would be at `at`. That's one past the end of the text
// after a last line with no LF.
pub spec fn is_at_line(text: [u8], at: Int, count: Int) -> Bool {
  0 <= count <= lines_of(text).size and min(at, text.size) == offset(lines_of(text), count)
}
