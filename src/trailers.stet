// Finds the trailers of a commit message, and decides which of their keys to rename.
import ./aliases { Aliases }
import ./edits { Edit }
import ./keys
import ./paragraphs { final_paragraph, line_at, starts_line }

// `unknown` has the keys that aren't in the table.
pub data Scan { renames: List<Edit> = [], unknown: List<List<u8>> = [] }

// `size` counts the bytes before the colon, including any blanks after the spelling.
data Key { size: Size, spelling: [u8], canonical: Str? }

fn is_indented(line: [u8]) -> Bool { line.first() is some(' ' | '\t') }

// Returns none if the line isn't a trailer.
fn read_key(line: [u8], aliases: Aliases) -> Key? {
  size = try line.find(':')
  spelling = line[..size].trim_end()
  canonical = aliases.canonical_key(spelling)

  // The space tells a trailer from a line that begins with a URL, a time or a C++ name.
  has_space = line.get(size + 1) is none or line[size + 1].is_space()
  if canonical is none and not (has_space and keys.is_plausible(spelling)) { return none }
  Key { size, spelling, canonical }
}

// Whether `start..end` runs from the start of an unindented line up to that line's first colon.
pub spec fn is_key(text: [u8], start: Int, end: Int) -> Bool {
  starts_line(text, start)
    and start <= end < text.size
    and text[start] != ' '
    and text[start] != '\t'
    and text[end] == ':'
    and every at in start..end { text[at] != ':' and text[at] != '\n' }
}

// Whether each line of the final paragraph has a key and a colon, or is indented below another.
pub spec fn ends_with_trailers(text: [u8]) -> Bool {
  paragraph = final_paragraph(text)
  every start in paragraph.start..paragraph.end {
    if starts_line(text, start) {
      (start > paragraph.start and (text[start] == ' ' or text[start] == '\t'))
        or any end in start..text.size { is_key(text, start, end) }
    }
  }
}

// The result is empty unless the whole final paragraph is trailers and their continuations.
pub fn scan(message: [u8], aliases: Aliases) -> Scan {
  claim edits.fit(result.renames, message.size)
  claim every rename in result.renames {
    rename.start >= final_paragraph(message).start and is_key(message, rename.start, rename.end)
  }

  claim result.renames.is_empty() or ends_with_trailers(message)

  paragraph = final_paragraph(message)
  var found = Scan {}, at: Int = paragraph.start
  while at < paragraph.end {
    invariant at >= paragraph.start and (at >= paragraph.end or starts_line(message, at))
    invariant edits.fit(found.renames, message.size)
    invariant every rename in found.renames {
      paragraph.start <= rename.start
        and rename.end < at
        and is_key(message, rename.start, rename.end)
    }

    invariant every start in paragraph.start..min(at, paragraph.end) {
      if starts_line(message, start) {
        (start > paragraph.start and (message[start] == ' ' or message[start] == '\t'))
          or any end in start..message.size { is_key(message, start, end) }
      }
    }

    line = line_at(message, at)
    if is_indented(line) {
      if at == paragraph.start { return Scan {} }
    } else {
      key = read_key(line, aliases) else return Scan {}
      match key.canonical {
        none => found.unknown.push(copy key.spelling)
        some(canonical) => if line[..key.size] != canonical.bytes {
          found.renames.push(Edit { start: at, end: at + key.size, replacement: canonical })
        }
      }
    }

    at += line.size + 1
  }

  found
}
