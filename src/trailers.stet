// Finds the trailers of a commit message, and decides which to drop and which keys to rename.
import ./aliases { Aliases }
import ./edits { Edit, edited }
import ./inner_header
import ./keys
import ./lines {
  Line, begins_at_offset, cut_at_line, is_at_line, joined, joined_in_two, line_lies_at_offset,
  lines_of, next_line, offset, offsets_rise,
}
import ./paragraphs { end_line, final_paragraph, first_line, is_blank, line_at, starts_line }

part proofs/trailers

// ## The rules, line by line

// Blanks before a colon are no part of the spelling.
spec fn trimmed(key: [u8]) -> [u8] {
  key[..(key.find_last_where(byte => not byte.is_space()) else -1) + 1]
}

pub spec fn spelling_of(line: [u8]) -> [u8] { trimmed(line[..line.find_or_end(':')]) }

pub spec fn is_indented(line: [u8]) -> Bool {
  line.size > 0 and (line[0] == ' ' or line[0] == '\t')
}

// An indented line goes on with the one above it, unless it's blank. No line of a paragraph is, so
// the rules below only ask whether one is indented.
pub spec fn is_continuation(line: [u8]) -> Bool {
  is_indented(line) and any byte in line { not byte.is_space() }
}

// A known key needs only a colon. An unknown one has to look like a key, and have whitespace or the
// line's end after its colon.
pub spec fn is_trailer(line: [u8], aliases: Aliases) -> Bool {
  colon = line.find_or_end(':')
  colon < line.size
    and not is_indented(line)
    and (aliases.meaning(spelling_of(line)) is not none
      or (keys.looks_like_key(spelling_of(line))
        and (colon + 1 == line.size or line[colon + 1].is_space())))
}

// Where the final paragraph begins, leaving out any header fields at the top of the text.
pub spec fn first_trailer(lines: [Line]) -> Int {
  claim first_line(lines) <= result <= end_line(lines)

  min(max(first_line(lines), inner_header.size(lines)), end_line(lines))
}

// Whether each line of the final paragraph is a trailer, or is a continuation below one.
pub spec fn ends_with_trailers(lines: [Line], aliases: Aliases) -> Bool {
  every index in first_trailer(lines)..end_line(lines) {
    is_trailer(lines[index].content, aliases)
      or (index > first_trailer(lines) and is_indented(lines[index].content))
  }
}

// A known key gets its canonical form, and everything from the colon on is kept.
pub spec fn renamed(line: Line, aliases: Aliases) -> Line {
  if not is_trailer(line.content, aliases) { return line }
  canonical = aliases.meaning(spelling_of(line.content)) else return line
  Line { ..line, content: canonical + line.content[line.content.find_or_end(':')..] }
}

pub spec fn has_dropped_key(line: Line, aliases: Aliases) -> Bool {
  not is_indented(line.content) and aliases.drops(spelling_of(line.content))
}

// Whether the last of these lines has a dropped key, or continues a trailer that has one.
pub spec fn ends_in_dropped(lines: [Line], aliases: Aliases) -> Bool {
  decreases lines.size
  claim not result or any line in lines { has_dropped_key(line, aliases) }

  last = lines.last() else return false
  has_dropped_key(last, aliases)
    or (is_indented(last.content) and ends_in_dropped(lines[..lines.size - 1], aliases))
}

// What's left of a paragraph of trailers, without those that are dropped.
pub spec fn kept(lines: [Line], aliases: Aliases) -> [Line] {
  decreases lines.size
  claim result.size <= lines.size and (result.size < lines.size or result == lines)
  claim every line in result { not has_dropped_key(line, aliases) }
  claim (result.size == lines.size) == every line in lines { not has_dropped_key(line, aliases) }

  last = lines.last() else return []
  above = kept(lines[..lines.size - 1], aliases)
  if ends_in_dropped(lines, aliases) { above } else { above + [last] }
}

// A trailer goes whole if its key is dropped, and otherwise stays whole, whatever is above it.
pub proof fn goes_or_stays_whole(above: [Line], trailer: [Line], aliases: Aliases) {
  require trailer.size > 0, not is_indented(trailer[0].content)
  require every index in 1..trailer.size { is_indented(trailer[index].content) }
  decreases trailer.size

  goes = aliases.drops(spelling_of(trailer[0].content))
  claim kept(above + trailer, aliases) == kept(above, aliases) + if goes { [] } else { trailer }
  claim ends_in_dropped(above + trailer, aliases) == goes

  if trailer.size > 1 {
    goes_or_stays_whole(above, trailer[..trailer.size - 1], aliases)
  }
}

pub spec fn rewritten(paragraph: [Line], aliases: Aliases) -> [Line] {
  kept(paragraph, aliases).map(line => renamed(line, aliases))
}

// What a commit message has to become.
pub spec fn normalized(lines: [Line], aliases: Aliases) -> [Line] {
  if not ends_with_trailers(lines, aliases) { return lines }
  (first, end) = (first_trailer(lines), end_line(lines))
  lines[..first] + rewritten(lines[first..end], aliases) + lines[end..]
}

pub spec fn drops_nothing(lines: [Line], aliases: Aliases) -> Bool {
  not ends_with_trailers(lines, aliases) or every index in first_trailer(lines)..end_line(lines) {
    not has_dropped_key(lines[index], aliases)
  }
}

pub spec fn unknown_keys(lines: [Line], aliases: Aliases) -> [[u8]] {
  lines
    .filter(line => {
      is_trailer(line.content, aliases)
        and aliases.meaning(spelling_of(line.content)) is none
        and not has_dropped_key(line, aliases)
    })
    .map(line => spelling_of(line.content))
}

pub spec fn dropped_keys(lines: [Line], aliases: Aliases) -> [[u8]] {
  lines.filter(line => has_dropped_key(line, aliases)).map(line => spelling_of(line.content))
}

// ## Reading a trailer

fn has_indent(line: [u8]) -> Bool { line.first() is some(' ' | '\t') }

// Returns the spelling and the value of any unindented line with a colon, trailer or not.
pub fn cut_key(line: [u8]) -> ([u8], [u8])? {
  claim (result is not none) == (line.has(':') and not is_indented(line))
  claim if result is some((spelling, value)) {
    spelling == spelling_of(line) and value == line[line.find_or_end(':') + 1..]
  }

  if has_indent(line) { return none }
  colon = try line.find(':')
  (line[..colon].trim_end(), line[colon + 1..])
}

// `canonical` is none if the key is unknown. `value` is all that's after the colon on its line.
pub data Trailer { spelling: [u8], canonical: Str?, value: [u8] }

// Reads one line, whatever is around it. Returns none if it isn't a trailer.
pub inline fn read(line: [u8], aliases: Aliases) -> Trailer? {
  claim (result is not none) == is_trailer(line, aliases)
  claim if result is some(trailer) {
    trailer.spelling == spelling_of(line)
      and trailer.value == line[line.find_or_end(':') + 1..]
      and trailer.canonical.map(key => key.bytes) == aliases.meaning(spelling_of(line))
  }

  (spelling, value) = try cut_key(line)
  canonical = aliases.canonical_key(spelling)

  // The space tells a trailer from a line that begins with a URL, a time or a C++ name.
  has_space = value.is_empty() or value[0].is_space()
  if canonical is none and not (has_space and keys.is_plausible(spelling)) { return none }
  Trailer { spelling, canonical, value }
}

// Returns the continuations of a trailer, given all the lines below its first.
pub fn continuations(below: [[u8]]) -> [[u8]] {
  claim result == below.first_items(result.size) and every line in result { is_continuation(line) }
  claim result.size == below.size or not is_continuation(below[result.size])

  below[..below.find_where(line => not has_indent(line) or is_blank(line)) else below.size]
}

// ## The final paragraph

// Returns whether there's a final paragraph, and it's all trailers and their continuations. It
// visits each line until one is neither, with its index in the paragraph, its offset and its
// trailer, which is none for a continuation.
fn walk(message: [u8], aliases: Aliases, visit: fn(Int, Int, [u8], Trailer?)) -> Bool {
  spec lines = lines_of(message)
  spec first = first_trailer(lines)

  paragraph = final_paragraph(message)
  var index = 0, at: Int = max(paragraph.start, inner_header.end(message))
  proof offsets_rise(message, first_line(lines), inner_header.size(lines))
  if at >= paragraph.end { return false }

  proof cut_at_line(message, first)
  proof begins_at_offset(message, first)
  while at < paragraph.end {
    invariant at >= paragraph.start and (at >= paragraph.end or starts_line(message, at))
    invariant index >= 0
      and is_at_line(message, at, first + index)
      and first + index <= end_line(lines)
    invariant every earlier in first..first + index {
      is_trailer(lines[earlier].content, aliases)
        or (earlier > first and is_indented(lines[earlier].content))
    }

    line = line_at(message, at)
    proof next_line(message, at, first + index, line)
    proof line_lies_at_offset(message, first + index)
    trailer = read(line, aliases)
    if trailer is none and not (index > 0 and has_indent(line)) { return false }
    visit(index, at, line, trailer)
    (index, at) = (index + 1, at + line.size + 1)
  }

  true
}

// Returns the final paragraph's lines, or none if it's missing or isn't all trailers.
pub fn final_lines(message: [u8], aliases: Aliases) -> List<[u8]>? {
  from message
  spec lines = lines_of(message)
  spec first = first_trailer(lines)
  claim (result is not none) == (first < end_line(lines) and ends_with_trailers(lines, aliases))
  claim if result is some(found) {
    found.size == end_line(lines) - first
      and every index, line in found { line == lines[first + index].content }
  }

  var found = List<[u8]>()
  is_all_trailers = walk(message, aliases, (index, at, line, _) => {
    invariant found.size == index

    found.push(message[at..at + line.size])
  })

  if is_all_trailers { found } else { none }
}

// ## The scan

// Each change renames a key or removes a line. `dropped` has the keys of the trailers that are
// removed, and `unknown` has the others that aren't in the table.
pub data Scan {
  changes: List<Edit> = [],
  dropped: List<List<u8>> = [],
  unknown: List<List<u8>> = [],
}

// Whether `start..end` runs from the start of an unindented line up to that line's first colon.
pub spec fn is_key(text: [u8], start: Int, end: Int) -> Bool {
  starts_line(text, start)
    and start <= end < text.size
    and text[start] != ' '
    and text[start] != '\t'
    and text[end] == ':'
    and every at in start..end { text[at] != ':' and text[at] != '\n' }
}

// Whether this edit changes a key to the canonical form that the table gives it.
pub spec fn is_rename(text: [u8], change: Edit, aliases: Aliases) -> Bool {
  is_key(text, change.start, change.end)
    and aliases.meaning(trimmed(text[change.start..change.end])) == some(change.replacement.bytes)
    and text[change.start..change.end] != change.replacement.bytes
}

// Whether this edit removes one whole line, with its ending.
pub spec fn removes_line(text: [u8], change: Edit) -> Bool {
  change.replacement.is_empty()
    and starts_line(text, change.start)
    and change.start < change.end <= text.size
    and (change.end == text.size or text[change.end - 1] == '\n')
    and every at in change.start..change.end - 1 { text[at] != '\n' }
}

// The result is empty unless the whole final paragraph is trailers and their continuations.
pub fn scan(message: [u8], aliases: Aliases) -> Scan {
  spec lines = lines_of(message)
  spec first = first_trailer(lines)
  claim edits.fit(result.changes, message.size)
  claim every change in result.changes {
    change.start >= final_paragraph(message).start
      and (is_rename(message, change, aliases)
        or (removes_line(message, change) and not result.dropped.is_empty()))
  }

  // The changes are just those that the rules ask for, and there are none if they ask for none.
  claim edited(message, result.changes, message.size) == joined(normalized(lines, aliases))
  claim result.changes.is_empty() == (normalized(lines, aliases) == lines)

  claim result.dropped.is_empty() == drops_nothing(lines, aliases)

  // Each dropped or unknown key is listed, as often as it occurs.
  claim if ends_with_trailers(lines, aliases) {
    result.dropped == dropped_keys(lines[first..end_line(lines)], aliases)
      and result.unknown == unknown_keys(lines[first..end_line(lines)], aliases)
  } else {
    result.dropped.is_empty() and result.unknown.is_empty() and result.changes.is_empty()
  }

  var found = Scan {}, is_dropping = false
  spec var count = first
  spec var done = offset(lines, first)
  is_all_trailers = walk(message, aliases, (index, at, line, trailer) => {
    invariant count == first + index and done == min(at, message.size)
    invariant edits.fit(found.changes, done)
    invariant is_dropping == ends_in_dropped(lines[first..count], aliases)
    invariant not is_dropping or not found.dropped.is_empty()
    invariant every change in found.changes {
      final_paragraph(message).start <= change.start
        and (is_rename(message, change, aliases)
          or (removes_line(message, change) and not found.dropped.is_empty()))
    }

    invariant edited(message, found.changes, done)
      == joined(lines[..first] + rewritten(lines[first..count], aliases))
    invariant found.changes.is_empty()
      == (rewritten(lines[first..count], aliases) == lines[first..count])
    invariant found.dropped == dropped_keys(lines[first..count], aliases)
    invariant found.unknown == unknown_keys(lines[first..count], aliases)

    spec before = found.changes
    end = min(at + line.size + 1, message.size)
    if trailer is some(Trailer { spelling, canonical, value }) {
      key = line[..line.size - value.size - 1]  // with any blanks before its colon
      is_dropping = aliases.is_dropped(spelling)
      match canonical {
        _ if is_dropping => found.dropped.push(copy spelling)
        none => found.unknown.push(copy spelling)
        some(replacement) => if key != replacement.bytes {
          found.changes.push(Edit { start: at, end: at + key.size, replacement })
          prove message[at..at + key.size] == key
          prove is_rename(message, found.changes[before.size], aliases)
        }
      }
    }

    if is_dropping { found.changes.push(Edit.removal(at, end)) }

    prove edited(message, found.changes, end)
        == edited(message, before, at)
          + if is_dropping { [] } else { renamed(lines[count], aliases).bytes() } by {
      if is_dropping {
        prove found.changes[..before.size] == before
      } else if found.changes.size == before.size {
        prove renamed(lines[count], aliases) == lines[count]
        edits.copies_on(message, before, at, end)
      } else {
        prove found.changes[..before.size] == before
        renames_line(message, before, found.changes[before.size], lines[count], end, aliases)
      }
    }

    prove (found.changes.size == before.size)
      == (not is_dropping and renamed(lines[count], aliases) == lines[count])
    proof one_more_line(lines, first, count, aliases)
    spec count += 1
    spec done = end
  })

  prove is_all_trailers == (first < end_line(lines) and ends_with_trailers(lines, aliases))
  if not is_all_trailers { return Scan {} }
  prove count == end_line(lines)
  prove lines[first..count] == lines[first..end_line(lines)]
  proof {
    cut_at_line(message, count)
    edits.copies_on(message, found.changes, done, message.size)
    joined_in_two(lines[..first] + rewritten(lines[first..count], aliases), lines[count..])
  }

  found
}
