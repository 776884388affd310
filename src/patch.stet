// The text of a mailed patch: a commit message, and then a diff or a signature.
import ./aliases { Aliases }
import ./edits
import ./lines {
  Line, are_lines, cut_at_line, is_at_line, joined, lines_of, lines_of_joined, next_line, offset,
}
import ./paragraphs { final_paragraph, is_blank, line_at }
import ./trailers

part proofs/patch

// These are the lines at which `git am` ends a commit message.
pub spec fn is_patch_start(line: [u8]) -> Bool {
  (line.starts_with("---") and every at in 3..line.size { line[at].is_space() })
    or (line.starts_with("--- ") and line.size > 4 and not line[4].is_space())
    or line.starts_with("diff -")
    or line.starts_with("Index: ")
}

pub spec fn is_signature_start(line: [u8]) -> Bool { line == "-- ".bytes or line == "-- \r".bytes }

// How many lines the commit message has. A reply or an empty commit has no patch, but may have a
// signature.
pub spec fn message_size(lines: [Line]) -> Int {
  claim 0 <= result <= lines.size

  lines.find_where(line => is_patch_start(line.content))
    else lines.find_where(line => is_signature_start(line.content))
    else lines.size
}

pub spec fn message_lines(body: [u8]) -> [Line] { lines_of(body)[..message_size(lines_of(body))] }

fn starts_patch(line: [u8]) -> Bool {
  claim result == is_patch_start(line)

  if line.strip_prefix("---") is some(rest) {
    return is_blank(rest) or (rest is [' ', first, ..] and not first.is_space())
  }

  line.starts_with("diff -") or line.starts_with("Index: ")
}

fn starts_signature(line: [u8]) -> Bool { line == "-- ".bytes or line == "-- \r".bytes }

pub fn message_end(body: [u8]) -> Size {
  spec lines = lines_of(body)
  claim result == offset(lines, message_size(lines)) and result <= body.size

  var signature: Size? = none, at = 0
  spec var count = 0
  spec var signature_index = 0
  while at < body.size {
    invariant at >= 0 and is_at_line(body, at, count)
    invariant every index in 0..count { not is_patch_start(lines[index].content) }
    invariant 0 <= signature_index <= count
    invariant every index in 0..signature_index { not is_signature_start(lines[index].content) }
    invariant if signature is some(start) {
      signature_index < count
        and is_signature_start(lines[signature_index].content)
        and start == offset(lines, signature_index)
        and start <= body.size
    } else {
      signature_index == count
    }

    line = line_at(body, at)
    proof next_line(body, at, count, line)
    if starts_patch(line) { return at }
    if signature is none and starts_signature(line) { signature = at }
    at += line.size + 1
    spec count += 1
    spec signature_index = if signature is none { count } else { signature_index }
  }

  proof cut_at_line(body, count)
  signature else body.size
}

pub type Contents = no_patch | bare_patch | message_and_patch

// Says whether a text has a patch, and anything but blank lines above where that begins.
pub fn contents(body: [u8]) -> Contents {
  claim (result == :no_patch) == every line in lines_of(body) { not is_patch_start(line.content) }
  claim result == :no_patch
    or (result == :bare_patch) == every byte in joined(message_lines(body)) { byte.is_space() }

  end = message_end(body)
  if not starts_patch(line_at(body, end)) { return :no_patch }
  if is_blank(body[..end]) { :bare_patch } else { :message_and_patch }
}

// The offsets in `scan` are those of the original body.
pub data Normalized { bytes: List<u8>, scan: trailers.Scan }

// What the text of a mail has to become.
pub spec fn normalized(body: [u8], aliases: Aliases) -> [u8] {
  lines = lines_of(body)
  joined(trailers.normalized(message_lines(body), aliases) + lines[message_size(lines)..])
}

// Whether the rules ask for no change to this text.
pub spec fn is_normalized(body: [u8], aliases: Aliases) -> Bool {
  trailers.normalized(message_lines(body), aliases) == message_lines(body)
}

// Normalizing a message that is already normalized changes nothing.
pub proof fn second_run_changes_nothing(body: [u8], aliases: Aliases) {
  claim if normalize(body, aliases) returns once and normalize(once.bytes, aliases) returns twice {
    twice.bytes == once.bytes and twice.scan.changes.is_empty()
  }
}

// With its whole final paragraph dropped, a text would end with one that a second run changed.
pub data Uncovers {}

fn needs_change(body: [u8], aliases: Aliases) -> Bool {
  claim result == not is_normalized(body, aliases)

  proof {
    cut_at_line(body, message_size(lines_of(body)))
    lines_of_joined(message_lines(body))
  }

  not trailers.scan(body[..message_end(body)], aliases).changes.is_empty()
}

pub fn normalize(body: [u8], aliases: Aliases) -> Normalized {
  spec message = body[..message_end(body)]

  // It's refused just if a second run would change it, which only a dropped trailer can lead to.
  claim succeeds == is_normalized(normalized(body, aliases), aliases)
  claim succeeds or not trailers.drops_nothing(message_lines(body), aliases)

  claim if succeeds { result.bytes == normalized(body, aliases) }
  claim if is_normalized(body, aliases) { succeeds and result.scan.changes.is_empty() }

  // All that's above the final paragraph stays as it was, and so does the patch.
  claim if succeeds {
    result.bytes.starts_with(body[..final_paragraph(message).start])
  }

  claim if succeeds { result.bytes.ends_with(body[message.size..]) }

  // Nothing changes unless the whole final paragraph is trailers.
  claim if succeeds {
    result.bytes == body or trailers.ends_with_trailers(message_lines(body), aliases)
  }

  // Only keys are replaced, each by its canonical form, and only whole lines are removed, so the
  // values and continuations that are left stay as they were.
  claim if succeeds {
    result.bytes == edits.edited(body, result.scan.changes, body.size)
  }

  claim if succeeds { edits.fit(result.scan.changes, body.size) }
  claim if succeeds {
    every change in result.scan.changes {
      trailers.is_rename(message, change, aliases)
        or (trailers.removes_line(message, change)
          and not trailers.drops_nothing(message_lines(body), aliases))
    }
  }

  scan = trailers.scan(body[..message_end(body)], aliases)
  proof {
    lines = lines_of(body)
    cut_at_line(body, message_size(lines))
    lines_of_joined(message_lines(body))
    edits.copies_on(body, scan.changes, message.size, body.size)
    edits.ignores_rest(body, scan.changes, message.size, message.size)
  }

  bytes = edits.apply(body, scan.changes)
  proof if scan.dropped.is_empty() { normalizes_once(body, aliases) }
  if not scan.dropped.is_empty() and needs_change(bytes, aliases) { fail Uncovers {} }
  Normalized { bytes, scan }
}

// Bytes to put into a text at an offset.
pub data Insertion { at: Size, bytes: List<u8> }

// Whether `at` is the end of the line in which the final paragraph ends, ahead of its line ending.
pub spec fn ends_last_line(body: [u8], at: Int) -> Bool {
  end = (joined(message_lines(body)).find_last_where(byte => not byte.is_space()) else -1) + 1
  end <= at <= body.size
    and (every between in end..at { body[between] != '\n' })
    and body[at..] is [] | ['\r'] | ['\n', ..] | ['\r', '\n', ..]
}

pub spec fn spells_lines(bytes: [u8], new_lines: [[u8]]) -> Bool {
  bytes == new_lines.flat_map(line => "\n".bytes + line)
    or bytes == new_lines.flat_map(line => "\r\n".bytes + line)
}

// Whether `extended` is `body` with these lines at the end of its final paragraph, and no other
// change.
pub spec fn is_extended(body: [u8], new_lines: [[u8]], extended: [u8]) -> Bool {
  any insertion: Insertion {
    ends_last_line(body, insertion.at)
      and spells_lines(insertion.bytes, new_lines)
      and extended == body[..insertion.at] + insertion.bytes + body[insertion.at..]
  }
}

// Puts new lines below the final paragraph's last one. They go in ahead of its line ending, each
// after a copy of that. If it has none, they get `usual_newline`.
pub fn place_lines(body: [u8], new_lines: [List<u8>], usual_newline: Str) -> Insertion {
  proved require usual_newline == "\n" or usual_newline == "\r\n"
  claim ends_last_line(body, result.at) and spells_lines(result.bytes, new_lines)

  paragraph = final_paragraph(body[..message_end(body)])
  proof cut_at_line(body, message_size(lines_of(body)))
  rest = line_at(body, paragraph.end)
  at = paragraph.end + (rest.strip_suffix("\r") else rest).size
  newline = match body.get(at) {
    some('\r') => "\r\n"
    some(_) => "\n"
    none => usual_newline
  }

  var bytes = List<u8>()
  for index, line in new_lines {
    invariant bytes == new_lines[..index].flat_map(it => newline.bytes + it)

    bytes.extend(newline)
    bytes.extend(line)
  }

  Insertion { at, bytes }
}

pub fn Insertion.apply(self, text: [u8]) -> List<u8> {
  require @at <= text.size
  claim result == text[..@at] + @bytes + text[@at..]

  concat([text[..@at], @bytes, text[@at..]])
}
