// What one turn of the scan's loop does, and why a second scan finds nothing to do.
part of trailers

// A rename at the start of `line`, which ends at `end`, makes that line what the rules ask for.
proof fn renames_line(
  text: [u8],
  earlier: [Edit],
  change: Edit,
  line: Line,
  end: Int,
  aliases: Aliases,
) {
  require change.start <= change.end < end <= text.size, text[change.start..end] == line.bytes()
  require is_trailer(line.content, aliases),
    change.end - change.start == line.content.find_or_end(':')
  require aliases.meaning(spelling_of(line.content)) == some(change.replacement.bytes)
  claim edited(text, earlier + [change], end)
    == edited(text, earlier, change.start) + renamed(line, aliases).bytes()
}

proof fn one_more_line(lines: [Line], first: Int, count: Int, aliases: Aliases) {
  require 0 <= first <= count < lines.size

  (done, line) = (lines[first..count], lines[count])
  more = lines[first..count + 1]
  goes = ends_in_dropped(more, aliases)
  claim goes
    == (has_dropped_key(line, aliases)
      or (is_indented(line.content) and ends_in_dropped(done, aliases)))
  claim joined(lines[..first] + rewritten(more, aliases))
    == joined(lines[..first] + rewritten(done, aliases))
      + if goes { [] } else { renamed(line, aliases).bytes() }
  claim (rewritten(more, aliases) == more)
    == (rewritten(done, aliases) == done and not goes and renamed(line, aliases) == line)
  claim dropped_keys(more, aliases) == dropped_keys(done, aliases) + dropped_keys([line], aliases)
  claim unknown_keys(more, aliases) == unknown_keys(done, aliases) + unknown_keys([line], aliases)

  prove more[..more.size - 1] == done and more == done + [line]
  prove rewritten(more, aliases)
    == rewritten(done, aliases) + if goes { [] } else { [renamed(line, aliases)] }
}

// Whether a line begins with a key that's safe to write, and then a colon.
pub spec fn has_safe_key(line: [u8]) -> Bool {
  line.find_or_end(':') < line.size and keys.is_safe_to_write(line[..line.find_or_end(':')])
}

// A renamed line is still a trailer, and its key is now its own canonical form.
proof fn renames_once(line: Line, aliases: Aliases) {
  after = renamed(line, aliases)
  claim renamed(after, aliases) == after and after.has_lf == line.has_lf
  claim after.is_blank() == line.is_blank()
  claim line.content.has('\n') or not after.content.has('\n')
  claim after == line or (has_safe_key(after.content) and line.content.has(':'))
  claim has_dropped_key(after, aliases) == has_dropped_key(line, aliases)
}

// If nothing is dropped, keys are renamed and that's all.
pub proof fn only_renames(lines: [Line], aliases: Aliases) {
  require drops_nothing(lines, aliases), ends_with_trailers(lines, aliases)

  (first, end) = (first_trailer(lines), end_line(lines))
  claim normalized(lines, aliases)
    == lines[..first] + lines[first..end].map(line => renamed(line, aliases)) + lines[end..]
}

// If nothing is dropped, normalizing keeps each line in its place, and only gives one a safe key.
pub proof fn keeps_lines(lines: [Line], aliases: Aliases) {
  require drops_nothing(lines, aliases)

  after = normalized(lines, aliases)
  claim after.size == lines.size
  claim every index, line in lines {
    after[index].has_lf == line.has_lf
      and after[index].is_blank() == line.is_blank()
      and (line.content.has('\n') or not after[index].content.has('\n'))
      and (after[index] == line or (has_safe_key(after[index].content) and line.content.has(':')))
  }
}

pub proof fn normalizes_once(lines: [Line], aliases: Aliases) {
  require drops_nothing(lines, aliases)

  after = normalized(lines, aliases)
  claim normalized(after, aliases) == after

  if ends_with_trailers(lines, aliases) {
    (first, end) = (first_trailer(lines), end_line(lines))
    keeps_lines(lines, aliases)
    only_renames(lines, aliases)

    // The blank lines haven't moved, so the second run looks at the same paragraph.
    prove end_line(after) == end and first_line(after) == first_line(lines)
    prove every index in 0..min(inner_header.size(lines), first) {
      after[index] == lines[index] and inner_header.goes_on(after, index)
    }

    prove first_trailer(after) >= first
    prove every index in first..end {
      renamed(after[index], aliases) == after[index] and not has_dropped_key(after[index], aliases)
    } by {
      renames_once(lines[index], aliases)
    }

    if ends_with_trailers(after, aliases) { only_renames(after, aliases) }
  }
}
