// What one turn of the scan's loop does.
part of trailers

// A rename at the start of `line`, which ends at `end`, makes that line what the rules ask for.
proof fn renames_line(
  text: [u8],
  earlier: [Edit],
  change: Edit,
  line: Line,
  end: Int,
  aliases: Aliases,
) {
  require change.start <= change.end < end <= text.size, text[change.start..end] == line.bytes()
  require is_trailer(line.content, aliases),
    change.end - change.start == line.content.find_or_end(':')
  require aliases.meaning(spelling_of(line.content)) == some(change.replacement.bytes)
  claim edited(text, earlier + [change], end)
    == edited(text, earlier, change.start) + renamed(line, aliases).bytes()

  prove (earlier + [change])[..earlier.size] == earlier
  prove text[change.end..end] == line.bytes()[change.end - change.start..]
}

proof fn one_more_line(lines: [Line], first: Int, count: Int, aliases: Aliases) {
  require 0 <= first <= count < lines.size

  (done, line) = (lines[first..count], lines[count])
  claim joined(lines[..first] + lines[first..count + 1].map(it => renamed(it, aliases)))
    == joined(lines[..first] + done.map(it => renamed(it, aliases)))
      + renamed(line, aliases).bytes()
  claim unknown_keys(lines[first..count + 1], aliases)
    == unknown_keys(done, aliases) + unknown_keys([line], aliases)

  prove lines[first..count + 1] == done + [line]
  prove lines[..first] + (done + [line]).map(it => renamed(it, aliases))
    == lines[..first] + done.map(it => renamed(it, aliases)) + [renamed(line, aliases)]
  joined_in_two(lines[..first] + done.map(it => renamed(it, aliases)), [renamed(line, aliases)])
}
