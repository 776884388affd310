// A whole mbox file.
//
// The reader only says which lines may be separators. The output is made from the file's own bytes,
// because `mbox.write` would reword separator lines, quote more lines and drop a header field.
import system
import extra/mbox
import ./aliases { Aliases }
import ./leftovers
import ./mail
import ./mail_text
import ./obstacles { Obstacle, misreading }
import ./paragraphs { is_blank }
import ./separators
import ./summary { Leftover, Summary }

part proofs/mailbox

const chunk_size = 64 << 10
const blanks = ascii_set(" \t\r")

pub data Normalized { bytes: List<u8>, summary: Summary }

// With new keys, or added or dropped lines, this message's Content-Length would end at another
// message's separator line.
pub data MergeError { message_number: Int }

MergeError is Shown {
  fn text(self) -> LogLine {
    "with the changes, message {@message_number}'s Content-Length would take in the next message"
  }
}

// Returns the offsets at which an entry may end, in order: each separator line below the first, and
// the end of the file. There are none if it has no message.
fn find_ends(file: [u8]) -> List<Size> {
  var reader = mbox.Reader.new(), fed = 0, ends = List<Size>()
  reader.max_message_bytes = system.no_limit

  // To check a Content-Length, the reader would scan the line that it ends in, again for each mail.
  reader.trusts_content_length = false
  while reader.next(() => next_chunk(file, edit fed)) is not none {
    end = reader.offset()
    if end == file.size or separators.begins_message(file[end..]) { ends.push(end) }
  }

  ends
}

// Returns the size of the header, with the empty line below it, and the last Content-Length in it.
fn stated_sizes(entry: [u8]) -> (Int, Int)? {
  var length: Int? = none, rest = try entry.trim_start().cut('\n').1
  while rest.cut('\n') is (line, some(below)) {
    if line is [] | ['\r'] { return (entry.size - below.size, try length) }
    if line.cut(':') is (name, some(value)) and name.equals_no_case_ascii("content-length") {
      length = value.trim_chars(blanks).parse_digits(10)
    }

    rest = below
  }

  none
}

// Returns which of the later `ends` an entry's Content-Length stops at, if any. One line ending may
// lie between.
fn find_stated_end(file: [u8], start: Int, ends: [Size]) -> Int? {
  (header_size, length) = try stated_sizes(file[start..ends[0]])
  if length > file.size - start - header_size { return none }

  body_end = start + header_size + length
  index = ends.partition_point(end => end < body_end)
  if file[body_end..ends[index]] is [] | ['\n'] | ['\r', '\n'] { index } else { none }
}

// Cuts the file into entries, each of which is a separator line and the mail below it.
pub fn split(file: [u8]) -> List<[u8]> {
  // The entries make up the whole file, whatever the reader says, unless it finds no message.
  claim if succeeds { result.is_empty() or result.flat_map(entry => entry) == file }

  ends = find_ends(file)
  if ends.is_empty() { return [] }
  var entries = List<[u8]>(), start = 0, next = 0
  while start < file.size {
    // Any separator lines within a Content-Length that's right are part of the body.
    next += find_stated_end(file, start, ends[next..]) else 0
    entries.push(file[start..ends[next]])
    (start, next) = (ends[next], next + 1)
  }

  entries
}

fn next_chunk(file: [u8], edit fed: Int) -> List<u8>? {
  chunk = file[fed..].first_items(chunk_size)
  fed += chunk.size
  if chunk.is_empty() { none } else { copy chunk }
}

fn is_quoted_from(line: [u8]) -> Bool {
  line.starts_with(">") and line.trim_start_chars(">").starts_with("From ")
}

// Mutt and Dovecot don't quote a body's From lines, and give its size in Content-Length instead.
// Such a message would be cut in two, or lose a >, if that size were no longer right.
fn relies_on_length(entry: [u8]) -> Bool {
  ends = find_ends(entry) catch _ { panic("an entry begins with a separator line") }
  find_stated_end(entry, 0, ends) is not none
    and (ends.size > 1 or entry.split('\n').any(is_quoted_from))
}

// Like the reader, this looks as far as the first empty line. extra/mime may stop at a stray one.
pub fn has_length_field(message: [u8]) -> Bool {
  for line in message.split('\n') {
    if line is [] | ['\r'] { return false }
    if line.cut(':').0.trim_end().equals_no_case_ascii("content-length") { return true }
  }

  false
}

// A change to a line that begins with "From ", or to the one below it, can make it a separator
// line.
fn would_split(separator: [u8], message: [u8]) -> Bool {
  if not message.contains("\nFrom ") { return false }
  count = split(concat([separator, message])).size catch _ {
    panic("an entry begins with a separator line")
  }

  count > 1
}

// Returns an entry's separator line and its mail. The file's first may have blank lines above it.
pub fn cut_separator(entry: [u8]) -> ([u8], [u8]) {
  claim result.0 + result.1 == entry
  claim result.1.is_empty() or (result.0.ends_with("\n") and not is_blank(result.0))
  claim every at in 0..result.0.size - 1 { entry[at] != '\n' or is_blank(entry[..at]) }

  (_, below_separator) = entry.trim_start().cut('\n')
  message = below_separator else []
  (entry[..entry.size - message.size], message)
}

// Returns the entry's mail, normalized.
fn normalize_entry(entry: [u8], has_length: Bool, aliases: Aliases) -> mail.Normalized {
  spec message_in = cut_separator(entry).1
  claim if succeeds {
    mail.normalize(message_in, aliases) returns it and it.bytes == result.bytes
  }

  // Only a Content-Length or a From line can stop a mail here.
  claim if mail.normalize(message_in, aliases) returns it and fails {
    (has_length and it.bytes.size != message_in.size) or it.bytes.contains("\nFrom ")
  }

  (separator, message) = cut_separator(entry)
  normalized = mail.normalize(message, aliases)
  if has_length and normalized.bytes.size != message.size and relies_on_length(entry) {
    fail Obstacle.relies_on_length
  }

  if normalized.is_changed and would_split(separator, normalized.bytes) {
    fail misreading(normalized.dropped)
  }

  normalized
}

// This is none if the entry is skipped.
fn normalized_mail(entry: [u8], aliases: Aliases) -> mail.Normalized? {
  normalize_entry(entry, has_length_field(cut_separator(entry).1), aliases) catch _ { none }
}

// What an entry has to become: its own separator line and its normalized mail, or itself if that
// has to be skipped.
spec fn rewritten(entry: [u8], aliases: Aliases) -> [u8] {
  normalized = normalized_mail(entry, aliases) else return entry
  cut_separator(entry).0 + normalized.bytes
}

// A reader ignores a wrong Content-Length, unless it happens to end at a later separator line.
// Returns the output's entries.
pub fn check_nothing_merged(output: [u8], entry_sizes: [Size]) -> List<[u8]> {
  from output
  claim if succeeds { result == split(output) }
  claim if split(output) returns found {
    succeeds == (found.map(entry => entry.size) == entry_sizes)
  } else {
    fails
  }

  entries = split(output)
  found_sizes = entries.map(entry => entry.size)
  for index in 0..max(found_sizes.size, entry_sizes.size) {
    invariant found_sizes.first_items(index) == entry_sizes.first_items(index)

    if found_sizes.get(index) != entry_sizes.get(index) {
      fail MergeError { message_number: index + 1 }
    }
  }

  entries
}

// Whether these are just the entries that have a line with a key to drop.
spec fn names_all(named: [Leftover], entries: [[u8]], aliases: Aliases) -> Bool {
  every index, entry in entries {
    leftovers.has_any(cut_separator(entry).1, aliases)
      == any it in named { it.message_number == index + 1 }
  }
}

fn find_leftovers(entries: [[u8]], aliases: Aliases) -> List<Leftover> {
  claim names_all(result, entries, aliases)

  var named = List<Leftover>()
  for index, entry in entries {
    // The list is right for the entries so far, and has none of the later ones.
    invariant names_all(named, entries[..index], aliases)
    invariant every it in named { it.message_number <= index }

    if leftovers.first_key(cut_separator(entry).1, aliases) is some(spelling) {
      named.push(Leftover { message_number: index + 1, spelling })
    }
  }

  named
}

pub fn normalize(file: [u8], aliases: Aliases) -> Normalized {
  // Each entry is written once, whole and in order, and nothing else is.
  claim if succeeds {
    result.bytes
      == if split(file).is_empty() {
        file
      } else {
        split(file).flat_map(entry => rewritten(entry, aliases))
      }
  }

  // No message is split or merged.
  claim if succeeds {
    split(result.bytes).map(entry => entry.size)
      == split(file).map(entry => rewritten(entry, aliases).size)
  }

  // The summary has each message that comes out with a key to drop, skipped or not.
  claim if succeeds {
    names_all(result.summary.leftovers, split(result.bytes), aliases)
  }

  // A mailbox is only refused if messages would be split or merged.
  claim if fails and split(file) returns _ { check_nothing_merged failed }

  claim before check_nothing_merged(output, entry_sizes) {
    output == split(file).flat_map(entry => rewritten(entry, aliases))
      and entry_sizes == split(file).map(entry => rewritten(entry, aliases).size)
  }

  entries = split(file)
  if entries.is_empty() {
    return Normalized { bytes: copy file, summary: Summary.new() }
  }

  var bytes = List<u8>(), summary = Summary.new(), sizes = List<Size>()
  for index, entry in entries {
    invariant bytes == entries[..index].flat_map(it => rewritten(it, aliases))
    invariant sizes == entries[..index].map(it => rewritten(it, aliases).size)

    (separator, message) = cut_separator(entry)
    has_length = has_length_field(message)
    normalized = normalize_entry(entry, has_length, aliases) catch obstacle {
      bytes.extend(entry)
      sizes.push(entry.size)
      summary.add_skipped(obstacle)
      continue
    }

    bytes.extend(separator)
    bytes.extend(normalized.bytes)
    sizes.push(separator.size + normalized.bytes.size)
    summary.add(normalized)

    // The header is above the final paragraph, so its Content-Length isn't brought up to date.
    if has_length {
      summary.add_growth(index + 1, normalized.bytes.size - message.size)
    }
  }

  written = check_nothing_merged(bytes, sizes)
  summary.leftovers = find_leftovers(written, aliases)
  Normalized { bytes, summary }
}

// Normalizing a normalized mailbox changes nothing.
pub proof fn second_run_changes_nothing(file: [u8], aliases: Aliases) {
  claim if normalize(file, aliases) returns once
      and normalize(once.bytes, aliases) returns twice
      and split(file) returns sent
      and split(once.bytes) returns found {
    found.size == sent.size and twice.bytes == once.bytes
  }

  if normalize(file, aliases) returns once
      and normalize(once.bytes, aliases) returns twice
      and split(file) returns sent
      and split(once.bytes) returns found {
    if not sent.is_empty() {
      rewrites_all_once(sent, found, aliases)
      prove twice.bytes == found.flat_map(entry => rewritten(entry, aliases))
    }
  }
}

// ## Gathering

// This is none if the entry is skipped.
pub fn read_body(entry: [u8], aliases: Aliases) -> mail_text.Body? {
  _ = try normalized_mail(entry, aliases)
  mail_text.read_body(cut_separator(entry).1) catch _ {
    panic("a mail that isn't skipped has a text")
  }
}

// Whether `written` is the entry's own separator line, and its mail with these lines added.
pub spec fn is_extended(entry: [u8], new_lines: [[u8]], written: [u8]) -> Bool {
  (separator, message) = (cut_separator(entry).0, cut_separator(entry).1)
  written.starts_with(separator) and mail.is_extended(message, new_lines, written[separator.size..])
}

// Returns a normalized entry with new lines at the end of its final paragraph. It's none if they
// would be misread, or would do something that gets a mail skipped.
pub fn add_lines(entry: [u8], new_lines: [List<u8>], aliases: Aliases) -> List<u8>? {
  claim if result is some(written) { is_extended(entry, new_lines, written) }

  (separator, message) = cut_separator(entry)
  if has_length_field(message) and relies_on_length(entry) { return none }
  extended = mail.add_lines(message, new_lines) catch _ { return none }
  again = mail.normalize(extended, aliases) catch _ { return none }
  if again.bytes != extended or would_split(separator, extended) { return none }
  concat([separator, extended])
}
