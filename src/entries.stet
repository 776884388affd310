// An mbox file as a list of entries, each of which is a separator line and the mail below it.
//
// The reader only says which lines may be separators. The entries are the file's own bytes, because
// `mbox.write` would reword separator lines, quote more lines and drop a header field.
import system
import extra/mbox
import ./content_length
import ./paragraphs { is_blank }
import ./separators

const chunk_size = 64 << 10

fn next_chunk(file: [u8], edit fed: Int) -> List<u8>? {
  chunk = file[fed..].first_items(chunk_size)
  fed += chunk.size
  if chunk.is_empty() { none } else { copy chunk }
}

// Returns the offsets at which an entry may end, in order: each separator line below the first, and
// the end of the file. There are none if it has no message.
fn find_ends(file: [u8]) -> List<Size> {
  var reader = mbox.Reader.new(), fed = 0, ends = List<Size>()
  reader.max_message_bytes = system.no_limit

  // To check a Content-Length, the reader would scan the line that it ends in, again for each mail.
  reader.trusts_content_length = false
  while reader.next(() => next_chunk(file, edit fed)) is not none {
    end = reader.offset()
    if end == file.size or separators.begins_message(file[end..]) { ends.push(end) }
  }

  ends
}

pub fn split(file: [u8]) -> List<[u8]> {
  // The entries make up the whole file, whatever the reader says, unless it finds no message.
  claim if succeeds { result.is_empty() or result.flat_map(entry => entry) == file }

  ends = find_ends(file)
  if ends.is_empty() { return [] }
  var entries = List<[u8]>(), start = 0, next = 0
  while start < file.size {
    // Any separator lines within a Content-Length that's right are part of the body.
    next += content_length.find_stated_end(file, start, ends[next..]) else 0
    entries.push(file[start..ends[next]])
    (start, next) = (ends[next], next + 1)
  }

  entries
}

// Returns an entry's separator line and its mail. The file's first may have blank lines above it.
pub fn cut_separator(entry: [u8]) -> ([u8], [u8]) {
  claim result.0 + result.1 == entry
  claim result.1.is_empty() or (result.0.ends_with("\n") and not is_blank(result.0))
  claim every at in 0..result.0.size - 1 { entry[at] != '\n' or is_blank(entry[..at]) }

  (_, below_separator) = entry.trim_start().cut('\n')
  message = below_separator else []
  (entry[..entry.size - message.size], message)
}

pub fn mail_of(entry: [u8]) -> [u8] { cut_separator(entry).1 }

// ## Whether a changed entry is still read as one

fn is_quoted_from(line: [u8]) -> Bool {
  line.starts_with(">") and line.trim_start_chars(">").starts_with("From ")
}

// Mutt and Dovecot don't quote a body's From lines, and give its size in Content-Length instead.
// Such a message would be cut in two, or lose a >, if that size were no longer right.
pub fn relies_on_length(entry: [u8]) -> Bool {
  ends = find_ends(entry) catch _ { panic("an entry begins with a separator line") }
  content_length.find_stated_end(entry, 0, ends) is not none
    and (ends.size > 1 or entry.split('\n').any(is_quoted_from))
}

// A change to a line that begins with "From ", or to the one below it, can make it a separator
// line.
pub fn would_split(separator: [u8], message: [u8]) -> Bool {
  if not message.contains("\nFrom ") { return false }
  count = split(concat([separator, message])).size catch _ {
    panic("an entry begins with a separator line")
  }

  count > 1
}

// With new keys, or added or dropped lines, this message's Content-Length would end at another
// message's separator line.
pub data MergeError { message_number: Int }

MergeError is Shown {
  fn text(self) -> LogLine {
    "with the changes, message {@message_number}'s Content-Length would take in the next message"
  }
}

// A reader ignores a wrong Content-Length, unless it happens to end at a later separator line.
// Returns the output's entries.
pub fn check_nothing_merged(output: [u8], entry_sizes: [Size]) -> List<[u8]> {
  from output
  claim if succeeds { result == split(output) }
  claim if split(output) returns found {
    succeeds == (found.map(entry => entry.size) == entry_sizes)
  } else {
    fails
  }

  entries = split(output)
  found_sizes = entries.map(entry => entry.size)
  for index in 0..max(found_sizes.size, entry_sizes.size) {
    invariant found_sizes.first_items(index) == entry_sizes.first_items(index)

    if found_sizes.get(index) != entry_sizes.get(index) {
      fail MergeError { message_number: index + 1 }
    }
  }

  entries
}
