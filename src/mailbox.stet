// A whole mbox file.
//
// The reader only says where each message ends. The output is made from the file's own bytes,
// because `mbox.write` would reword separator lines, quote more lines and drop a header field.
import system
import extra/mbox
import extra/mime
import ./aliases { Aliases }
import ./mail
import ./summary { Summary }

const chunk_size = 64 << 10

pub data Normalized { bytes: List<u8>, summary: Summary }

fn new_reader() -> mbox.Reader {
  var reader = mbox.Reader.new()
  reader.max_message_bytes = system.no_limit
  reader
}

// Cuts the file into entries, each of which is a separator line and the mail below it.
fn split(file: [u8]) -> List<[u8]> {
  var reader = new_reader(), fed = 0
  var entries = List<[u8]>(), start = 0
  while reader.next(() => next_chunk(file, edit fed)) is not none {
    entries.push(file[start..reader.offset()])
    start = reader.offset()
  }

  entries
}

fn next_chunk(file: [u8], edit fed: Int) -> List<u8>? {
  chunk = file[fed..].first_items(chunk_size)
  fed += chunk.size
  if chunk.is_empty() { none } else { copy chunk }
}

fn read_entry(entry: [u8], trusts_content_length: Bool) -> List<u8> {
  var reader = new_reader(), fed = 0
  reader.trusts_content_length = trusts_content_length
  message = reader.next(() => next_chunk(entry, edit fed)) catch _ { none }
  (message else panic("an entry begins with a separator line")).bytes
}

// Mutt and Dovecot don't quote a body's From lines, and give its size in Content-Length instead.
// Such a message would be cut in two, or lose a >, if that size were no longer right.
fn relies_on_length(entry: [u8]) -> Bool {
  read_entry(entry, true).trim_end() != read_entry(entry, false).trim_end()
}

fn has_length(message: [u8]) -> Bool {
  mime.Headers.parse(message).get("content-length") is not none
}

// Appends the normalized entry to `output`. If it fails, it has changed nothing.
fn add_entry(edit output: Normalized, entry: [u8], aliases: Aliases) {
  // The file's first separator line may have blank lines above it.
  (_, below_separator) = entry.trim_start().cut('\n')
  message = below_separator else []
  normalized = mail.normalize(message, aliases)

  // The header is above the final paragraph, so its Content-Length isn't brought up to date.
  if normalized.bytes.size != message.size and has_length(message) {
    if relies_on_length(entry) { fail mail.Obstacle.relies_on_length }
    output.summary.add_stale_length()
  }

  output.bytes.extend(entry[..entry.size - message.size])
  output.bytes.extend(normalized.bytes)
  output.summary.add(normalized)
}

pub fn normalize(file: [u8], aliases: Aliases) -> Normalized {
  entries = split(file)
  if entries.is_empty() {
    return Normalized { bytes: copy file, summary: Summary.new() }
  }

  var output = Normalized { bytes: [], summary: Summary.new() }
  for entry in entries {
    add_entry(edit output, entry, aliases) catch obstacle {
      output.bytes.extend(entry)
      output.summary.add_skipped(obstacle)
    }
  }

  output
}
