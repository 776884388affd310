// A whole mbox file.
//
// The reader only says where each message ends. The output is made from the file's own bytes,
// because `mbox.write` would reword separator lines, quote more lines and drop a header field.
import system
import extra/mbox
import ./aliases { Aliases }
import ./mail
import ./summary { Summary }

const chunk_size = 64 << 10

// Cuts the file into entries, each of which is a separator line and the mail below it.
fn split(file: [u8]) -> List<[u8]> {
  var reader = mbox.Reader.new(), fed = 0
  reader.max_message_bytes = system.no_limit
  var entries = List<[u8]>(), start = 0
  while reader.next(() => next_chunk(file, edit fed)) is not none {
    entries.push(file[start..reader.offset()])
    start = reader.offset()
  }

  entries
}

fn next_chunk(file: [u8], edit fed: Int) -> List<u8>? {
  chunk = file[fed..].first_items(chunk_size)
  fed += chunk.size
  if chunk.is_empty() { none } else { copy chunk }
}

fn normalize_entry(entry: [u8], aliases: Aliases) -> mail.Normalized {
  // The file's first separator line may have blank lines above it.
  (_, below_separator) = entry.trim_start().cut('\n')
  message = below_separator else []
  normalized = mail.normalize(message, aliases)
  bytes = concat([entry[..entry.size - message.size], normalized.bytes])
  mail.Normalized { ..normalized, bytes }
}

pub data Normalized { bytes: List<u8>, summary: Summary }

pub fn normalize(file: [u8], aliases: Aliases) -> Normalized {
  entries = split(file)
  if entries.is_empty() {
    return Normalized { bytes: copy file, summary: Summary.new() }
  }

  var bytes = List<u8>(), totals = Summary.new()
  for entry in entries {
    normalized = normalize_entry(entry, aliases) catch obstacle {
      bytes.extend(entry)
      totals.add_skipped(obstacle)
      continue
    }

    bytes.extend(normalized.bytes)
    totals.add(normalized)
  }

  Normalized { bytes, summary: totals }
}
