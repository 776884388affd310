// Normalizes a whole mbox file, an entry at a time.
import ./aliases { Aliases }
import ./content_length { has_length_field }
import ./entries {
  check_nothing_merged, cut_separator, mail_of, relies_on_length, split, would_split,
}
import ./leftovers
import ./mail
import ./mail_text
import ./obstacles { Obstacle, misreading }
import ./summary { Summary }

part proofs/mailbox

pub data Normalized { bytes: List<u8>, summary: Summary }

// Returns the entry's mail, normalized.
fn normalize_entry(entry: [u8], has_length: Bool, aliases: Aliases) -> mail.Normalized {
  spec message_in = mail_of(entry)
  claim if succeeds {
    mail.normalize(message_in, aliases) returns it and it.bytes == result.bytes
  }

  // Only a Content-Length or a From line can stop a mail here.
  claim if mail.normalize(message_in, aliases) returns it and fails {
    (has_length and it.bytes.size != message_in.size) or it.bytes.contains("\nFrom ")
  }

  (separator, message) = cut_separator(entry)
  normalized = mail.normalize(message, aliases)
  if has_length and normalized.bytes.size != message.size and relies_on_length(entry) {
    fail Obstacle.relies_on_length
  }

  if normalized.is_changed and would_split(separator, normalized.bytes) {
    fail misreading(normalized.dropped)
  }

  normalized
}

// This is none if the entry is skipped.
fn normalized_mail(entry: [u8], aliases: Aliases) -> mail.Normalized? {
  normalize_entry(entry, has_length_field(mail_of(entry)), aliases) catch _ { none }
}

// This is none if the entry is skipped.
pub fn read_body(entry: [u8], aliases: Aliases) -> mail_text.Body? {
  _ = try normalized_mail(entry, aliases)
  mail_text.read_body(mail_of(entry)) catch _ { panic("a mail that isn't skipped has a text") }
}

// What an entry has to become: its own separator line and its normalized mail, or itself if that
// has to be skipped.
spec fn rewritten(entry: [u8], aliases: Aliases) -> [u8] {
  normalized = normalized_mail(entry, aliases) else return entry
  cut_separator(entry).0 + normalized.bytes
}

pub fn normalize(file: [u8], aliases: Aliases) -> Normalized {
  // Each entry is written once, whole and in order, and nothing else is.
  claim if succeeds {
    result.bytes
      == if split(file).is_empty() {
        file
      } else {
        split(file).flat_map(entry => rewritten(entry, aliases))
      }
  }

  // No message is split or merged.
  claim if succeeds {
    split(result.bytes).map(entry => entry.size)
      == split(file).map(entry => rewritten(entry, aliases).size)
  }

  // The summary has each message that comes out with a key to drop, skipped or not.
  claim if succeeds { result.summary.names_leftovers(split(result.bytes), aliases) }

  // A mailbox is only refused if messages would be split or merged.
  claim if fails and split(file) returns _ { check_nothing_merged failed }

  claim before check_nothing_merged(output, entry_sizes) {
    output == split(file).flat_map(entry => rewritten(entry, aliases))
      and entry_sizes == split(file).map(entry => rewritten(entry, aliases).size)
  }

  entries = split(file)
  if entries.is_empty() {
    return Normalized { bytes: copy file, summary: Summary.new() }
  }

  var bytes = List<u8>(), summary = Summary.new(), sizes = List<Size>()
  for index, entry in entries {
    invariant bytes == entries[..index].flat_map(it => rewritten(it, aliases))
    invariant sizes == entries[..index].map(it => rewritten(it, aliases).size)

    (separator, message) = cut_separator(entry)
    has_length = has_length_field(message)
    normalized = normalize_entry(entry, has_length, aliases) catch obstacle {
      bytes.extend(entry)
      sizes.push(entry.size)
      summary.add_skipped(obstacle)
      continue
    }

    bytes.extend(separator)
    bytes.extend(normalized.bytes)
    sizes.push(separator.size + normalized.bytes.size)
    summary.add(normalized)

    // The header is above the final paragraph, so its Content-Length isn't brought up to date.
    if has_length {
      summary.add_growth(index + 1, normalized.bytes.size - message.size)
    }
  }

  written = check_nothing_merged(bytes, sizes)
  summary.set_leftovers(leftovers.find(written, aliases))
  Normalized { bytes, summary }
}

// Normalizing a normalized mailbox changes nothing.
pub proof fn second_run_changes_nothing(file: [u8], aliases: Aliases) {
  claim if normalize(file, aliases) returns once
      and normalize(once.bytes, aliases) returns twice
      and split(file) returns sent
      and split(once.bytes) returns found {
    found.size == sent.size and twice.bytes == once.bytes
  }

  if normalize(file, aliases) returns once
      and normalize(once.bytes, aliases) returns twice
      and split(file) returns sent
      and split(once.bytes) returns found {
    if not sent.is_empty() {
      rewrites_all_once(sent, found, aliases)
      prove twice.bytes == found.flat_map(entry => rewritten(entry, aliases))
    }
  }
}
