// The account of a run that the maintainer reads.
import codec
import printf
import ./mail

data Skipped { message_number: Int, obstacle: mail.Obstacle }

pub type Summary {
  messages: Int = 0,
  changed_messages: Int = 0,
  renames: Map<(Text, List<u8>), Int> = Map(),  // by canonical key and spelling
  unknown: Map<List<u8>, Int> = Map(),
  stale_lengths: Int = 0,
  skipped: List<Skipped> = [],
}

pub fn Summary.new() -> Summary { Summary {} }

pub fn Summary.add(edit self, message: mail.Normalized) {
  @messages += 1
  if not message.renames.is_empty() { @changed_messages += 1 }
  for rename in message.renames { @renames.increment((rename.canonical_key, rename.spelling)) }
  for spelling in message.unknown { @unknown.increment(spelling) }
}

pub fn Summary.add_skipped(edit self, obstacle: mail.Obstacle) {
  @messages += 1
  @skipped.push(Skipped { message_number: @messages, obstacle })
}

pub fn Summary.add_stale_length(edit self) { @stale_lengths += 1 }

// A spelling comes from a stranger's mail, so it mustn't be able to control the terminal.
fn quoted(spelling: [u8]) -> Text {
  text = spelling.utf8() else return "\"{codec.escape_bytes(spelling)}\""
  "\"{printf.replace_control_chars(text)}\""
}

fn count_column(count: Int) -> Text { count.with_commas().pad_start(7) }

// Returns lines of text, with no newline after the last.
pub fn Summary.report(self) -> Text {
  var lines: List<Text> = [
    "{@messages.with_noun("message", "messages")}, {@changed_messages.with_commas()} changed",
  ]

  if not @renames.is_empty() { lines.push("Keys changed:") }
  for entry in @renames.entry_list().sorted_by(entry => entry.key) {
    (canonical_key, spelling) = entry.key
    lines.push("{count_column(entry.value)}  {quoted(spelling)} -> {canonical_key}")
  }

  // The commonest come first, since they're the ones to add to the table.
  if not @unknown.is_empty() { lines.push("Unknown spellings:") }
  for entry in @unknown.entry_list().sorted_by(entry => (-entry.value, entry.key[..])) {
    lines.push("{count_column(entry.value)}  {quoted(entry.key)}")
  }

  for it in @skipped {
    lines.push("Skipped message {it.message_number}: {it.obstacle.message}")
  }

  if @stale_lengths > 0 {
    lines.push(
      "Content-Length is now out of date in {@stale_lengths.with_noun("message", "messages")}"
    )
  }

  lines.join("\n")
}
