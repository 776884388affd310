// The account of a run that the maintainer reads.
import codec
import printf
import ./aliases { Aliases }
import ./leftovers { Leftover }
import ./mail
import ./obstacles { Obstacle }

data Skipped { message_number: Int, obstacle: Obstacle }

// What became of a line in a reply.
pub type Outcome =
  | added(key: Text, patch_number: Int)
  | not_own(key: Text)
  | no_patch(key: Text)
  | other_patch(key: Text, reply_number: Int)
  | continued(key: Text)
  | refused(key: Text, patch_number: Int)
  | unknown(spelling: List<u8>)

data Gathered { reply_number: Int, outcome: Outcome }

pub type Summary {
  messages: Int = 0,
  changed: Set<Int> = Set(),                    // by message number
  renames: Map<(Text, List<u8>), Int> = Map(),  // by canonical key and spelling
  dropped: Map<List<u8>, Int> = Map(),
  unknown: Map<List<u8>, Int> = Map(),
  growths: Map<Int, Int> = Map(),  // in bytes, by the number of a message with a Content-Length
  skipped: List<Skipped> = [],
  leftovers: List<Leftover> = [],
  gathered: List<Gathered> = [],
}

pub fn Summary.new() -> Summary { Summary {} }

pub fn Summary.add(edit self, message: mail.Normalized) {
  @messages += 1
  if message.is_changed { @changed.add(@messages) }
  for rename in message.renames { @renames.increment((rename.canonical_key, rename.spelling)) }
  for spelling in message.dropped { @dropped.increment(spelling) }
  for spelling in message.unknown { @unknown.increment(spelling) }
}

pub fn Summary.add_skipped(edit self, obstacle: Obstacle) {
  @messages += 1
  @skipped.push(Skipped { message_number: @messages, obstacle })
}

// A message with a Content-Length may shrink as it's normalized, and grow back by gathered lines.
pub fn Summary.add_growth(edit self, message_number: Int, growth: Int) {
  @growths.get_or_insert(message_number, 0) += growth
}

pub fn Summary.set_leftovers(edit self, take named: List<Leftover>) { @leftovers = named }

// Whether it names just those of these entries that have a key to drop.
pub spec fn Summary.names_leftovers(self, entries: [[u8]], aliases: Aliases) -> Bool {
  leftovers.names_all(@leftovers, entries, aliases)
}

pub fn Summary.add_outcome(edit self, reply_number: Int, take outcome: Outcome) {
  if outcome is :added(_, patch_number) { @changed.add(patch_number) }
  @gathered.push(Gathered { reply_number, outcome })
}

// A spelling comes from a stranger's mail, so it mustn't be able to control the terminal.
fn quoted(spelling: [u8]) -> Text {
  text = spelling.utf8() else return "\"{codec.escape_bytes(spelling)}\""
  "\"{printf.replace_control_chars(text)}\""
}

fn Outcome.message(self) -> Text {
  match self {
    :added(key, patch_number) => "{key} added to message {patch_number}"
    :not_own(key) => "{key} not added: it isn't the sender's own"
    :no_patch(key) => "{key} not added: it answers no patch"
    :other_patch(key, number) => "{key} not added: message {number} has a patch of its own"
    :continued(key) => "{key} not added: it goes on to another line"
    :refused(key, patch_number) => "{key} not added: message {patch_number} can't take it"
    :unknown(spelling) => "{quoted(spelling)} not added: its key is unknown"
  }
}

fn count_column(count: Int) -> Text { count.with_commas().pad_start(7) }

// The commonest come first, since among unknown spellings they're the ones to add to the table.
fn list_spellings(edit lines: List<Text>, title: Str, counts: Map<List<u8>, Int>) {
  if not counts.is_empty() { lines.push(title) }
  for entry in counts.entry_list().sorted_by(entry => (-entry.value, entry.key[..])) {
    lines.push("{count_column(entry.value)}  {quoted(entry.key)}")
  }
}

// Returns lines of text, with no newline after the last.
pub fn Summary.report(self) -> Text {
  var lines: List<Text> = [
    "{@messages.with_noun("message", "messages")}, {@changed.size.with_commas()} changed",
  ]

  if not @renames.is_empty() { lines.push("Keys changed:") }
  for entry in @renames.entry_list().sorted_by(entry => entry.key) {
    (canonical_key, spelling) = entry.key
    lines.push("{count_column(entry.value)}  {quoted(spelling)} -> {canonical_key}")
  }

  list_spellings(edit lines, "Trailers dropped:", @dropped)
  list_spellings(edit lines, "Unknown spellings:", @unknown)

  for it in @skipped {
    lines.push("Skipped message {it.message_number}: {it.obstacle.message}")
  }

  stale_lengths = @growths.count((_, growth) => growth != 0)
  if stale_lengths > 0 {
    lines.push(
      "Content-Length is now out of date in {stale_lengths.with_noun("message", "messages")}"
    )
  }

  for it in @leftovers {
    lines.push("Message {it.message_number} still has {quoted(it.spelling)}")
  }

  for it in @gathered {
    lines.push("Message {it.reply_number}: {it.outcome.message()}")
  }

  lines.join("\n")
}
