// The keys to drop that a mail still has, as it may anywhere but in a final paragraph of trailers.
import ./aliases { Aliases }
import ./entries { mail_of }
import ./parts
import ./trailers

// A message that comes out with a key to drop, and the first such key.
pub data Leftover { message_number: Int, spelling: List<u8> }

// Whether a line begins with a key to drop, any blanks and a colon. It needn't be a trailer.
spec fn is_leftover(line: [u8], aliases: Aliases) -> Bool {
  line.has(':') and not trailers.is_indented(line) and aliases.drops(trailers.spelling_of(line))
}

// Whether any part of a mail that can be decoded has such a line.
spec fn has_any(message: [u8], aliases: Aliases) -> Bool {
  opaque

  any text in parts.read_texts(message) {
    any line in text.lines() { is_leftover(line, aliases) }
  }
}

fn key_of(line: [u8], aliases: Aliases) -> [u8]? {
  from line
  claim (result is not none) == is_leftover(line, aliases)

  (spelling, _) = try trailers.cut_key(line)
  if aliases.is_dropped(spelling) { spelling } else { none }
}

// Returns the first such key in a mail, as it's spelled.
fn first_key(message: [u8], aliases: Aliases) -> List<u8>? {
  claim (result is not none) == has_any(message, aliases)

  if aliases.drops_nothing() { return none }
  for text in parts.read_texts(message) {
    for line in text.lines() {
      if key_of(line, aliases) is some(key) { return copy key }
    }
  }

  none
}

// Whether these are just the entries that have a line with a key to drop.
pub spec fn names_all(named: [Leftover], entries: [[u8]], aliases: Aliases) -> Bool {
  every index, entry in entries {
    has_any(mail_of(entry), aliases) == any it in named { it.message_number == index + 1 }
  }
}

pub fn find(entries: [[u8]], aliases: Aliases) -> List<Leftover> {
  claim names_all(result, entries, aliases)

  var named = List<Leftover>()
  for index, entry in entries {
    // The list is right for the entries so far, and has none of the later ones.
    invariant names_all(named, entries[..index], aliases)
    invariant every it in named { it.message_number <= index }

    if first_key(mail_of(entry), aliases) is some(spelling) {
      named.push(Leftover { message_number: index + 1, spelling })
    }
  }

  named
}
