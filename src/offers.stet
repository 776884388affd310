// The trailers that a reply offers to the patches that it answers.
import ./aliases { Aliases }
import ./heading
import ./inner_header
import ./keys
import ./patch
import ./trailers

// An offer that's its sender's own. `address` is in lowercase, and `value` has no outer blanks.
// `is_utf8` is false if its reply names another character set.
pub data Offer { key: Text, value: List<u8>, address: List<u8>, is_utf8: Bool, is_continued: Bool }

pub spec fn Offer.spelled(self) -> [u8] { @key.bytes + ": ".bytes + @value }

pub fn Offer.line(self) -> List<u8> {
  claim result == @spelled()

  concat([@key, ": ", @value])
}

// A line of a reply that's gathered, or at least reported.
pub type Finding =
  | own(Offer)
  | not_own(key: Text)
  | unknown(spelling: List<u8>)  // a key that isn't in the table, with the sender's address

// This is in lowercase, for comparing.
pub fn address_in(value: [u8]) -> List<u8>? { (try heading.first_bracketed(value)).lower_ascii() }

fn is_review_key(key: Str) -> Bool {
  folded = keys.fold_case(key)
  folded.ends_with("-by") and folded != "signed-off-by".bytes
}

// Whether the line with this index makes this offer, and names this sender first.
pub spec fn is_given(
  offer: Offer,
  lines: [[u8]],
  index: Int,
  sender: List<u8>?,
  aliases: Aliases,
) -> Bool {
  lines.get(index) is some(line)
    and trailers.is_trailer(line, aliases)
    and aliases.meaning(trailers.spelling_of(line)) == some(offer.key.bytes)
    and not aliases.drops(offer.key)
    and keys.caseless(offer.key).ends_with("-by")
    and keys.caseless(offer.key) != "signed-off-by".bytes
    and offer.value == line[line.find_or_end(':') + 1..].trim()
    and address_in(offer.value) == some(offer.address)
    and sender == some(offer.address)
    and offer.is_continued
      == (lines.get(index + 1) is some(next) and trailers.is_continuation(next))
}

pub spec fn is_in(offer: Offer, lines: [[u8]], sender: List<u8>?, aliases: Aliases) -> Bool {
  any index in 0..lines.size { is_given(offer, lines, index, sender, aliases) }
}

fn read_line(
  lines: [[u8]],
  index: Size,
  is_utf8: Bool,
  sender: List<u8>?,
  aliases: Aliases,
) -> Finding? {
  require index < lines.size
  claim every offer: Offer {
    (result == :own(offer))
      == (is_given(offer, lines, index, sender, aliases) and offer.is_utf8 == is_utf8)
  }

  // A line with a dropped key isn't even reported.
  claim if aliases.drops(trailers.spelling_of(lines[index])) { result is none }

  trailer = try trailers.read(lines[index], aliases)
  proof aliases.drops_with_canonical_key(trailer.spelling)
  if aliases.is_dropped(trailer.spelling) { return none }
  value = trailer.value.trim()
  own_address = if address_in(value) == sender { sender } else { none }
  key = trailer.canonical else return own_address.map(_ => Finding.unknown(copy trailer.spelling))
  if not is_review_key(key) { return none }
  address = own_address else return :not_own(key)
  is_continued = not trailers.continuations(lines[index + 1..]).is_empty()
  :own(Offer { key, value: copy value, address, is_utf8, is_continued })
}

// The lines of a text that would be in its commit message.
pub fn commit_lines(text: [u8]) -> List<[u8]> {
  message = text[..patch.message_end(text)]
  message[inner_header.end(message)..].lines()
}

// `text` is a reply's decoded, unwrapped text, and `sender` is its heading's.
pub fn find(text: [u8], is_utf8: Bool, sender: List<u8>?, aliases: Aliases) -> List<Finding> {
  claim every offer: Offer {
    result.has(:own(offer))
      == (offer.is_utf8 == is_utf8 and is_in(offer, commit_lines(text), sender, aliases))
  }

  lines = commit_lines(text)
  var findings = List<Finding>()
  for index in 0..lines.size {
    invariant every offer: Offer {
      findings.has(:own(offer))
        == (offer.is_utf8 == is_utf8
          and any earlier in 0..index { is_given(offer, lines, earlier, sender, aliases) })
    }

    if read_line(lines, index, is_utf8, sender, aliases) is some(it) { findings.push(it) }
  }

  findings
}

// What a patch makes of an offer.
pub type Verdict =
  | held        // it has a trailer with that key and address
  | repeated    // an earlier offer with that key and address is new
  | unwritable  // it takes no lines, or this one wouldn't be read there as it was meant
  | new

// Whether a value has no control character but tabs. In UTF-8, those outside ASCII are 0xc2 and
// then 0x80 to 0x9f.
pub spec fn is_free_of_controls(value: [u8]) -> Bool {
  every at, byte in value {
    (byte >= ' ' or byte == '\t')
      and byte != 0x7f
      and not (byte == 0xc2 and at + 1 < value.size and 0x80 <= value[at + 1] <= 0x9f)
  }
}

// `is_utf8` is false if the patch names another character set.
pub spec fn fits(offer: Offer, is_utf8: Bool) -> Bool {
  opaque

  claim not result or is_free_of_controls(offer.value)

  is_free_of_controls(offer.value)
    and ((is_utf8 and offer.is_utf8) or every byte in offer.value { byte < 0x80 })
    and (is_utf8 or every byte in offer.key.bytes { byte < 0x80 })
}

// A terminal's escapes can show one trailer as another, and git refuses a message with a NUL.
fn has_control(value: [u8]) -> Bool {
  any at in 0..value.size {
    value.decode_char(at) is some((char, _)) and keys.is_control(char) and char != '\t'
  }
}

fn is_writable(offer: Offer, is_utf8: Bool) -> Bool {
  claim result == fits(offer, is_utf8)

  not has_control(offer.value)
    and (offer.value.is_ascii() or (is_utf8 and offer.is_utf8))
    and (is_utf8 or offer.key.is_ascii())
}

// The address of a whole trailer, given the value on its first line and all the lines below that.
fn whole_address(value: [u8], below: [[u8]]) -> List<u8>? {
  address_in(concat([value, concat(trailers.continuations(below))]))
}

// Whether a trailer with this canonical key and address begins on the line with this index.
pub spec fn holds(lines: [[u8]], index: Int, pair: (Text, List<u8>), aliases: Aliases) -> Bool {
  lines.get(index) is some(line)
    and trailers.is_trailer(line, aliases)
    and aliases.meaning(trailers.spelling_of(line)) == some(pair.0.bytes)
    and whole_address(line[line.find_or_end(':') + 1..], lines[index + 1..]) == some(pair.1)
}

fn key_and_address(lines: [[u8]], index: Size, aliases: Aliases) -> (Text, List<u8>)? {
  require index < lines.size
  claim every pair: (Text, List<u8>) {
    (result == some(pair)) == holds(lines, index, pair, aliases)
  }

  trailer = try trailers.read(lines[index], aliases)
  (try trailer.canonical, try whole_address(trailer.value, lines[index + 1..]))
}

pub spec fn is_held(offer: Offer, paragraph: [[u8]], aliases: Aliases) -> Bool {
  any index in 0..paragraph.size { holds(paragraph, index, (offer.key, offer.address), aliases) }
}

fn held_pairs(paragraph: [[u8]], aliases: Aliases) -> Set<(Text, List<u8>)> {
  claim every pair: (Text, List<u8>) {
    result.has(pair) == any index in 0..paragraph.size { holds(paragraph, index, pair, aliases) }
  }

  var held = Set<(Text, List<u8>)>()
  for index in 0..paragraph.size {
    invariant every pair: (Text, List<u8>) {
      held.has(pair) == any earlier in 0..index { holds(paragraph, earlier, pair, aliases) }
    }

    if key_and_address(paragraph, index, aliases) is some(pair) { held.add(pair) }
  }

  held
}

// Whether one of the first `count` offers is new, and has this key and address.
pub spec fn is_chosen(
  pair: (Text, List<u8>),
  offers: [read Offer],
  verdicts: [Verdict],
  count: Int,
) -> Bool {
  any index in 0..min(count, min(offers.size, verdicts.size)) {
    verdicts[index] == :new and (offers[index].key, offers[index].address) == pair
  }
}

// Judges each offer to a patch, in order. `paragraph` has the lines of its final one.
pub fn judge(
  offers: [read Offer],
  paragraph: [[u8]],
  is_utf8: Bool,
  aliases: Aliases,
) -> List<Verdict> {
  claim result.size == offers.size
  claim every index, offer in offers {
    (result[index] == :held) == is_held(offer, paragraph, aliases)
  }

  // No key and address is added twice, and nothing else keeps out an offer that can be written.
  claim every index, offer in offers {
    if result[index] != :held {
      (result[index] == :repeated) == is_chosen((offer.key, offer.address), offers, result, index)
        and (result[index] == :repeated or (result[index] == :new) == fits(offer, is_utf8))
    }
  }

  held = held_pairs(paragraph, aliases)
  var chosen = Set<(Text, List<u8>)>(), verdicts = List<Verdict>()
  for count, offer in offers {
    invariant verdicts.size == count
    invariant every pair: (Text, List<u8>) {
      chosen.has(pair) == is_chosen(pair, offers, verdicts, count)
    }

    invariant every index in 0..count {
      pair = (offers[index].key, offers[index].address)
      (verdicts[index] == :held) == held.has(pair)
        and if verdicts[index] != :held {
          (verdicts[index] == :repeated) == is_chosen(pair, offers, verdicts, index)
            and (verdicts[index] == :repeated
              or (verdicts[index] == :new) == fits(offers[index], is_utf8))
        }
    }

    pair = (offer.key, offer.address)
    if held.has(pair) {
      verdicts.push(:held)
    } else if chosen.has(pair) {
      verdicts.push(:repeated)
    } else if is_writable(offer, is_utf8) {
      verdicts.push(:new)
      chosen.add(pair)
    } else {
      verdicts.push(:unwritable)
    }
  }

  verdicts
}
