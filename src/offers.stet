// The trailers that a reply offers to the patches that it answers.
import ./aliases { Aliases }
import ./heading
import ./inner_header
import ./keys
import ./patch
import ./trailers

// An offer that's its sender's own. `address` is in lowercase, and `value` has no outer blanks.
pub data Offer { key: Text, value: List<u8>, address: List<u8> }

// A line of a reply that's gathered, or at least reported.
pub type Finding =
  | own(Offer)
  | not_own(key: Text)
  | unknown(spelling: List<u8>)  // a key that isn't in the table, with the sender's address

// This is in lowercase, for comparing.
pub fn address_in(value: [u8]) -> List<u8>? { (try heading.first_bracketed(value)).lower_ascii() }

fn is_review_key(key: Str) -> Bool {
  folded = keys.fold_case(key)
  folded.ends_with("-by") and folded != "signed-off-by".bytes
}

// Whether this line makes this offer, and names this sender first.
pub spec fn is_given(offer: Offer, line: [u8], sender: List<u8>?, aliases: Aliases) -> Bool {
  trailers.is_trailer(line, aliases)
    and aliases.meaning(trailers.spelling_of(line)) == some(offer.key.bytes)
    and keys.caseless(offer.key).ends_with("-by")
    and keys.caseless(offer.key) != "signed-off-by".bytes
    and offer.value == line[line.find_or_end(':') + 1..].trim()
    and address_in(offer.value) == some(offer.address)
    and sender == some(offer.address)
}

fn read_line(line: [u8], sender: List<u8>?, aliases: Aliases) -> Finding? {
  claim every offer: Offer {
    (result == :own(offer)) == is_given(offer, line, sender, aliases)
  }

  trailer = try trailers.read(line, aliases)
  value = trailer.value.trim()
  own_address = if address_in(value) == sender { sender } else { none }
  key = trailer.canonical else return own_address.map(_ => Finding.unknown(copy trailer.spelling))
  if not is_review_key(key) { return none }
  address = own_address else return :not_own(key)
  :own(Offer { key, value: copy value, address })
}

// The lines of a text that would be in its commit message.
pub fn commit_lines(text: [u8]) -> List<[u8]> {
  message = text[..patch.message_end(text)]
  message[inner_header.end(message)..].lines()
}

// `text` is a reply's decoded, unwrapped text, and `sender` is its heading's.
pub fn find(text: [u8], sender: List<u8>?, aliases: Aliases) -> List<Finding> {
  claim every offer: Offer {
    result.has(:own(offer))
      == any line in commit_lines(text) { is_given(offer, line, sender, aliases) }
  }

  commit_lines(text).filter_map(line => read_line(line, sender, aliases))
}
