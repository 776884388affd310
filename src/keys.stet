// What a trailer's key may look like.
import unicode

part proofs/keys

// This lets any byte outside ASCII pass, since one byte doesn't tell which character it's part of.
fn is_letter_or_digit(byte: u8) -> Bool { byte.is_letter() or byte.is_digit() or byte >= 0x80 }

fn begins_with_word(key: [u8]) -> Bool { key.first() is some(first) and is_letter_or_digit(first) }

// These are Unicode's category Cc.
pub fn is_control(char: Char) -> Bool { char is '\u{0}'..='\u{1f}' | '\u{7f}'..='\u{9f}' }

// Whether an alias table may list this key. To be canonical, it also has to pass the next two.
pub fn is_spelling(key: Str) -> Bool {
  claim result
    == (key.size > 0
      and (key[0].is_letter() or key[0].is_digit() or key[0] >= 0x80)
      and (every byte in key.bytes { byte != ':' and byte >= ' ' and byte != 0x7f })
      and every point in utf8_chars(key) { point is not 0..=0x1f | 0x7f..=0x9f })

  if key.char_list().any(is_control) { return false }
  proof has_no_control_byte(key)
  begins_with_word(key) and not key.has(':')
}

// Returns any whitespace but a plain space, which would be written into commits unseen.
pub fn odd_space_in(key: Str) -> Char? {
  key.char_list().first_where(char => char.is_space() and char != ' ')
}

// Whether a trailer with this key could be taken for the start of a patch or of another message.
pub fn is_reserved(key: Str) -> Bool {
  key == "Index" or key.starts_with("diff -") or key.starts_with("From ")
}

// Whether a key can be written before a colon and read back, without ending its line, its paragraph
// or its message.
pub spec fn is_safe_to_write(key: [u8]) -> Bool {
  key.size > 0
    and (key[0].is_letter() or key[0].is_digit() or key[0] >= 0x80)
    and not key[key.size - 1].is_space()
    and (every byte in key { byte != ':' and byte >= ' ' and byte != 0x7f })
    and key != "Index".bytes
    and not key.starts_with("diff -")
    and not key.starts_with("From ")
}

// Whether a key has no control character, and no whitespace but plain spaces, by Unicode.
pub spec fn hides_nothing(key: [u8]) -> Bool {
  every point in utf8_chars(key) {
    point is not 0..=0x1f | 0x7f..=0xa0 | 0x1680 | 0x2000..=0x200a
      and point is not 0x2028 | 0x2029 | 0x202f | 0x205f | 0x3000
  }
}

// Two keys are the same but for their case if this makes them equal. Bytes that aren't UTF-8 only
// have their ASCII letters folded.
pub spec fn caseless(key: [u8]) -> [u8] {
  opaque

  claim result == result.lower_ascii()

  (if is_utf8(key) { unicode.fold_full_spec(utf8_chars(key)) } else { key }).lower_ascii()
}

pub fn fold_case(key: [u8]) -> List<u8> {
  claim result == caseless(key)

  text = key.utf8() else return key.lower_ascii()
  unicode.fold_full(text).bytes.lower_ascii()
}

const max_unknown_words = 3

// Whether this is one of Unicode's letters, marks or decimal digits.
fn is_word_char(char: Char) -> Bool {
  unicode.is_letter(char)
    or unicode.is_digit(char)
    or unicode.category(char) is :nonspacing_mark | :spacing_mark | :enclosing_mark
}

// The rule for a key that the table doesn't know, as NOTES.md gives it.
pub spec fn looks_like_key(key: [u8]) -> Bool {
  opaque
  words = key.word_list()
  key.size > 0
    and (key[0].is_letter() or key[0].is_digit() or key[0] >= 0x80)
    and (every byte in key {
      byte is 'a'..='z' | 'A'..='Z' | '0'..='9' | 0x80..=0xff
        or byte is ' ' | '-' | '_' | '.' | '/' | '+' | '&'
    })
    and (every at, byte in key {
      if byte >= 0x80 and key[at..].first_items(4).decode_char(0) is some((char, _)) {
        is_word_char(char)
      }
    })
    and (words.size <= 3 or (words.size == 4 and words[3].lower_ascii() == "by".bytes))
}

// This only judges the characters outside ASCII, and passes over bytes that aren't UTF-8.
fn has_only_word_chars(key: [u8]) -> Bool {
  every at, byte in key {
    if byte >= 0x80 and key.decode_char(at) is some((char, _)) { is_word_char(char) }
  }
}

// Whether a key that the table doesn't know looks more like a trailer's than like a sentence.
pub fn is_plausible(key: [u8]) -> Bool {
  claim result == looks_like_key(key)

  words = key.words().list()
  ends_with_by = words.last() is some(last) and last.equals_no_case_ascii("by")
  begins_with_word(key)
    and key.all(byte => is_letter_or_digit(byte) or " -_./+&".has(byte))
    and has_only_word_chars(key)
    and words.size <= max_unknown_words + if ends_with_by { 1 } else { 0 }
}

test "a spelling begins with a letter or a digit, and has no colon or control character" {
  expect is_spelling(each("Acked", "signed off by", "3rd-party (ack)", "Überprüft"))
  expect not is_spelling(each("", " Acked", "--", ">From", "Acked:", "Acked\tby", "a\u{7f}"))
  expect not is_spelling(each("a\u{85}b", "\u{9f}"))
}

test "an unknown key is a few plain words" {
  expect is_plausible(each("Change-Id", "CC", "Seen in build", "Reported and tested By", "R&D_2"))
  expect not is_plausible(each("", "This fixes the following", "Well, see", "foo()", "[akpm"))
}

test "outside ASCII, an unknown key has only letters, marks and decimal digits" {
  set_time_limit(120s)
  for code in 0x80..0x110000 {
    char = Char.of(u32(code)) else continue
    category = unicode.category(char).label
    is_allowed = category[0] is 'L' | 'M' or category == "Nd"
    expect is_plausible("{char}") == is_allowed and is_plausible("é{char}x") == is_allowed
  }
}

test "bytes that aren't UTF-8 count as letters, and hide no character beside them" {
  stray = each(List.filled(1, u8(0x92)), [0xfc], [0xe2, 0x80], [0xc0, 0xa7], [0xed, 0xa0, 0x80])
  (char, is_allowed) = each(("x", true), ("é", true), ("’", false), ("'", false))
  expect is_plausible(concat([stray, char])) == is_allowed
  expect is_plausible(concat([char, stray])) == is_allowed
}
