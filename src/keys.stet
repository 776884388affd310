// What a trailer's key may look like.

// Any byte outside ASCII counts as a letter, since mail comes in many character sets.
fn is_letter_or_digit(byte: u8) -> Bool { byte.is_letter() or byte.is_digit() or byte >= 0x80 }

// Whether an alias table may list this key.
pub fn is_spelling(key: [u8]) -> Bool {
  key.first() is some(first)
    and is_letter_or_digit(first)
    and key.all(byte => byte != ':' and byte >= ' ' and byte != 0x7f)
}

test "a spelling begins with a letter or a digit, and has no colon or control character" {
  expect is_spelling(each("Acked", "signed off by", "3rd-party (ack)", "Überprüft"))
  expect not is_spelling(each("", " Acked", "--", ">From", "Acked:", "Acked\tby", "a\u{7f}"))
}
