// Why a key or a line can be replaced in the encoded text: both of its ends lie between escapes.
part of quoted_printable

// Whether no = is so near the end that what follows the text could change its meaning.
spec fn is_closed(encoded: [u8]) -> Bool {
  every at in 0..encoded.size {
    if encoded[at] == '=' {
      (at + 2 < encoded.size or (at + 1 < encoded.size and encoded[at + 1] == '\n'))
        and any later in at + 1..encoded.size { not is_padding(encoded[later]) }
    }
  }
}

// Whether `encoded` stands for `text`, whatever follows it.
spec fn spells(encoded: [u8], text: [u8]) -> Bool {
  is_closed(encoded) and text_of(encoded) == text
}

// Whether decoding can begin at each of these offsets, and can stop at each one that begins a line.
spec fn are_origins(origins: [Size], encoded: [u8], text: [u8]) -> Bool {
  origins.size <= text.size
    and (every later in 0..origins.size {
      every earlier in 0..later { origins[earlier] < origins[later] }
    })
    and every at, origin in origins {
      origin < encoded.size
        and text_of(encoded[origin..]) == text[at..]
        and (not starts_line(text, at) or is_closed(encoded[..origin]))
    }
}

proof fn decodes_in_two(first: [u8], second: [u8]) {
  require is_closed(first)
  decreases first.size
  claim text_of(first + second) == text_of(first) + text_of(second)

  if first.size > 0 {
    size = soft_break_size(first) else if begins_with_escape(first) { 3 } else { 1 }
    decodes_in_two(first[size..], second)
  }
}

proof fn spells_both(first: [u8], first_text: [u8], second: [u8], second_text: [u8]) {
  require spells(first, first_text), spells(second, second_text)
  claim spells(first + second, first_text + second_text)

  decodes_in_two(first, second)
}

proof fn adds_byte(encoded: [u8], text: [u8], byte: u8) {
  require spells(encoded, text), byte != '='
  claim spells(encoded + [byte], text + [byte])

  spells_both(encoded, text, [byte], [byte])
}

proof fn adds_escape(encoded: [u8], text: [u8], high: u8, low: u8, byte: u8) {
  require spells(encoded, text), digit_of(high) == byte / 16, digit_of(low) == byte % 16
  claim spells(encoded + ['=', high, low], text + [byte])

  spells_both(encoded, text, ['=', high, low], [byte])
}

proof fn adds_newline(encoded: [u8], text: [u8], newline: [u8]) {
  require spells(encoded, text), newline == "\n".bytes or newline == "\r\n".bytes
  claim spells(encoded + newline, text + newline)

  spells_both(encoded, text, newline, newline)
}

proof fn adds_soft_break(encoded: [u8], text: [u8], newline: [u8]) {
  require spells(encoded, text), newline == "\n".bytes or newline == "\r\n".bytes
  claim spells(encoded + ['='] + newline, text)

  spells_both(encoded, text, ['='] + newline, [])
}

spec fn last_end(changes: [Edit]) -> Int { changes.last()?.end else 0 }

// The output spells the changed text, as far as the end of the last change.
proof fn decodes_to_last_edit(
  encoded: [u8],
  origins: [Size],
  changes: [Edit],
  encoded_edits: [Edit],
) {
  text = text_of(encoded)

  require origins.size == text.size, are_origins(origins, encoded, text)
  require are_encoded(encoded_edits, changes, origins, encoded.size)
  require every change in changes {
    starts_line(text, change.start) and change.start <= change.end <= text.size
  }

  require every index in 1..changes.size { changes[index - 1].end <= changes[index].start }
  decreases changes.size

  claim spells(
    edited(encoded, encoded_edits, last_end(encoded_edits)),
    edited(text, changes, last_end(changes)),
  )
  claim last_end(encoded_edits) <= encoded.size
    and last_end(changes) <= text.size
    and text_of(encoded[last_end(encoded_edits)..]) == text[last_end(changes)..]

  if changes.size > 0 {
    count = changes.size - 1
    (change, encoded_edit) = (changes[count], encoded_edits[count])
    (copied, done) = (last_end(encoded_edits[..count]), last_end(changes[..count]))
    decodes_to_last_edit(encoded, origins, changes[..count], encoded_edits[..count])
    gap_decodes(encoded, copied, encoded_edit.start, text, done, change.start)
    edits.copies_on(encoded, encoded_edits[..count], copied, encoded_edit.start)
    edits.copies_on(text, changes[..count], done, change.start)
    spells_both(
      edited(encoded, encoded_edits[..count], copied),
      edited(text, changes[..count], done),
      encoded[copied..encoded_edit.start],
      text[done..change.start],
    )
    spells_both(
      edited(encoded, encoded_edits[..count], encoded_edit.start),
      edited(text, changes[..count], change.start),
      encoded_edit.replacement,
      change.replacement,
    )
  }
}

proof fn gap_decodes(encoded: [u8], from: Int, to: Int, text: [u8], text_from: Int, text_to: Int) {
  require 0 <= from <= to <= encoded.size, 0 <= text_from <= text_to <= text.size
  require text_of(encoded[from..]) == text[text_from..], text_of(encoded[to..]) == text[text_to..]
  require is_closed(encoded[..to])
  claim spells(encoded[from..to], text[text_from..text_to])

  decodes_in_two(encoded[from..to], encoded[to..])
}

proof fn edits_decode(encoded: [u8], origins: [Size], changes: [Edit], encoded_edits: [Edit]) {
  text = text_of(encoded)

  require origins.size == text.size, are_origins(origins, encoded, text)
  require are_encoded(encoded_edits, changes, origins, encoded.size)
  require every change in changes {
    starts_line(text, change.start) and change.start <= change.end <= text.size
  }

  require every index in 1..changes.size { changes[index - 1].end <= changes[index].start }

  claim text_of(edited(encoded, encoded_edits, encoded.size)) == edited(text, changes, text.size)

  decodes_to_last_edit(encoded, origins, changes, encoded_edits)
  edits.copies_on(encoded, encoded_edits, last_end(encoded_edits), encoded.size)
  decodes_in_two(
    edited(encoded, encoded_edits, last_end(encoded_edits)),
    encoded[last_end(encoded_edits)..],
  )
}
