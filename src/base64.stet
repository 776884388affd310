// Writing a new text in place of one that was sent in base64.
import codec

const blanks = ascii_set(" \t\r\n")

// Keeps the width of the lines, so that those above the first renamed key come out the same, and
// the blank lines around them. It wraps the lines itself, since `codec.base64_wrapped` has no
// claims.
pub fn rewrite(sent: [u8], text: [u8], newline: Str) -> List<u8> {
  proved require newline == "\n" or newline == "\r\n"
  claim codec.base64_decoded_across_spaces(result) == some(text)

  (first_line, other_lines) = sent.trim().cut('\n')
  width = if other_lines is none { 76 } else { first_line.trim().size.round_up(4) }
  encoded = codec.base64(text)
  var output = copy sent[..sent.skip(0, blanks)], at = 0
  while at < encoded.size {
    invariant 0 <= at <= encoded.size and codec.without_whitespace(output) == encoded.bytes[..at]

    proof {
      filters_in_two(output, newline)
      is_left_out(newline)
    }

    if at > 0 { output.extend(newline) }
    line = encoded.bytes[at..].first_items(width)
    proof { is_kept(line) }

    output.extend(line)
    at += line.size
  }

  below = sent[sent.trim_end_chars(blanks).size..]
  proof {
    filters_in_two(output, below)
    is_left_out(below)
  }

  proof codec.base64_round_trip(text, codec.Base64Options { url: false, padded: true })
  output.extend(below)
  output
}

proof fn filters_in_two(first: [u8], second: [u8]) {
  claim codec.without_whitespace(first + second)
    == codec.without_whitespace(first) + codec.without_whitespace(second)
}

proof fn is_left_out(text: [u8]) {
  require every byte in text { blanks.has(byte) }
  claim codec.without_whitespace(text).is_empty()
}

proof fn is_kept(text: [u8]) {
  require every byte in text { not blanks.has(byte) }
  claim codec.without_whitespace(text) == text
}
