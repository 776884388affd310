// Reading format=flowed text (RFC 3676), in which a line that ends with a space goes on below.

// With DelSp=yes, that space is no part of the text.
pub type Wrapping = keeps_space | deletes_space

// Returns the lines that the sender wrote. Quoted ones stay wrapped, since they're never trailers.
pub fn unwrap(text: [u8], wrapping: Wrapping) -> List<u8> {
  lines = text.lines()
  var unwrapped = List<u8>()
  for index, sent in lines {
    line = sent.strip_prefix(" ") else sent  // The mailer doubles a leading space.
    goes_on = line.ends_with(" ")
      and not stands_alone(sent)
      and lines.get(index + 1) is some(next)
      and not stands_alone(next)

    is_space_deleted = goes_on and wrapping is :deletes_space
    unwrapped.extend(if is_space_deleted { line[..line.size - 1] } else { line })
    if not goes_on { unwrapped.push('\n') }
  }

  unwrapped
}

fn stands_alone(line: [u8]) -> Bool { line.starts_with(">") or line == "-- ".bytes }

test "a line that ends with a space is joined to the next" {
  expect unwrap("a \r\n  b \n\nc ", :keeps_space) == "a  b \nc \n".bytes
  expect unwrap("a \nb  \nc\n \nd", :deletes_space) == "ab c\n\nd\n".bytes
}

test "a quoted line or a signature line is joined to nothing" {
  text = "a \n> \n\nb \n-- \nc\n"
  expect unwrap(text, each(Wrapping.all)) == text.bytes
}
