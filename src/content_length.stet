// The Content-Length field, in which some programs give the size of a mail's body.
//
// A header goes as far as its first empty line here, as it does for an mbox reader. extra/mime may
// stop sooner, at a stray line.

const blanks = ascii_set(" \t\r")

fn is_empty_line(line: [u8]) -> Bool { line is [] | ['\r'] }

fn is_field_name(name: [u8]) -> Bool { name.equals_no_case_ascii("content-length") }

// Whether a mail has a field that some program might go by, which a change of size would put out of
// date. So this is lenient: blanks may follow the name, and it needs no colon or number.
pub fn has_length_field(message: [u8]) -> Bool {
  for line in message.split('\n') {
    if is_empty_line(line) { return false }
    if is_field_name(line.cut(':').0.trim_end()) { return true }
  }

  false
}

// Returns the size of the header, with the empty line below it, and the last Content-Length in it.
// This decides where a message ends, so it's as strict as extra/mbox: the colon has to follow the
// name at once, and the value has to be digits.
fn stated_sizes(entry: [u8]) -> (Int, Int)? {
  var length: Int? = none, rest = try entry.trim_start().cut('\n').1
  while rest.cut('\n') is (line, some(below)) {
    if is_empty_line(line) { return (entry.size - below.size, try length) }
    if line.cut(':') is (name, some(value)) and is_field_name(name) {
      length = value.trim_chars(blanks).parse_digits(10)
    }

    rest = below
  }

  none
}

// Returns which of the later `ends` an entry's Content-Length stops at, if any. One line ending may
// lie between.
pub fn find_stated_end(file: [u8], start: Int, ends: [Size]) -> Int? {
  (header_size, length) = try stated_sizes(file[start..ends[0]])
  if length > file.size - start - header_size { return none }

  body_end = start + header_size + length
  index = ends.partition_point(end => end < body_end)
  if file[body_end..ends[index]] is [] | ['\n'] | ['\r', '\n'] { index } else { none }
}
