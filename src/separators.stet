// Tells a separator line from prose. extra/mbox takes "From ann@example.org", "From - to +" and any
// From line with a time and a year for one, but a commit message may have those too.

// Each 0 stands for a digit.
const date_form = "00:00:00 0000"

fn has_date_at(line: [u8], at: Int) -> Bool {
  end = at + date_form.size
  written = line.slice(at, end) else return false
  for index, byte in date_form.bytes {
    fits = if byte == '0' { written[index].is_digit() } else { written[index] == byte }
    if not fits { return false }
  }

  line.get(at - 1)?.is_digit() != true and line.get(end)?.is_digit() != true
}

fn has_date(line: [u8]) -> Bool {
  for at in 0..line.size {
    if has_date_at(line, at) { return true }
  }

  false
}

const name_bytes = ascii_set_where(byte => byte is '!'..='~' and byte != ':')

fn starts_with_field(text: [u8]) -> Bool {
  name_size = text.skip(0, name_bytes)
  name_size > 0 and text.get(name_size) == ':'
}

// `rest` is the file from a line that extra/mbox takes for a separator, other than the first.
pub fn begins_message(rest: [u8]) -> Bool {
  (line, below) = rest.cut('\n')
  has_header = below is some(mail) and (starts_with_field(mail) or mail.starts_with(">From "))
  has_header or has_date(line)
}
