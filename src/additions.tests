import ./samples {
  alias_file, as_first_part, decoded_by_mime, flowed_header, in_base64, patch_mail, quoted_header,
  separator, with_length,
}

fn with_line(mail: Str, line: Str = "Acked-by: Jö") -> Text {
  add_to_mail(mail, [copy line.bytes]).utf8_lossy()
}

test "a line is added in the mail's own encoding and line ending" {
  newline = each("\n", "\r\n")
  (old_text, new_text) = ("Fix\n\na: B\n---\n", "Fix\n\na: B\nAcked-by: Jö\n---\n")
  expect with_line("\n{old_text}".replace("\n", newline)) == "\n{new_text}".replace("\n", newline)
  expect with_line("{quoted_header}a: =42=\n\n---\n".replace("\n", newline))
    == "{quoted_header}a: =42=\n\nAcked-by: J=C3=B6\n---\n".replace("\n", newline)

  inner = each("\n", "\r\n")
  expect with_line(in_base64(old_text.replace("\n", inner), 8, newline))
    == in_base64(new_text.replace("\n", inner), 8, newline)
}

test "a line is added to a first part that has no last line ending" {
  newline = each("\n", "\r\n")
  expect with_line(as_first_part("a", "\na: B").replace("\n", newline))
    == as_first_part("a", "\na: B\nAcked-by: Jö").replace("\n", newline)
  (last, soft_break) = (each("B", "=42"), each("", "=", "=\n"))
  expect with_line(as_first_part("a", "{quoted_header}a: {last}{soft_break}"))
    == as_first_part("a", "{quoted_header}a: {last}\nAcked-by: J=C3=B6{soft_break}")
}

test "a line that's added to quoted-printable is wrapped safely, whatever the line endings" {
  newline = each("\n", "\r\n")
  (sent, ending) = each((newline, newline), ("=0A", "\n"), ("=0D=0A", "\r\n"), ("=0D\n", "\r\n"))
  word = each("From - ", ">From ", "--b", "é=41\t\u{7f}")
  for size in 0..=70 {
    (first, line) = ("a: {"x".repeat(size)}", "Acked-by: {"y".repeat(size)}{word}<b@x>")
    header = quoted_header.replace("\n", newline)
    mail = "{header}{first}{sent}={newline}Index: {"z".repeat(60)}"
    output = with_line(mail, line)
    expect output.lines().all(it => it.size <= 76)
    expect not output.lines()
      .any(it => it.trim_start_chars(">").starts_with("From ") or it.starts_with("--"))
    expect decoded_by_mime(output) == decoded_by_mime(mail).replace("Index", "{line}{ending}Index")
  }
}

test "a line isn't added below a flowed one that would take it in" {
  expect with_line("{flowed_header}a: B \n{each("", "\n", "-- \n")}") fails :wrapped
  expect with_line("{flowed_header}a: B \nC\n---\n")
    == "{flowed_header}a: B \nC\nAcked-by: Jö\n---\n"
}

test "a line isn't added if it would be taken for a header field" {
  expect with_line("Subject: x\nOdd key: A\n\n---\n") fails :misread
}

fn with_ack(entry: Str) -> Text? {
  add_to_entry(entry, ["Acked-by: B".bytes], aliases.parse(alias_file))?.utf8_lossy()
}

test "an entry that gains a line keeps its separator and its Content-Length" {
  entry = with_length("From here on\n\nOdd: A\n---\n")
  expect with_ack(entry) == entry.replace("---", "Acked-by: B\n---")
}

test "an entry that needs its Content-Length gains no line" {
  expect with_ack(with_length("Fix\n\n{each(separator, ">From here\n")}\nOdd: A\n---\n")) is none
}

test "an entry gains no line if its last trailer would become a separator" {
  expect with_ack(patch_mail("p1", "Odd: A\nFrom - to: B\n")) is none
}
