fn final_text(text: Str) -> Str {
  paragraph = final_paragraph(text)
  text[paragraph.start..paragraph.end]
}

test "the final paragraph follows the last blank line" {
  expect final_text("a\n\nb\n\nc\n d\n") == "c\n d"
  expect final_text("a\r\n\r\nb\r\nc\r\n") == "b\r\nc"
  expect final_text("a\n \t\nb") == "b"
}

test "blank lines at the end don't count" { expect final_text("a\n\nb\n\n \n") == "b" }

test "one paragraph is the final one" { expect final_text(each("a\nb", "\na\nb")) == "a\nb" }

test "a blank text has an empty final paragraph" {
  expect final_text(each("", "\n", " \n\n")) == ""
}
