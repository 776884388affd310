// Removes each decoded line that begins with x.
fn without_x(encoded: Str, newline: Str) -> Text {
  sent = decode(encoded.replace("\n", newline))
  var removals = List<Edit>(), start = 0
  while start < sent.text.size {
    end = min(start + line_at(sent.text, start).size + 1, sent.text.size)
    if sent.text[start] == 'x' { removals.push(Edit.removal(start, end)) }
    start = end
  }

  sent.apply_edits(removals, newline).utf8_lossy().replace(newline, "\n")
}

test "a line is removed with its own soft breaks, and the rest keeps its encoding" {
  (line, newline) = (each("x\n", "=78=\ny= \n\n", "x=0A=\n", "x\nx=0D=0A"), each("\n", "\r\n"))
  (above, below) = (each("", "=c3=A9=\n\n", "a=0A=\n"), each("", "\n", "=41=\nb\n"))
  expect without_x(above + line + below, newline) == above + below
}

test "the last line needn't have an ending" {
  expect without_x("a\n{each("x", "x=", "x=\n")}", "\n") == "a\n"
}

test "a soft break is left if the encoded line would be longer than 76 bytes" {
  (above, newline) = ("{"a".repeat(67)}=0A", each("\n", "\r\n"))
  expect without_x("{above}x\n123456\n", newline) == "{above}123456\n"
  expect without_x("{above}x\n1234567\n", newline) == "{above}=\n1234567\n"
}

test "a soft break is left if the text would lose its last line ending" {
  (line, below, newline) = (each("x\n", "x=0A=\n", "x=0Ax\n"), each("", "\n"), each("\n", "\r\n"))
  expect without_x("a=0A{line}{below}", newline) == "a=0A=\n{below}"
}

test "after a soft break, an F, a > or a - is escaped in an added line, but not in a key" {
  (char, escape) = each(("F", "=46"), (">", "=3E"), ("-", "=2D"))
  (above, sent) = ("a".repeat(75), decode("k"))
  expect sent.insert(0, "{above}{char}", "\n") == "{above}=\n{escape}k".bytes
  expect sent.apply_edits([Edit { start: 0, end: 1, replacement: "{above}{char}" }], "\n")
    == "{above}=\n{char}".bytes
}
