fn normalized(body: Str) -> Text {
  normalize(body, aliases.parse("acked = Acked-by")).bytes.utf8_lossy()
}

test "the commit message ends where the patch begins" {
  start = each("---", "--- \r", "--- a/file", "diff --git a/f b/f", "Index: file")
  patch = "{start}\n\nacked: B\n-- \n2.39.5\n"
  expect normalized("Fix\n\nacked: A\n{patch}") == "Fix\n\nAcked-by: A\n{patch}"
}

test "a line that only resembles the start of a patch is part of the message" {
  line = each("----", "---  two", "---x", "--", " ---", "diff is slow", "Index:x", "-- ")
  expect normalized("acked: A\n{line}\n\nacked: B\n---\n")
    == "acked: A\n{line}\n\nAcked-by: B\n---\n"
}

test "without a patch, the message ends at the signature" {
  signature = each("-- \nAnn\n\nacked: B\n", "-- \r\n2.39.5\r\n", "")
  expect normalized("acked: A\n{signature}") == "Acked-by: A\n{signature}"
}

test "an empty commit message is left alone" {
  body = each("", "---\nacked: A\n")
  expect normalized(body) == body
}

// git format-patch --from and git send-email write these, for a patch by someone else.
test "the header fields that begin a text aren't trailers" {
  body = "From: Ann <ann@example.org>\n\n---\n"
  expect normalize(body, aliases.parse("from = Original-author")).bytes == body.bytes
  expect normalize(body, aliases.parse("")).scan.unknown.is_empty()
}

test "trailers may begin right below a text's header fields, or have their names further down" {
  known = aliases.parse("acked = Acked-by\ndate = Day")
  above = each("\n \nDATE: x\n more\nsubject:y\n", "From: A\r\n\r\n", "Fix\n\n", "Acked-by: B\n")
  expect normalize("{above}acked: A\ndate: x\n", known).bytes
    == "{above}Acked-by: A\nDay: x\n".bytes
}

fn with_two_lines(body: Str) -> Text {
  place_lines(body, ["a: 1".bytes, "b: 2".bytes], "\r\n").apply(body).utf8_lossy()
}

test "new lines go just below the final paragraph, and end as its last line does" {
  (newline, below) = (each("\n", "\r\n"), each("", " \n\n", "---\nx: y\n", "\n-- \nAnn\n"))
  above = "Fix\n\nacked: A\r\n more \t{newline}"
  expect with_two_lines(above + below) == "{above}a: 1{newline}b: 2{newline}{below}"
}

test "a text that has no last line ending is left without one" {
  expect with_two_lines("acked: A ") == "acked: A \r\na: 1\r\nb: 2"
}

fn without_id(body: Str) -> Text {
  normalize(body, aliases.parse("acked = Acked-by").dropping(["Id"])).bytes.utf8_lossy()
}

test "a whole paragraph may go, unless a second run would change the one above it" {
  below = each("", "---\nId: 3\n", "\n-- \nAnn\n")
  above = each("Fix\n\n", "Acked-by: A\nOdd: B\n\n", "acked: A\nId: 1\nOr so\n\n", "From: A\n\n")
  expect without_id("{above}Id: 2\n{below}") == above + below
  expect without_id(
    "Fix\n\n{each("acked: A", "Odd: A\nID: 1")}\n\nId: 2\n{below}"
  ) fails Uncovers {}
}

test "a trailer that stays keeps the paragraph above from becoming final" {
  expect without_id("acked: A\nId: 1\n\nId: 2\nOdd: B\n") == "acked: A\nId: 1\n\nOdd: B\n"
}
