const alias_file = """
  signed off by = Signed-off-by
  acked = Acked-by
  cc (for the stable trees only) = Cc
  """

fn scanned(message: [u8]) -> Scan { scan(message, aliases.parse(alias_file)) }

fn normalized(message: Str) -> Text { edits.apply(message, scanned(message).changes).utf8_lossy() }

test "known keys are renamed, whatever their case" {
  expect normalized("Fix\n\nSIGNED OFF BY: A\nacked: B\nAcked-By: C\n")
    == "Fix\n\nSigned-off-by: A\nAcked-by: B\nAcked-by: C\n"
}

test "a canonical key isn't renamed" { expect scanned("Acked-by: A\n") == Scan {} }

test "only the final paragraph is touched" {
  expect normalized("acked: A\n\nacked: B\n\n\n") == "acked: A\n\nAcked-by: B\n\n\n"
}

test "values, continuations and line endings are kept" {
  value = each("", "A", "  acked: A \t", " A\n acked: B\n\tacked: C", " A\r\n b\r")
  expect normalized("acked:{value}\nacked:{value}") == "Acked-by:{value}\nAcked-by:{value}"
}

test "blanks before the colon go with the key" {
  expect normalized(each("acked \t: A", "Acked-by : A")) == "Acked-by: A"
}

test "a listed spelling needn't look like a key" {
  expect normalized("Cc (for the stable trees only): A") == "Cc: A"
}

test "an unknown key is kept and reported, and the others are still renamed" {
  message = "Looked At By : A\nacked: B\nnacked:\n"
  expect normalized(message) == "Looked At By : A\nAcked-by: B\nnacked:\n"
  expect scanned(message).unknown.map(key => key.utf8_lossy()) == ["Looked At By", "nacked"]
}

test "one line that isn't a trailer leaves the whole paragraph alone" {
  line = each(
    "Thanks",
    "acked",
    ": A",
    "https://example.org/1",
    "See https://example.org/1",
    "std::sort is slow",
    "This fixes the following: a crash",
    "[akpm: tidied]",
    "(cherry picked from commit 1234abc)",
  )
  expect scanned(each("{line}\nacked: A\nOdd: B\n", "acked: A\nOdd: B\n{line}\n")) == Scan {}
}

test "prose whose punctuation isn't ASCII leaves its paragraph alone" {
  expect scanned("{each("Here’s the catch: it leaks", "• Fix: x")}\nacked: on arm only\n")
    == Scan {}
}

test "an unknown key may be in any script" {
  above = "Geprüft: Cy\nसमीक्षक: Cy\n"
  expect normalized("{above}acked: B\n") == "{above}Acked-by: B\n"
}

test "a paragraph can't begin with a continuation" {
  expect scanned(each("acked: A\n\n more\nacked: B\n", " acked: A\n")) == Scan {}
}

test "a blank message has no trailers" { expect scanned(each("", "\n \n")) == Scan {} }

test "the final paragraph's lines are only given if they're all trailers" {
  known = aliases.parse("acked = Acked-by")
  expect final_lines("From: A\nacked:B\r\n more\nOdd: \n \n", known)?.join("|")
    == some(copy "acked:B\r| more|Odd: ".bytes)
  message = each("", " \n", "From: A\n", " more\nacked: B\n", "acked: B\n(why)\n", "a: B\n\nFix\n")
  expect final_lines(message, known) is none
}

fn scanned_dropping(message: [u8], key: Text) -> Scan {
  scan(message, aliases.parse(alias_file).dropping([key]))
}

fn without(message: Str, key: Text) -> Text {
  edits.apply(message, scanned_dropping(message, key).changes).utf8_lossy()
}

test "a dropped trailer goes with its continuations and their line endings" {
  trailer = each("Id: 1\n", "ID :\r\n", "id: 1\n acked: B\r\n\tmore\n", "Id: 1\nId: 2\n 3\n")
  (above, below) = (each("", "Fix\n\n", "Odd: A\n Id: 0\n"), each("", "\n \n", "Old-Id: B\n C"))
  expect without(above + trailer + below, "Id") == above + below
}

test "the last line may have no ending, and the other keys are still renamed" {
  expect without("acked: A\nId: 1{each("", "\n 2")}", "Id") == "Acked-by: A\n"
}

test "nothing is dropped outside a final paragraph that's all trailers" {
  message = each("Id: 1\n\nFix\n", "Id: 1\n[ann: tidied]\n", "Id:1\nacked: A\n", " x\nId: 1\n")
  expect scanned_dropping(message, "Id") == Scan {}
}

test "a header field that begins the text isn't dropped" {
  expect without("Date: x\nOdd: A\ndate: y\n", "Date") == "Date: x\nOdd: A\n"
}

test "a dropped key is listed as it was spelled, and isn't renamed or unknown" {
  found = scanned_dropping("ACKED : A\nOdd: B\nAcked-by:C\n", "acked")
  expect found.dropped == [copy "ACKED".bytes, copy "Acked-by".bytes]
  expect found.changes.all(change => change.is_removal())
  expect scanned_dropping("Id: 1\nOdd: B\n", "id").unknown == [copy "Odd".bytes]
}
