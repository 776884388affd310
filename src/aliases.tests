import unicode

fn complaint(file: [u8]) -> Text {
  _ = parse(file) catch e { return "{e.line_number}: {e.problem.message()}" }
  "accepted"
}

test "a spelling is found in any case, and so is its canonical key" {
  aliases = parse("acked = Acked-by\nacked by = Acked-by\n")
  expect aliases.canonical_key(each("acked", "ACKED", "Acked By", "acked-BY")) == "Acked-by"
}

test "case is ignored outside ASCII too" {
  expect parse("geprüft = Reviewed-by").canonical_key("GEPRÜFT") == "Reviewed-by"
}

test "a spelling is found with either case of any letter" {
  set_time_limit(120s)
  for code in 0x41..0x1f000 {
    letter = Char.of(u32(code)) else continue
    (lower, upper) = (unicode.lower("x{letter}"), unicode.upper("x{letter}"))

    // Only Turkish pairs the dotless ı with I, and Unicode's own folding doesn't.
    if lower == upper.lower_ascii() or letter == 'ı' { continue }
    expect parse("x{letter} = Key").canonical_key(upper) == "Key"
    expect parse("x{letter} = Key").canonical_key(lower) == "Key"
  }
}

test "only a whole key matches" {
  aliases = parse("acked = Acked-by\n")
  expect aliases.canonical_key(each("", "ack", "nacked", "acked-b", "acked-by-x")) is none
}

test "comments, blank lines, repeats, CR LF and a byte order mark are allowed" {
  aliases = parse("\u{feff}# Ours\r\n\r\n  sob=Signed-off-by \r\nSOB = Signed-off-by")
  expect aliases.canonical_key("sob") == "Signed-off-by"
}

test "an empty table knows nothing" { expect parse("").canonical_key("Acked-by") is none }

test "each of hundreds of spellings has its own key" {
  aliases = parse(List.filled_by(900, n => "alias {n} = Key-{n % 50}\n").join(""))
  for n in 0..900 { expect aliases.canonical_key("ALIAS {n}") == "Key-{n % 50}" }
}

test "a malformed line is refused" {
  expect complaint(each("a", "a =", "= b", "a = b = c")) == "1: expected SPELLING = CANONICAL-KEY"
  expect complaint(['\n', 0xff]) == "2: the line isn't UTF-8"
  expect complaint(each("a: = b", "b = a:"))
    == "1: \"a:\" has to begin with a letter or a digit, and have no colon or control character"
}

test "a canonical key can't be one that would cut the commit message short" {
  key = each("Index", "diff -u", "From - here")
  expect complaint("a = {key}")
    == "1: \"{key}\" can't be a canonical key, since it would begin a patch or another message"
}

test "a key is refused for a comment just if it has a space, a # and anything more" {
  key = "K" + List.filled_by(4, _ => each("", " ", "#", "é")).join("")
  written = key.trim()
  if written.cut_text(" #").1 is some(more) and not more.is_empty() {
    expect complaint("\na = {key}\r\n") == "2: a comment needs a line of its own"
  } else {
    expect parse("\na = {key}\r\n").canonical_key("a") == written
  }

  expect parse("{key} = B").canonical_key(written) == "B"
}

test "outside ASCII, a key is refused just for a control character, or as canonical for a space" {
  set_time_limit(120s)
  key_with = each(("", "K"), ("K", "K"), ("K", ""))
  for code in 0x80..0x3100 {
    char = Char.of(u32(code)) else panic("surrogates come later")
    (key, category) = ("{key_with.0}{char}{key_with.1}", unicode.category(char).label)
    expect complaint("\n{key} = B").starts_with("2: ") == (category == "Cc")
    expect complaint("\na = {key}").starts_with("2: ") == (category == "Cc" or category[0] == 'Z')
  }
}

test "an odd space is named by its number, since it can't be seen" {
  expect complaint("a = B\u{a0}") == "1: the canonical key has U+00A0, which isn't a plain space"
}

test "a comment is named as such, whatever it says" {
  expect complaint("a = B # {each("see: c", "c = d", "\tc")}")
    == "1: a comment needs a line of its own"
}

test "a spelling can't have two meanings" {
  expect complaint("a = X\nA = Y") == "2: \"A\" already means \"X\", from line 1"
}

test "a canonical key can't be an alias of another, even in a different case" {
  expect complaint("a = B\nb = C") == "2: \"b\" already means \"B\", from line 1"
  expect complaint("b = C\na = B") == "2: \"B\" already means \"C\", from line 1"
  expect complaint("a = Key\nb = KEY") == "2: \"KEY\" already means \"Key\", from line 1"
}

const two_spellings = "tested = Tested-by\ntested by = Tested-by\nacked = Acked-by"

test "dropping a key that the table knows drops every spelling of its canonical key" {
  aliases = parse(two_spellings).dropping([each("TESTED", "tested by", "Tested-by")])
  expect aliases.is_dropped(each("tested", "Tested By", "TESTED-BY"))
  expect not aliases.is_dropped(each("acked", "Acked-by", "test", "tested-by-x", ""))
}

test "a key that the table doesn't know is dropped in any case, and stays unknown" {
  aliases = parse(two_spellings).dropping(["Change-Id", "Größe"])
  key = each("Change-Id", "CHANGE-ID", "GRÖSSE")
  expect aliases.is_dropped(key) and aliases.canonical_key(key) is none
  expect not aliases.is_dropped(each("Change Id", "Old-Change-Id", "Change", "tested"))
}

test "a table drops nothing by itself" {
  expect not parse(two_spellings).is_dropped(each("tested", "Change-Id", ""))
}
