import extra/mime
import ./samples { as_first_part, decoded_by_mime, flowed_header, in_base64, quoted_header }

fn run(mail: [u8]) -> Normalized { normalize(mail, aliases.parse("acked = Acked-by")) }

fn normalized(mail: Str) -> Text { run(mail).bytes.utf8_lossy() }

fn run_dropping(mail: [u8]) -> Normalized {
  normalize(mail, aliases.parse("acked = Acked-by\nok = Geprüft").dropping(["Id", "Old id", "ok"]))
}

fn without_id(mail: Str) -> Text { run_dropping(mail).bytes.utf8_lossy() }

// ## The header and the text

test "the header is never taken for trailers" {
  expect normalized("acked: A\n\nacked: B\n") == "acked: A\n\nAcked-by: B\n"
  expect normalized("acked: A\r\n\r\nacked: B\r\n") == "acked: A\r\n\r\nAcked-by: B\r\n"
  mail = each("", "acked: A", "acked: A\n", "acked: A\n\n")
  expect normalized(mail) == mail
}

// A mail that has been through one mbox may keep its old separator line, quoted.
test "the header is read below a quoted separator line" {
  mail = ">From ann@example.org Thu Jan  7 09:00:00 2027\n{quoted_header}Odd: it says =\nacked: A\n"
  expect normalized(mail) == mail
}

test "a text with no blank line above it is still normalized" {
  expect normalized("Subject: x\nA fix\n\nacked: A\n") == "Subject: x\nA fix\n\nAcked-by: A\n"
}

test "a commit message may be left blank, or with just its header fields" {
  (above, below) = (each("", "\n", "From: A\n", "From: A\n\n"), each("\n", " \n\n---\n", "\n-- \n"))
  expect without_id("Subject: x\n\n{above}Id: 1\n{below}") == "Subject: x\n\n{above}{below}"
}

// ## What's reported

test "the renamed and the unknown keys are reported" {
  found = run("Subject: x\n\nACKED: A\nOdd: B\n")
  expect found.renames == [Rename { spelling: "ACKED".bytes, canonical_key: "Acked-by" }]
  expect found.unknown == [copy "Odd".bytes]
}

test "a dropped key is reported as that alone, and its canonical form needn't be writable" {
  found = run_dropping("Content-Type: text/plain; charset=us-ascii\n\nOK: A\nId: 1\n")
  expect found.is_changed and found.renames.is_empty() and found.unknown.is_empty()
  expect found.dropped == [copy "OK".bytes, copy "Id".bytes]
}

// ## Changes that would be misread

// A second run would take the Index line for a field too, and then rename a key in the patch.
test "a key isn't renamed if that would make it a header field" {
  header = each("", "Subject: x\n")
  known = aliases.parse("acked by = Acked-by")
  expect normalize("{header}acked by: A\nIndex: f\n+x\n\nacked by: B\n", known) fails :misread
  expect normalize("acked by: A\nIndex: f\n\nacked by: B\n", known) fails :misread
}

test "a key isn't renamed if git am would then take it for the patch's author" {
  expect normalize("Subject: x\n\nauthor: A\n---\n", aliases.parse("author = From")) fails :misread
}

test "a key isn't renamed if that would make its line a boundary" {
  boundary = "=0A=0AAcked-by:"
  header = "Content-Type: multipart/mixed; boundary=\"{boundary}\"\n\n"
  expect run("{header}--{boundary}\n{quoted_header}--=0A=0Aacked:\n--{boundary}--\n") fails :misread
}

test "a trailer isn't dropped if the line below would become a field or a boundary" {
  mail = each(
    "Subject: x\n\nId: 1\nDate: today\n---\n",
    "Subject: x\n\nFrom: A\nId: 1\nSubject: y\n---\n",
    "Subject: x\nOld id: 1\nOdd: A\n",
    "Subject: x\nOld id: 1\n\n---\n",
    as_first_part("-", "{quoted_header}Id: 1=0A---"),
  )

  expect run_dropping(mail) fails :misread_dropping
}

// ## Parts and their types

test "only the first part of a multipart is normalized" {
  expect normalized(as_first_part("a", "\nacked: A")) == as_first_part("a", "\nAcked-by: A")
  expect normalized(as_first_part("a", as_first_part("b", "\nacked: A")))
    == as_first_part("a", as_first_part("b", "\nAcked-by: A"))
}

test "a first part may lose its last line, or all of its text" {
  above = each("", "Fix\n\n", "Odd: A\n")
  header = each("\n", quoted_header)
  expect without_id(as_first_part("a", "{header}{above}Id: 1"))
    == as_first_part("a", header + above)
}

test "a patch's own content type counts as text" {
  header = "Content-Type: text/x-patch\n\n"
  expect normalized("{header}acked: A") == "{header}Acked-by: A"
}

test "a mail with no text that can be read is refused" {
  content_type = each("text/html", "image/png", "multipart/mixed; boundary=a")
  expect run("Content-Type: {content_type}\n\nacked: A\n") fails :no_text
  expect run("Content-Transfer-Encoding: x-odd\n\nacked: A\n") fails :undecodable
}

// ## Encodings

test "a trailer is dropped in the mail's own encoding" {
  (above, below) = (each("", "Fix\n\n", "Acked-by: A\n"), each("", "\n", "---\nId: 2\n"))
  (text, newline) = ("{above}Id: 1\n{below}", each("\n", "\r\n"))
  for header in ["\n", quoted_header, flowed_header] {
    expect without_id((header + text).replace("\n", newline))
      == (header + above + below).replace("\n", newline)
  }

  expect decoded_by_mime(without_id(in_base64(text, 8, newline))) == (above + below).bytes
}

test "base64 is written back with the same width and line endings" {
  (width, newline) = (each(4, 64, 76), each("\n", "\r\n"))
  above = each("Fix\n\n".repeat(30), "Fixé\r\n\r\n".repeat(30))
  expect normalized(in_base64("{above}acked: A\n---\n+x\n", width, newline))
    == in_base64("{above}Acked-by: A\n---\n+x\n", width, newline)
  expect normalized(in_base64("acked: A", 76, newline)) == in_base64("Acked-by: A", 76, newline)
}

test "base64 with nothing to rename is kept as it's written" {
  mail = "Content-Transfer-Encoding: base64\n\nT2\nRkOiBB \nCg==\n"
  expect normalized(mail) == mail
  expect run(mail).unknown == [copy "Odd".bytes]
}

test "damaged base64 is refused" {
  expect run("Content-Transfer-Encoding: base64\n\nacked: A\n") fails :undecodable
}

test "in quoted-printable, only the key's own bytes are replaced" {
  key = each("acked", "=61cke=64", "ac=\nked", "ack= \r\ned=20", "acked=\n")
  (above, below) = ("Caf=c3=A9 a=b =\nlong\n=20\n", "=3A Ren=C3=A9=\ne\n=09more\n---\n+x =3D 1=")
  expect normalized("{quoted_header}{above}{key}{below}") == "{quoted_header}{above}Acked-by{below}"
}

test "a soft line break doesn't begin a line or a paragraph" {
  mail = quoted_header + each("Odd: a value that says =\nacked: A\n", "Some prose=\n\nacked: A\n")
  expect normalized(mail) == mail
}

test "a canonical key outside ASCII is encoded" {
  expect normalize("{quoted_header}ok: A", aliases.parse("ok = Geprüft")).bytes
    == "{quoted_header}Gepr=C3=BCft: A".bytes
}

test "a quoted-printable line isn't made longer than 76 bytes" {
  (value, newline) = ("x".repeat(66), each("\n", "\r\n"))
  header = quoted_header.replace("\n", newline)
  expect normalized("{header}acked: {value}{newline}") == "{header}Acked-by: {value}{newline}"
  expect normalized("{header}acked: {value}x{newline}")
    == "{header}Acked-by={newline}: {value}x{newline}"
}

test "a key in the middle of a quoted-printable line doesn't make it too long" {
  above = "{quoted_header}{"x".repeat(55)}=0A=0A"
  expect normalized("{above}acked: Ann Lee=\n") == "{above}Acked-by=\n: Ann Lee=\n"
}

// The text is decoded by extra/mime here, and not by the code that's being tested.
test "wherever its keys lie, quoted-printable stays within 76 bytes and decodes to the new text" {
  (key, newline) = (each("A", "Acked-by", "Проверено-и-одобрено"), each("\n", "\r\n"))
  known = aliases.parse("ok = {key}")
  for size in 0..=50 {
    above = "x".repeat(size)
    mail = "{quoted_header}{above}=0A=0Aok: A=0Aok:=0Ao=\nk: {"y".repeat(20 + size)}\n"
    output = normalize(mail.replace("\n", newline), known).bytes
    expect output.lines().all(line => line.size <= 76)
    expect mime.parse(output, mime.Limits {}).0.decoded_body_strict()
      == "{above}\n\n{key}: A\n{key}:\n{key}: {"y".repeat(20 + size)}{newline}".bytes
  }
}

test "wherever a dropped trailer lies, quoted-printable stays within 76 bytes" {
  (newline, ending) = (each("\n", "\r\n"), each("=0A", "=0A=\n", "\n"))
  for size in 0..=55 {
    (above, below) = ("x".repeat(size), "y".repeat(55 - size / 2))
    mail =
      "{quoted_header}{above}=0A=0AId: 1{ending} 2=\n=0Aacked: {below}=0AId:=\n 3=0A---=\n{below}"
    output = without_id(mail.replace("---", "Index: ").replace("\n", newline))
    expect output.lines().all(line => line.size <= 76)
    expect decoded_by_mime(output) == "{above}\n\nAcked-by: {below}\nIndex: {below}".bytes
  }
}

// ## Character sets

test "text that isn't UTF-8 is kept" {
  expect run(concat(["\n", [0xe9], "\n\nacked: ", [0xff]])).bytes
    == concat(["\n", [0xe9], "\n\nAcked-by: ", [0xff]])
}

test "a key outside ASCII isn't written in a mail that isn't UTF-8" {
  mail = "Content-Type: text/plain; charset={each("ISO-8859-1", "us-ascii")}\n\nok: A\n"
  expect normalize(mail, aliases.parse("ok = Geprüft")) fails :not_utf8
}

test "a spelling in UTF-8 is recognized whatever character set its mail names" {
  header = "Content-Type: text/plain; charset={each("ISO-8859-1", "us-ascii")}\n\n"
  expect normalize("{header}Geprüft: A\n", aliases.parse("geprüft = Reviewed-by")).bytes
    == "{header}Reviewed-by: A\n".bytes
}

// `unit_size` is how many bytes an ASCII character takes.
table Charset | label: Str       | unit_size: Size | takes_any_key: Bool {
  unnamed     | ""               | 1               | true
  utf_8       | "UTF-8"          | 1               | true
  utf8        | "utf8"           | 1               | true
  ascii       | "us-ascii"       | 1               | false
  latin_1     | "\"iso-8859-1\"" | 1               | false
  cyrillic    | "KOI8-R"         | 1               | false
  japanese    | "iso-2022-jp"    | 1               | false
  utf_16      | "UTF-16LE"       | 2               | false
  utf_32      | "utf-32le"       | 4               | false
}

test "in any character set, a reader sees the canonical key, or else the mail is refused" {
  (charset, key) = (each(Charset.all), each("Acked-by", "Geprüft", "確認"))
  text = "ok: A\n".bytes.flat_map(byte => [byte] + List.filled(charset.unit_size - 1, u8(0)))
  header = "Content-Type: text/plain{if charset is :unnamed { "" } else { "; charset=" }}"
  mail = concat(["{header}{charset.label}\n\n", text])
  output = normalize(mail, aliases.parse("ok = {key}")) catch _ {
    expect charset.unit_size > 1 or not (key.is_ascii() or charset.takes_any_key)
    return
  }

  expect mime.parse(output.bytes, mime.Limits {}).0.text_lossy() == "{key}: A\n"
  expect output.bytes.is_ascii() or charset.takes_any_key
}

// ## Flowed text

test "in flowed text, a line that ends with a space goes on below" {
  mail = "{flowed_header}Fixes: 1234abc (\"net: set \nacked: to true\")\n"
  expect run(mail) fails :wrapped
}

test "flowed text is normalized if it's only wrapped elsewhere" {
  above = "{flowed_header}Some \nprose\n> \n\n"
  expect normalized("{above}acked: A\n") == "{above}Acked-by: A\n"
  expect run("{above}Odd: it \nsays: no\n").unknown == [copy "Odd".bytes]
}

test "flowed text is refused if a wrapped trailer would hide the others" {
  expect run("{flowed_header}Fixes: 1234abc (\"net: set \na flag\")\nacked: A\n") fails :wrapped
}

test "flowed text is refused if its unwrapped lines would lose something else" {
  text = each("Id: 1 \nOdd: A\n", "Odd: A \nId: 1\n", "Id: 1 \n2\n", "Id: 1\n Odd: A\n")
  expect run_dropping(flowed_header + text) fails :wrapped
}

test "flowed text is refused if dropping would leave a second run something to change" {
  expect run_dropping("{flowed_header}acked: A \nB\n\nId: 1\n") fails :wrapped
}

test "a wrapped trailer that's dropped is counted once" {
  expect run_dropping("{flowed_header}Id: 1 \nId: 2\n").dropped == [copy "Id".bytes]
}
