// Compares whole mailboxes with a model of SPEC.md. The model parses nothing, since each kind of
// line says what it is and what it should become.
import codec
import smtp
import ./aliases
import ./mail as one_mail
import ./mailbox
import ./obstacles { Obstacle }
import ./samples { separator }

const alias_file =
  "signed off by = Signed-off-by\nsob = Signed-off-by\nacked = Acked-by\nAcked by me = Ack"

type Role = trailer | continuation | prose | blank

table Line | role: Role    | text: Str             | canonical: Str {
  spaced   | :trailer      | "Signed Off BY: René" | "Signed-off-by: René"
  short    | :trailer      | "sob :acked: a=b"     | "Signed-off-by:acked: a=b"
  long     | :trailer      | "acked by me: A"      | "Ack: A"
  recased  | :trailer      | "ACKED-BY:"           | "Acked-by:"
  normal   | :trailer      | "Acked-by: A"         | "Acked-by: A"
  unknown  | :trailer      | "Not acked: sob"      | "Not acked: sob"
  indented | :continuation | " acked: A"           | " acked: A"
  tabbed   | :continuation | "\tmore"              | "\tmore"
  sentence | :prose        | "acked by Ann"        | "acked by Ann"
  empty    | :blank        | ""                    | ""
  spaces   | :blank        | " \t"                 | " \t"
}

// The keys that --drop names, and the kinds of trailer that have them.
table Dropping | keys: List<Text> | trailers: List<Line> {
  nothing      | []               | []
  alias        | ["ACKED"]        | [:recased, :normal]
  unknown      | ["not ACKED"]    | [:unknown]
  several      | ["signed-off-by", "Ack", "Not", "Not acked"] | [:spaced, :short, :long, :unknown]
}

fn Dropping.aliases(self) -> aliases.Aliases { aliases.parse(alias_file).dropping(@keys) }

table Ending | lines: Str {
  nothing    | ""
  patch      | "---\n\nsob: A\n"
  signature  | "-- \nAnn\n\nsob: A\n"
}

// Whatever comes before the field that names the encoding, it has to be found.
table Header | lines: Str {
  bare       | ""
  folded     | "Subject: a\n b\n"
  stray      | "Subject: a\nb c\n"
  forwarded  | ">From ann Thu Jan  7 09:00:00 2027\n"
  relayed    | "From root\n>From ann\n>>From bob\nSubject: a\n>From cy\n"
}

type Encoding = plain | base64 | quoted_printable
data Mail { header: Header, lines: List<Line>, ending: Ending, encoding: Encoding, has_crlf: Bool }

// Returns where the final paragraph begins, if it's all trailers and continuations.
fn trailers_start(lines: [Line]) -> Int? {
  var end = lines.size
  while end > 0 and lines[end - 1].role == :blank { end -= 1 }
  var start = end
  while start > 0 and lines[start - 1].role != :blank { start -= 1 }

  paragraph = lines[start..end]
  is_trailers = paragraph.first()?.role == :trailer and paragraph.all(line => line.role != :prose)
  if is_trailers { start } else { none }
}

// The final paragraph and the blank lines below it, if it's all trailers and continuations.
fn final_block(lines: [Line]) -> [Line] { lines[(trailers_start(lines) else lines.size)..] }

fn without_dropped(block: [Line], dropping: Dropping) -> List<Line> {
  var left = List<Line>(), goes = false
  for line in block {
    if line.role != :continuation { goes = dropping.trailers.has(line) }
    if not goes { left.push(line) }
  }

  left
}

// Whether the whole final paragraph would go, and the one above has something to rename or drop.
fn is_skipped(lines: [Line], dropping: Dropping) -> Bool {
  start = trailers_start(lines) else return false
  without_dropped(lines[start..], dropping).all(line => line.role == :blank)
    and final_block(lines[..start])
      .any(line => line.canonical != line.text or dropping.trailers.has(line))
}

// How many lines at the top are left alone.
fn untouched_size(lines: [Line], dropping: Dropping) -> Int {
  if is_skipped(lines, dropping) { lines.size } else { trailers_start(lines) else lines.size }
}

fn model(lines: [Line], dropping: Dropping = :nothing) -> List<Str> {
  start = untouched_size(lines, dropping)
  lines[..start].map(line => line.text)
    + without_dropped(lines[start..], dropping).map(line => line.canonical)
}

// In the order that the summary lists them.
const renames: List<(Line, Text)> = [
  (:long, `"acked by me" -> Ack`),
  (:recased, `"ACKED-BY" -> Acked-by`),
  (:spaced, `"Signed Off BY" -> Signed-off-by`),
  (:short, `"sob " -> Signed-off-by`),
]

fn summary_row(count: Int, label: Str) -> Text {
  if count == 0 { "" } else { "\n{count.with_commas().pad_start(7)}  {label}" }
}

fn dropped_rows(dropped: [Line]) -> Text {
  rows =
    Line.all.map(kind => (dropped.count(line => line == kind), "{kind.text.cut(':').0.trim()}"))
  rows.sorted_by(row => (-row.0, row.1[..])).map(row => summary_row(row.0, "\"{row.1}\"")).join("")
}

// The first key to drop that comes out. A patch or a signature has the key of the line `short`.
fn Mail.leftover(self, dropping: Dropping) -> Text? {
  var left = copy @lines[..untouched_size(@lines, dropping)]
  if @ending is not :nothing { left.push(:short) }
  line = try left.first_where(it => dropping.trailers.has(it))
  copy line.text.cut(':').0.trim()
}

fn model_summary(mails: [Mail], dropping: Dropping) -> Text {
  blocks = mails
    .filter(mail => not is_skipped(mail.lines, dropping))
    .map(mail => copy final_block(mail.lines))
  changed = blocks.count(
    block => block.any(line => line.canonical != line.text or dropping.trailers.has(line))
  )
  dropped = blocks.flat_map(block => block.filter(line => dropping.trailers.has(line)))
  lines = blocks.flat_map(block => without_dropped(block, dropping))
  var report = "{mails.size.with_noun("message", "messages")}, {changed.with_commas()} changed"
  if lines.any(line => line.canonical != line.text) { report.add("\nKeys changed:") }
  for (kind, label) in renames {
    report.add(summary_row(lines.count(line => line == kind), label))
  }

  if not dropped.is_empty() { report.add("\nTrailers dropped:{dropped_rows(dropped)}") }
  if lines.has(:unknown) { report.add("\nUnknown spellings:") }
  report.add(summary_row(lines.count(line => line == :unknown), `"Not acked"`))
  for index, mail in mails {
    if is_skipped(mail.lines, dropping) {
      report.add("\nSkipped message {index + 1}: {Obstacle.uncovers.message}")
    }
  }

  for index, mail in mails {
    if mail.leftover(dropping) is some(key) {
      report.add("\nMessage {index + 1} still has \"{key}\"")
    }
  }

  report
}

fn Mail.body(self, lines: [Str]) -> Text { lines.map(line => "{line}\n").join("") + @ending.lines }

fn Mail.entry(self, lines: [Str]) -> Text {
  body = @body(lines)
  (name, encoded) = match @encoding {
    :plain => ("8bit", body)
    // A text that loses all of its lines keeps the ending of its last encoded one.
    :base64 if body.is_empty() and not @lines.is_empty() => ("base64", "\n")
    :base64 => ("base64", codec.base64_wrapped(body, 76, "\n"))
    :quoted_printable => ("quoted-printable", smtp.quoted_printable(body).replace("\r\n", "\n"))
  }

  header = "{@header.lines}Content-Transfer-Encoding: {name}\n"
  entry = "{separator}{header}\n{encoded}\n"
  if @has_crlf { entry.replace("\n", "\r\n") } else { entry }
}

fn Mail.as_sent(self) -> Text { @entry(@lines.map(line => line.text)) }

fn normalized(file: [u8], dropping: Dropping = :nothing) -> List<u8> {
  mailbox.normalize(file, dropping.aliases()).bytes
}

fn expect_as_modeled(mails: [Mail], dropping: Dropping) {
  expected = mails.map(mail => mail.entry(model(mail.lines, dropping))).join("")
  output = mailbox.normalize(mails.map(mail => mail.as_sent()).join(""), dropping.aliases())
  expect output.bytes == expected.bytes
  expect output.summary.report() == model_summary(mails, dropping)
  expect normalized(expected, dropping) == expected.bytes
}

test "a mailbox matches the model, and a second run changes nothing" (mails: List<Mail>) {
  set_time_limit(120s)
  for dropping in Dropping.all { expect_as_modeled(mails, dropping) }
}

test "every message of three lines matches the model" {
  set_time_limit(120s)
  var mails = List<Mail>()
  (ending, encoding, has_crlf) = (each(Ending.all), each(Encoding.all), each(false, true))
  for first in Line.all {
    for second in Line.all {
      for third in Line.all {
        mails.push(Mail {
          header: :bare,
          lines: [first, second, third],
          ending,
          encoding,
          has_crlf,
        })
      }
    }
  }

  expect_as_modeled(mails, each(Dropping.all))
}

// A line is `possible` if a mail program might write it as a separator.
type FromKind = prose | possible | dated

table FromLine | kind: FromKind | text: Str {
  git          | :dated         | "From 1234abc Mon Sep 17 00:00:00 2001"
  zone_last    | :dated         | "From ann Thu Jan  7 09:41:59 2027 +0100"
  dated_prose  | :dated         | "From 12:30:00 2021, it fails"
  gmail        | :possible      | "From 17@xxx Mon Sep 17 00:00:00 +0000 2001"
  thunderbird  | :possible      | "From - "
  bare         | :possible      | "From "
  address      | :possible      | "From ann@example.org"
  dash         | :possible      | "From - to +"
  year_first   | :possible      | "From 3 May 2021 at 12:30:00 UTC, it fails"
  no_seconds   | :possible      | "From ann Thu Jan  7 09:41 2027"
  short_hour   | :possible      | "From ann Thu Jan  7 9:41:59 2027"
  long_hour    | :possible      | "From - 109:41:59 2027"
  short_year   | :possible      | "From - 09:41:59 202"
  long_year    | :possible      | "From - 09:41:59 20270"
  letters      | :possible      | "From - hh:mm:ss yyyy"
  words        | :prose         | "From here on"
  quoted       | :prose         | ">From - here"
}

table LineBelow | is_header: Bool | text: Str {
  field         | true            | "Subject: x"
  tight         | true            | "X-!~:"
  old_separator | true            | ">From ann"
  empty         | false           | ""
  word          | false           | "tokens"
  two_words     | false           | "old tokens: x"
  spaced_colon  | false           | "Subject : x"
  indented      | false           | " Subject: x"
  no_name       | false           | ": x"
  not_ascii     | false           | "Geprüft: x"
  control       | false           | "a\u{7f}: x"
  quoted_twice  | false           | ">>From ann"
  dated         | false           | "at 00:00:00 2001"
}

test "a From line begins a message just if it's dated or has a header below it" {
  (from, newline, has_length) = (each(FromLine.all), each("\n", "\r\n"), each(false, true))
  for below in LineBelow.all {
    splits = from.kind == :dated or (from.kind == :possible and below.is_header)
    (above, rest) = ("sob: A\n\n{from.text}\n{below.text}\n\n", "acked: B\n")
    length = "Content-Length: {(above + rest).replace("\n", newline).size}\n"
    header = "From - \n{if has_length { length } else { "" }}\n"
    is_quoted = from == :quoted or below.text.starts_with(">")
    (body, counts) = if has_length and (splits or is_quoted) {
      (above + rest, "1 message, 0 changed\nSkipped")
    } else if splits {
      ("{above.replace("sob", "Signed-off-by")}Acked-by: B\n", "2 messages, 2 changed")
    } else {
      ("{above}Acked-by: B\n", "1 message, 1 changed")
    }

    sent = (header + above + rest).replace("\n", newline)
    output = mailbox.normalize(sent, aliases.parse(alias_file))
    expect output.bytes == (header + body).replace("\n", newline).bytes
    expect output.summary.report().starts_with(counts)
    expect normalized(output.bytes) == output.bytes
  }
}

// Writes lines as format=flowed does. `wrap` is a line's index, and which of its words to break
// after.
fn flowed(lines: [Str], wrap: (Int, Int), deletes_space: Bool) -> Text {
  var text =
    "Content-Type: text/plain; Format=Flowed{if deletes_space { "; DelSp=Yes" } else { "" }}\n\n"
  for index, line in lines {
    if line.starts_with(" ") { text.add(" ") }
    for position, word in line.split(' ').list() {
      if position > 0 { text.add(" ") }
      if (index, position) == wrap and position > 0 {
        text.add(if deletes_space { " \n" } else { "\n" })
      }

      text.add(word)
    }

    text.add("\n")
  }

  text
}

test "a flowed mail is read as the model says, or else is refused" {
  (dropping, first, deletes_space) = (each(Dropping.all), each(Line.all), each(false, true))
  known = dropping.aliases()
  for second in Line.all {
    lines = [first, second, :recased]
    for wrap in [(0, 0), (0, 1), (0, 2), (1, 1), (1, 2)] {
      sent = flowed(lines.map(line => line.text), wrap, deletes_space)
      is_wrapped = sent != flowed(lines.map(line => line.text), (0, 0), deletes_space)
      output = one_mail.normalize(sent, known) catch _ {
        expect is_wrapped or is_skipped(lines, dropping)
        continue
      }

      // A new key may have fewer words, so the break may be at another one.
      expected = model(lines, dropping)
      expect [0, 1, 2, 3, 4].any(
        position => output.bytes == flowed(expected, (wrap.0, position), deletes_space).bytes
      )
    }
  }
}

table Damage | text: Str {
  newline    | "\n"
  cr         | "\r"
  space      | " "
  colon      | ":"
  equals     | "="
  soft_break | "=\n"
  escape     | "=0A"
  dashes     | "---"
  separator  | "\nFrom 00:00:00 2001\n"
  undated    | "\nFrom - \n"
  length     | "\nContent-Length: 20\n"
  multipart  | "\nContent-Type: multipart/mixed; boundary=-\n"
}

test "a damaged mailbox doesn't crash it, and a second run changes nothing" (
  mail: Mail,
  damage: List<(u16, Damage?, u8)>,
) {
  first_line = "From - \n"
  var rest = mail.as_sent().into_bytes()
  for (position, inserted, byte) in damage {
    at = Int(position) % rest.size
    match inserted {
      some(it) => rest = concat([rest[..at], it.text, rest[at..]])
      none => rest[at] = byte
    }
  }

  for dropping in Dropping.all {
    once = normalized(concat([first_line, rest]), dropping)
    expect normalized(once, dropping) == once
  }
}
