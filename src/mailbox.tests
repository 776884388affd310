import codec
import extra/mbox
import ./entries { MergeError }
import ./samples { alias_file, diff, multipart, patch_mail, separator, with_length }

fn run(file: [u8]) -> Normalized { normalize(file, aliases.parse(alias_file)) }

fn normalized(file: Str) -> Text { run(file).bytes.utf8_lossy() }

fn run_dropping(file: [u8]) -> Normalized {
  normalize(file, aliases.parse(alias_file).dropping(["Id", "Old id"]))
}

const spaced_key = "acked by = Acked-by\nacked by me and by all of the others = Ack"

// ## Where messages begin

// Has all that a careless rewrite would tidy up.
fn untidy_mailbox(key: Str) -> Text {
  "\n\n{separator}Subject: 1\n\nFrom here on\n>From there\n\n{key}: A\n\n\n\n"
    + "From ann@example.org  Thu Jan  7 09:00:00 +0100 2027\r\nSubject: 2\r\n\r\n{key}: B\r\n"
    + "From - \nSubject: 3\n{separator}{separator}Subject: 5\n\n{key}: C"
}

test "separators, quoting, blank lines and line endings are kept" {
  expect normalized(untidy_mailbox("acked")) == untidy_mailbox("Acked-by")
}

test "a mailbox with no mail in it is kept" {
  file = each("", "\n\n", "From ", separator)
  expect normalized(file) == file
}

test "a file that isn't a mailbox is refused" {
  expect run("Subject: x\n\nacked: A\n") fails mbox.FormatError {}
}

fn from_other_programs(acked: Str, tested: Str) -> Text {
  header = "From: Ann <ann@example.org>\nSubject: [PATCH] one\n\nOne.\n\n"
  "From - \n{header}{acked}: B\n\n"
    + "From 1700000000000000000@xxx Mon Sep 17 00:00:00 +0000 2001\n{header}{tested}: C\n\n"
    + "From ann@example.org\n{header}{acked}: B\n\n"
    + "From - \n>From ann@example.org Mon Sep 17 00:00:00 2001\n{header}{tested}: C\n\n"
}

test "Thunderbird's and Gmail's separators begin a message" {
  expect run(from_other_programs("acked", "tested")).bytes
    == from_other_programs("Acked-by", "Tested-by").bytes
}

test "a line of prose that begins with From doesn't split a mail" {
  prose = each(
    "From 3 May 2021 at 12:30 UTC, the server refuses\nold tokens.",
    "From ann@example.org",
    "From - to +",
  )

  above = "tested: on arm only\n\n{prose}\n\n"
  output = run(patch_mail("p1", "{above}acked: B\n"))
  expect output.bytes == patch_mail("p1", "{above}Acked-by: B\n").bytes
  expect output.summary.report().starts_with("1 message, 1 changed\n")
}

test "a line of prose that begins with From may be the final paragraph" {
  file = patch_mail("p1", "Flip the sign.\n\nacked: not yet\n\nFrom - to +\n")
  expect normalized(file) == file
}

test "the next message still begins its line when quoted-printable loses its last one" {
  (above, gap) =
    ("{separator}Content-Transfer-Encoding: quoted-printable\n\nOdd: A=0A", each("", "\n"))
  expect run_dropping("{above}Id: 1\n{gap}{separator}").bytes == "{above}=\n{gap}{separator}".bytes
}

// ## Skipped messages

test "a message that can't be read is copied and reported, and the next is normalized" {
  html = "{separator}Content-Type: text/html\n\nacked: A\n\n"
  file = "{html}{separator}\nacked: B\n"
  expect normalized(file) == "{html}{separator}\nAcked-by: B\n"
  expect run(file).summary.report().ends_with("Skipped message 1: it doesn't begin with plain text")
}

test "a message isn't changed if one of its lines would become a separator" {
  last_line_is_from = codec.base64("acked by: A\n---\n{"x".repeat(38)}")
  in_base64 = "Content-Transfer-Encoding: base64\n\n{last_line_is_from}From "
  sent = each(
    "Content-Transfer-Encoding: quoted-printable\n\nFrom a=0A=0Aacked by:a@b\nOdd: B",
    "Content-Type: multipart/mixed; boundary=\"b:\"\n\n--b:\n{in_base64}\n--b:--",
    "\nFrom - to: B\nacked by: A",
  )

  file = "{separator}{sent}\n"
  output = normalize(file, aliases.parse(spaced_key.replace("Acked-by", "Accepted-by")))
  expect output.bytes == file.bytes
  expect output.summary.report()
    == "1 message, 0 changed\nSkipped message 1: {Obstacle.misread.message}"
}

test "a message is skipped if dropping would leave a second run something to change" {
  file = patch_mail("p1", "Fix\n\n{each("acked: A", "Id: 1")}\n\nId: 2\n")
  output = run_dropping(file)
  expect output.bytes == file.bytes
  expect output.summary.report()
    == "1 message, 0 changed\nSkipped message 1: {Obstacle.uncovers.message}\n"
      + `Message 1 still has "Id"`
}

test "an entry that's skipped has no body to read" {
  known = aliases.parse(alias_file)
  expect read_body(with_length(">From here\n\nacked: A\n"), known) is none
  expect read_body(with_length(">From here\n\nAcked-by: A\n"), known) is not none
}

// ## Attached patches

fn with_attachment(note: Str, fields: Str, attached: Str) -> Text {
  parts = ["Content-Type: text/plain\n\n{note}", "{fields}\n\n{attached}"]
  "{separator}Subject: [PATCH] two\n{multipart("b", parts)}\n"
}

const attached_patch =
  "From: Ann <ann@example.org>\nSubject: two\n\nFix it.\n\nacked: B\n---\n{diff}"

test "a mail whose patch is attached is copied and reported, with none of its keys" {
  in_base64 = "Content-Type: application/octet-stream\nContent-Transfer-Encoding: base64"
  attached = each(
    with_attachment(
      "Patch attached.\n\ntested: on arm only\nOdd: A\n",
      "Content-Type: text/x-patch",
      attached_patch,
    ),
    with_attachment(
      "Patch attached.\n\n-- \nAnn\n",
      in_base64,
      codec.base64_wrapped(separator + attached_patch, 76, "\n"),
    ),
  )

  output = run(patch_mail("p1", "acked: B\n") + attached)
  expect output.bytes == (patch_mail("p1", "Acked-by: B\n") + attached).bytes
  expect output.summary.report()
    == "2 messages, 1 changed\nKeys changed:\n      1  \"acked\" -> Acked-by\n"
      + "Skipped message 2: its patch is an attachment"
}

test "an attached patch's separator line begins a message, unless it's quoted" {
  report =
    run(with_attachment("See\n", "Subject: x", ">" + separator + attached_patch)).summary.report()
  expect report == "1 message, 0 changed\nSkipped message 1: its patch is an attachment"

  file = with_attachment("See\n", "Subject: x", separator + attached_patch)
  expect normalized(file) == file.replace("acked: B", "Acked-by: B")
}

test "a bare diff or HTML in a later part isn't an attached patch" {
  (fields, later) = each(
    ("Content-Type: text/x-patch", "\n{diff}"),
    ("Content-Type: text/html", "<pre>Fine.\n---\n</pre>\n"),
  )

  expect normalized(with_attachment("Fix it.\n\nacked: B\n", fields, later))
    == with_attachment("Fix it.\n\nAcked-by: B\n", fields, later)
}

// ## Content-Length

test "Content-Length is kept as it was, and the summary says when it's out of date" {
  file = with_length("acked: A\n") + with_length("acked-by: B\n") + with_length("Odd: C\n")
  expect normalized(file) == file.replace("acked:", "Acked-by:").replace("acked-by:", "Acked-by:")
  expect run(file).summary.report().ends_with("Content-Length is now out of date in 1 message")
}

test "a Content-Length that no message is cut by is still counted as out of date" {
  field = each("Content-Length : 9", "Content-Length: x", "content-length")
  expect run("{separator}{field}\n\nacked: A\n").summary.report().ends_with("date in 1 message")
}

test "a message that loses a trailer keeps its Content-Length, and counts as changed" {
  file = with_length("Odd: A\nId: 1\n")
  output = run_dropping(file)
  expect output.bytes == file.replace("Id: 1\n", "").bytes
  expect output.summary.report()
    == "1 message, 1 changed\nTrailers dropped:\n      1  \"Id\"\n"
      + "Unknown spellings:\n      1  \"Odd\"\nContent-Length is now out of date in 1 message"
}

test "a message that needs its Content-Length keeps its size" {
  line = each(separator, ">From here\n")
  file = with_length("Fix\n\n{line}\nacked: A\n")
  expect normalized(file) == file
  expect run(file).summary.report()
    == "1 message, 0 changed\nSkipped message 1: {Obstacle.relies_on_length.message}"
  expect normalized(with_length("{line}\nacked-by: A\n")) == with_length("{line}\nAcked-by: A\n")
}

test "a message with a Content-Length keeps its size if its header has a quoted From line" {
  file = with_length("acked: A\n").replace("Content-", ">>From ann\nContent-")
  expect normalized(file) == file
}

test "no trailer is dropped if its mail needs its Content-Length, or a line would split it" {
  (file, obstacle, key) = each(
    (with_length("Fix\n\n{separator}\nId: 1\n"), Obstacle.relies_on_length, "Id"),
    (with_length(">From here\n\nId: 1\n"), Obstacle.relies_on_length, "Id"),
    (patch_mail("p1", "From - to: A\nOld id: 1\nOdd: B\n"), Obstacle.misread_dropping, "Old id"),
  )

  output = run_dropping(file)
  expect output.bytes == file.bytes
  expect output.summary.report()
    == "1 message, 0 changed\nSkipped message 1: {obstacle.message}\nMessage 1 still has \"{key}\""
}

test "Content-Length is honored with CR LF, and with no blank line after the body" {
  (newline, gap) = (each("\n", "\r\n"), each("", "\n"))
  body = "Fix\n\n{separator}\nacked: A\n".replace("\n", newline)
  header = "{separator}Content-Length: {body.size}\n\n".replace("\n", newline)
  file = (header + body + gap.replace("\n", newline)).repeat(2)
  expect normalized(file) == file
  expect run(file).summary.report().starts_with("2 messages, 0 changed\nSkipped message 1")
}

test "Content-Length is honored below a line that isn't a field" {
  (name, body) = (each("Content-Length", "CONTENT-length"), "Fix\n\n{separator}\nacked: A\n")
  file = "{separator}Not a field\n{name}: {body.size}\n\n{body}\n"
  expect normalized(file) == file
  expect run(file).summary.report().starts_with("1 message, 0 changed\nSkipped message 1")
}

test "a Content-Length below a From line that's prose is only text" {
  next = "{separator}\nacked: A\n"
  prose = "{separator}\nFrom - to +\nfor a\nContent-Length: {next.size}\n\n"
  expect run(prose + next).summary.report().starts_with("2 messages, 1 changed\n")
}

// ## Messages that would merge

test "a mailbox is refused if a Content-Length would take in the next message" {
  known = aliases.parse(spaced_key)
  (long_key, next) = ("acked by me and by all of the others", "From - \na: {"x".repeat(20)}\n\n")
  shrinks_by_next = with_length("{long_key}: A\n") + next
  expect normalize(shrinks_by_next, known) fails MergeError { message_number: 1 }

  // Here the message with the wrong length isn't the one that changes.
  wrong_length = "{separator}Content-Length: {"A\n\n{separator}\nAck: B\n".size}\n\nA\n\n"
  expect normalize("{next}{wrong_length}{separator}\n{long_key}: B\n\n", known) fails MergeError {
    message_number: 2,
  }
}

// extra/mime takes these lines for the text, while extra/mbox takes them for the header.
test "a mailbox is refused if a new key would be a Content-Length that takes in the next message" {
  next = "From - \na: b\n\nA\n"
  file = "{separator}Not a field\n \nsize: {next.size}\n\n{next}\n"
  expect normalize(file, aliases.parse("size = Content-Length")) fails MergeError {
    message_number: 1,
  }
}

test "a mailbox is refused if a dropped line would make a Content-Length take in the next message" {
  next = "From - \na: b\n\n"
  file = with_length("Odd: A\nId: {"1".repeat(next.size - 5)}\n") + next
  expect run_dropping(file) fails MergeError { message_number: 1 }
}
