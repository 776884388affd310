// Puts the lines that mail is parsed by in every order, and checks what has to hold of any mailbox.
import ./aliases { Aliases }
import ./entries { MergeError, split }
import ./gather
import ./leftovers
import ./mailbox { Normalized, normalize, read_body }
import ./samples { separator }
import ./summary { leftovers_in }

// Lines that a mailbox or a mail is parsed by, and keys that could become such lines.
table Piece  | text: Str {
  separator  | "From 00:00:00 2001\n"
  undated    | "From - \n"
  from_key   | "From - to: A\n"
  blank      | "\n"
  blank_crlf | "\r\n"
  field      | "Subject: x\n"
  length     | "Content-Length: 32\n"
  multipart  | "Content-Type: multipart/mixed; boundary=b\n"
  boundary   | "--b\n"
  quoted     | "Content-Transfer-Encoding: quoted-printable\n"
  base64     | "Content-Transfer-Encoding: base64\n"
  encoded    | "YWNrZWQgYnk6IEEK\n"
  growing    | "acked by:a@b\n"
  shrinking  | "acked by           : A\n"
  to_words   | "seen: A\n"
  to_field   | "encoded as: base64\n"
  indented   | " more\n"
  from       | "From a=0A=0A"
  soft_break | "=\n"
  dashes     | "---\n"
  index      | "Index: f\n"
  signature  | "-- \n"
}

const piece_keys = "acked by = Acked-by\nseen = Seen by\nencoded as = Content-Transfer-Encoding"

fn expect_stable(pieces: [Piece], known: Aliases) {
  file = separator + pieces.map(piece => piece.text).join("")
  once = normalize(file, known) catch MergeError(_) {
    expect pieces.has(:length)
    return
  }

  expect normalize(once.bytes, known).bytes == once.bytes
  expect split(once.bytes).size == split(file).size
}

const dropped_keys: List<Text> = ["seen", "From - to", "Subject", "Content-Transfer-Encoding"]

// The table of `piece_keys`, with nothing to drop and with some keys to drop.
fn piece_tables() -> List<Aliases> {
  [
    aliases.parse(piece_keys),
    aliases.parse(piece_keys).dropping(dropped_keys),
    aliases.parse(piece_keys).dropping(["acked by"]),
  ]
}

test "no message is split or merged, and a second run changes nothing" (pieces: List<Piece>) {
  for known in piece_tables() { expect_stable(pieces, known) }
}

test "no three lines above a trailer get a message split, merged or changed twice" {
  set_time_limit(120s)
  (known, first) = (piece_tables()[each(0..3)], each(Piece.all))
  for second in Piece.all {
    for third in Piece.all {
      expect_stable([first, second, third, :blank, :growing], known)
    }
  }
}

test "a Content-Length below a boundary gets no message split, merged or changed twice" {
  first: List<Piece> = [:to_words, :multipart, :growing, :to_words, :boundary, :length, :blank]
  expect_stable(first + [:separator, :blank, :shrinking], aliases.parse(piece_keys))
}

fn decoded_texts(file: [u8], known: Aliases) -> List<List<u8>?> {
  split(file).map(entry => read_body(entry, known)?.text)
}

fn expect_gathering_is_safe(pieces: [Piece], known: Aliases) {
  line = "Acked-by: <bob@x>"
  answer = "{separator}From: bob@x\nSubject: Re:\nIn-Reply-To: <p>\n\n{line}\n"
  file = "{answer}{separator}Message-ID: <p>\n" + pieces.map(piece => piece.text).join("")
  Normalized { bytes: once, summary } = gather.normalize(file, known) catch MergeError(_) {
    expect pieces.has(:length)
    return
  }

  expect leftovers_in(summary) == leftovers.find(split(once), known)
  expect gather.normalize(once, known).bytes == once
  without_line = decoded_texts(once[answer.size..], known).map(text => {
    text.map(it => it.replace("\r\n{line}", "").replace("\n{line}", ""))
  })

  expect without_line == decoded_texts(normalize(file, known).bytes[answer.size..], known)
}

test "gathering only adds its line, and a second run changes nothing" (pieces: List<Piece>) {
  for known in piece_tables()[..2] { expect_gathering_is_safe(pieces, known) }
}

test "with any three lines above a patch, gathering only adds its line, and only once" {
  set_time_limit(120s)
  (known, first) = (piece_tables()[each(0..2)], each(Piece.all))
  for second in Piece.all {
    for third in Piece.all {
      expect_gathering_is_safe([first, second, third, :index, :blank, :dashes], known)
    }
  }
}
