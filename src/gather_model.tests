// Compares gathered mailboxes with a model of the rules in NOTES.md. The model parses nothing,
// since each kind of message and line says what it is.
import codec
import smtp
import ./aliases
import ./gather

const alias_file = "sob = Signed-off-by\nacked = Acked-by\ntested = Tested-by"

type Role = reply | cover_letter | patch | other

// `paragraph` is the final one of a message that isn't a reply, and `takes` is whether it can gain
// a line. One that `has_ack` has Bob's.
table Shape | role: Role    | subject: Str    | paragraph: Str               | takes: Bool | has_ack: Bool {
  reply     | :reply        | "Re: [PATCH] x" | ""                           | false       | false
  tagged    | :reply        | "[0/2] RE: x"   | ""                           | false       | false
  cover     | :cover_letter | "[PATCH 0/2] x" | "Signed-off-by: A\n"         | false       | false
  signed    | :patch        | "[PATCH 1/2] x" | "Signed-off-by: A\n"         | true        | false
  acked     | :patch        | "x"             | "Acked-by: <BOB@x>\n"        | true        | true
  prose     | :patch        | "[PATCH] x"     | "Acked-by: <bob@x>\nOr so\n" | false       | false
  empty     | :patch        | "[PATCH] x"     | ""                           | false       | false
  note      | :other        | "[PATCH] x"     | "Signed-off-by: A\n"         | false       | false
}

type Person = bob | cy

// A line is an offer if it has a `key`.
table Line | text: Str                | key: Str    | value: Str       | person: Person? {
  ack      | "acked: Bob <bob@x>"     | "Acked-by"  | "Bob <bob@x>"    | :bob
  again    | "ACKED-BY:<Bob@x> a=b\t" | "Acked-by"  | "<Bob@x> a=b"    | :bob
  accented | "acked: Böb <bob@x>"     | "Acked-by"  | "Böb <bob@x>"    | :bob
  tested   | "tested: <bob@x> <cy@x>" | "Tested-by" | "<bob@x> <cy@x>" | :bob
  by_cy    | "acked: Cy <cy@x>"       | "Acked-by"  | "Cy <cy@x>"      | :cy
  nobody   | "tested: on arm"         | "Tested-by" | "on arm"         | none
  unknown  | "Seen by: <bob@x>"       | ""          | ""               | :bob
  signed   | "sob: <bob@x>"           | ""          | ""               | none
  quoted   | "> acked: <bob@x>"       | ""          | ""               | none
  indented | "  acked: <bob@x>"       | ""          | ""               | none
  tabbed   | "\tx86 only"             | ""          | ""               | none
  blank    | " \t"                    | ""          | ""               | none
}

// A mail in HTML is skipped.
table Form         | fields: Str {
  plain            | ""
  base64           | "Content-Transfer-Encoding: base64\n"
  quoted_printable | "Content-Transfer-Encoding: quoted-printable\n"
  ascii            | "Content-Type: text/plain; charset=us-ascii\n"
  flowed           | "Content-Type: text/plain; format=flowed\n"
  html             | "Content-Type: text/html\n"
}

// What a reply has below its lines.
table Ending | has_patch: Bool | text: Str {
  nothing    | false           | ""
  not_a_diff | false           | "> diff -u a b\n\t+++ b\n+++\n---\n--- a\nIndex: f\n"
  diff       | true            | "diff -u a b\n"
  postscript | true            | "-- \nBob\n\n+++ b\n"
}

// `tags` go before a subject's own.
table Version | number: Int | tags: Str {
  unnumbered  | 1           | ""
  no_number   | 1           | "[dev 2 v] "
  first       | 1           | "[v2] [V01] "
  second      | 2           | "[RFCv2] "
  twelfth     | 12          | "[v2 v12.1] "
}

type Id = a | b | c

data Mail {
  shape: Shape,
  version: Version,
  id: Id,
  parent: Id?,
  sender: Person,
  lines: List<Line>,
  ending: Ending,
  form: Form,
  has_crlf: Bool,
}

fn Mail.entry(self, added: Str) -> Text {
  text = if @shape.role is :reply {
    @lines.map(line => "{line.text}\n").join("") + "Thanks\n{@ending.text}"
  } else {
    "{@shape.paragraph}{added}\n{if @shape.role is :other { "" } else { "---\n" }}"
  }

  body = match @form {
    :base64 => codec.base64_wrapped(text, 76, "\n")
    :quoted_printable => smtp.quoted_printable(text).replace("\r\n", "\n")
    else => text
  }

  in_reply_to = if @parent is some(id) { "In-Reply-To: <{id.name}>\n" } else { "" }
  entry = "From - \nFrom: {@sender.name}@x\nSubject: {@version.tags}{@shape.subject}\n"
    + "Message-ID: <{@id.name}>\n{in_reply_to}{@form.fields}\n{body}\n"
  if @has_crlf { entry.replace("\n", "\r\n") } else { entry }
}

fn Mail.is_patch(self) -> Bool {
  @shape.role is :patch or (@shape.role is :other and @form is :html)
}

fn parent_of(mails: [Mail], index: Int) -> Int? {
  id = try mails[index].parent
  mails.find_where(mail => mail.id == id)
}

fn answers(mails: [Mail], reply: Int, patch: Int) -> Bool {
  var at = reply
  for _ in 0..mails.size {
    if mails[at].shape.role is :reply { at = parent_of(mails, at) else return false }
  }

  is_covered = mails[at].shape.role is :cover_letter
    and parent_of(mails, patch) == at
    and mails[patch].version.number == mails[at].version.number
  mails[patch].is_patch() and (at == patch or is_covered)
}

// This is for a reply that answers a patch, so its thread has a top.
fn nearest_own_patch(mails: [Mail], at: Int) -> Int? {
  if mails[at].shape.role is not :reply { return none }
  if mails[at].ending.has_patch { at } else { nearest_own_patch(mails, try parent_of(mails, at)) }
}

// Returns the lines that each mail gains, and the end of the summary.
fn model(mails: [Mail]) -> (List<List<Line>>, List<Text>) {
  var gained = List.filled(mails.size, List<Line>()), report = List<Text>()
  for index, reply in mails {
    if reply.shape.role is not :reply or reply.form is :html { continue }
    patches = List.filled_by(mails.size, at => at).filter(at => answers(mails, index, at))
    for position, line in reply.lines {
      (start, is_own) = ("Message {index + 1}:", line.person == reply.sender)
      if line is :unknown and is_own {
        report.push("{start} \"Seen by\" not added: its key is unknown")
      }

      if line.key.is_empty() { continue }
      if not is_own {
        report.push("{start} {line.key} not added: it isn't the sender's own")
        continue
      }

      if patches.is_empty() {
        report.push("{start} {line.key} not added: it answers no patch")
        continue
      }

      if nearest_own_patch(mails, index) is some(at) {
        report.push("{start} {line.key} not added: message {at + 1} has a patch of its own")
        continue
      }

      if reply.lines.get(position + 1) is some(:indented | :tabbed) {
        report.push("{start} {line.key} not added: it goes on to another line")
        continue
      }

      for at in patches {
        patch = mails[at]
        takes = patch.shape.takes and patch.form is not :html
        had_it = takes and patch.shape.has_ack and line.key == "Acked-by" and line.person == :bob
        if had_it or gained[at].any(it => it.key == line.key and it.person == line.person) {
          continue
        }

        if takes and (line.value.is_ascii() or (patch.form != :ascii and reply.form != :ascii)) {
          gained[at].push(line)
          report.push("{start} {line.key} added to message {at + 1}")
        } else {
          report.push("{start} {line.key} not added: message {at + 1} can't take it")
        }
      }
    }
  }

  (gained, report)
}

fn expect_as_modeled(mails: [Mail], known: aliases.Aliases) {
  (gained, report) = model(mails)
  expected = List
    .filled_by(mails.size, at => {
      mails[at].entry(gained[at].map(line => "{line.key}: {line.value}\n").join(""))
    })
    .join("")

  output = gather.normalize(mails.map(mail => mail.entry("")).join(""), known)
  summary = output.summary.report()
  expect output.bytes == expected.bytes
  expect summary.lines()[0].ends_with(", {gained.count(lines => not lines.is_empty())} changed")
  expect summary.lines().filter(line => line.starts_with("Message ")).join("\n")
    == report.join("\n")
  expect gather.normalize(expected, known).bytes == expected.bytes
}

type Mails = List<Mail> where it.size <= 12

test "a gathered mailbox matches the model, and a second run changes nothing" (mails: Mails) {
  set_time_limit(120s)
  expect_as_modeled(mails, aliases.parse(alias_file))
}

fn plain(shape: Shape, id: Id, parent: Id?, lines: [Line] = []) -> Mail {
  Mail {
    shape,
    version: :unnumbered,
    id,
    parent,
    sender: :bob,
    lines: copy lines,
    ending: :nothing,
    form: :plain,
    has_crlf: false,
  }
}

test "every kind of patch, below every kind of reply, matches the model" {
  set_time_limit(120s)
  (known, shape, has_crlf) = (aliases.parse(alias_file), each(Shape.all), each(false, true))
  for patch_form in Form.all {
    for form in Form.all {
      patch = Mail { ..plain(shape, :b, :a), form: patch_form, has_crlf }
      to_patch = Mail { ..plain(:reply, :c, :b, [:accented, :tested]), form }
      to_letter = Mail { ..plain(:tagged, :c, :a, Line.all), form }
      expect_as_modeled(
        [to_patch, plain(:cover, :a, none), patch, plain(:signed, :c, :a), to_letter],
        known,
      )
    }
  }
}

test "an offer above every two kinds of line matches the model" {
  (known, form, has_crlf) = (aliases.parse(alias_file), each(Form.all), each(false, true))
  patches = [plain(:cover, :a, none), plain(:signed, :b, :a), plain(:acked, :c, :a)]
  for second in Line.all {
    for third in Line.all {
      answer = Mail { ..plain(:reply, :c, :a, [:ack, second, third]), form, has_crlf }
      expect_as_modeled(patches + [answer], known)
    }
  }
}

test "every version of a letter, its patch and their replies matches the model" {
  mails = [
    Mail { ..plain(:cover, :a, none), version: each(Version.all) },
    Mail { ..plain(:signed, :b, :a), version: each(Version.all) },
    Mail { ..plain(:reply, :c, :a, [:ack]), version: each(Version.all) },
    plain(:reply, :c, :b, [:tested]),
  ]

  expect_as_modeled(mails, aliases.parse(alias_file))
}

test "a patch in any of a chain of three replies matches the model" {
  set_time_limit(120s)
  (known, top, form) =
    (aliases.parse(alias_file), each(Shape.signed, :acked, :note), each(Form.all))
  for first in Ending.all {
    for second in Ending.all {
      for third in Ending.all {
        mails = [
          plain(top, :a, none),
          Mail { ..plain(:reply, :c, :b, [:tested, :by_cy]), ending: second },
          Mail { ..plain(:reply, :b, :a, [:ack]), ending: first, form },
          Mail { ..plain(:reply, :c, :c, [:again, :tabbed, :ack]), ending: third },
        ]

        expect_as_modeled(mails, known)
      }
    }
  }
}

test "every thread of three messages matches the model" {
  set_time_limit(120s)
  shapes = [Shape.reply, :cover, :signed, :note]
  (known, first, second) = (aliases.parse(alias_file), each(shapes), each(shapes))
  for third in shapes {
    for links in 0..64 {
      parents = [links % 4, links / 4 % 4, links / 16].map(index => Id.all.get(index))
      expect_as_modeled(
        [
          plain(first, :a, parents[0], [:ack]),
          plain(second, :b, parents[1], [:tested]),
          plain(third, :c, parents[2], [:again]),
        ],
        known,
      )
    }
  }
}
