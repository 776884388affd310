// Compares multipart mails with a model of the rules that look in every part. Each kind of part
// says what it is, so the model parses nothing.
import codec
import smtp
import ./aliases
import ./gather
import ./mailbox
import ./samples { diff, multipart }

table Content | has_patch: Bool | has_message: Bool | text: Str {
  nothing     | false           | false             | ""
  note        | false           | false             | "A note\n"
  signed      | false           | false             | "-- \nAnn\n"
  ruled       | false           | false             | "A title\n----\n ---\n"
  bare_diff   | true            | false             | "diff --git a/f b/f\n--- a/f\n"
  spaced_diff | true            | false             | "\n \t\ndiff --git a/f b/f\n--- a/f\n"
  bare_stat   | true            | false             | "---\n f | 1 +\n\ndiff -u a b\n"
  bare_index  | true            | false             | "Index: f\n---\n"
  with_stat   | true            | true              | "Fix\n\nacked: B\n---"
  with_diff   | true            | true              | "Fix\ndiff --git a/f b/f\n"
  with_file   | true            | true              | "-- \nAnn\n--- a/f\n"
  with_index  | true            | true              | "\nFix\nIndex: f\n"
}

table Kind | counts: Bool | content_type: Str {
  plain    | true         | "text/plain"
  patch    | true         | "text/x-patch; name=a.patch"
  binary   | true         | "application/octet-stream"
  html     | false        | "Text/HTML"
  utf_16   | false        | "text/plain; charset=utf-16"
}

table Encoding     | is_readable: Bool | label: Str {
  plain            | true              | "8bit"
  base64           | true              | "base64"
  quoted_printable | true              | "quoted-printable"
  damaged          | false             | "base64"
  unknown          | false             | "x-odd"
}

fn part(content_type: Str, encoding: Encoding, text: Str) -> Text {
  body = match encoding {
    :plain | :unknown => copy text
    :base64 => codec.base64_wrapped(text, 76, "\n")
    :quoted_printable => smtp.quoted_printable(text).replace("\r\n", "\n").replace("--", "=2D-")
    :damaged => "{codec.base64_wrapped(text, 76, "\n")}\n?"
  }

  "Content-Type: {content_type}\nContent-Transfer-Encoding: {encoding.label}\n\n{body}"
}

// Where the later part lies.
type Layout = second | between | nested | below_nested | beside_first

fn mailbox_of(layout: Layout, first: Str, later: Str) -> Text {
  other = "\nSomething else\n"
  parts: List<Text> = match layout {
    :second => [first, later]
    :between => [first, other, later, other]
    :nested => [first, multipart("b", [later, other])]
    :below_nested => [multipart("b", [first, other]), later]
    :beside_first => [multipart("b", [first, later]), other]
  }

  "From - \n{multipart("a", parts)}\n"
}

fn run(file: Str) -> mailbox.Normalized {
  mailbox.normalize(file, aliases.parse("acked = Acked-by"))
}

fn expect_attached(file: Str) {
  output = run(file)
  expect output.bytes == file.bytes
  expect output.summary.report()
    == "1 message, 0 changed\nSkipped message 1: its patch is an attachment"
}

fn first_part(key: Str, below: Content, encoding: Encoding) -> Text {
  part(
    "text/plain",
    encoding,
    "{key}: A\nOdd: B\n{if below.has_patch { "" } else { "-- \n" }}{below.text}",
  )
}

fn expect_as_modeled(layout: Layout, first: (Content, Encoding), later: Str, counts: Bool) {
  (content, encoding) = first
  sent = mailbox_of(layout, first_part("acked", content, encoding), later)
  if counts and not content.has_patch { return expect_attached(sent) }

  output = run(sent)
  expect output.bytes == mailbox_of(layout, first_part("Acked-by", content, encoding), later).bytes
  expect output.summary.report().starts_with("1 message, 1 changed\n")
}

test "a later part is an attached patch just if it's readable, with a message above its patch" {
  (layout, kind, encoding) = (each(Layout.all), each(Kind.all), each(Encoding.all))
  for content in Content.all {
    counts = kind.counts and encoding.is_readable and content.has_message
    expect_as_modeled(
      layout,
      (:note, :plain),
      part(kind.content_type, encoding, content.text),
      counts,
    )
  }
}

const attachment = "\nFix\n\nacked: B\n---\n"

test "a later part is an attached patch just if the first part has no patch" {
  content = each(Content.all.filter(it => not it.has_message))
  first = (content, each(Encoding.plain, :base64, :quoted_printable))
  expect_as_modeled(each(Layout.all), first, attachment, true)
}

test "the covering note may be of any type, and have CR LF" {
  first = part(each("text/plain", "text/html", "image/png"), :base64, "A note")
  expect_attached(mailbox_of(:second, first, attachment).replace("\n", each("\n", "\r\n")))
}

test "a first part that can't be decoded is still reported as that" {
  first = part("text/plain", each(Encoding.damaged, :unknown), "A note")
  expect run(mailbox_of(:second, first, attachment)).summary.report().ends_with("can't be decoded")
}

test "the patch may be in an attached mail" {
  inner = part("text/plain", each(Encoding.plain, :base64), attachment)
  later = part("message/rfc822", :plain, each(inner, multipart("c", ["\nA note", inner])))
  expect_attached(mailbox_of(:second, "\nA note", later))
}

test "an attached mail's header counts as a message above its bare diff" {
  later = part("message/rfc822", each(Encoding.plain, :base64), "Subject: Fix\n\n{diff}")
  expect_attached(mailbox_of(:second, "\nA note", later))
}

test "an attached patch may be below any number of other parts" {
  expect_attached("From - \n{multipart("a", List.filled(10_001, "\nA note") + [attachment])}")
}

// How a part is attached to a mail. Each attached mail has `field` in its header.
type Wrapper = bare | mail | multipart_mail | base64_mail | mail_in_mail

fn wrapped(wrapper: Wrapper, field: Str, inner: Str) -> Text {
  match wrapper {
    :bare => copy inner
    :mail => part("message/rfc822", :plain, "{field}\n{inner}")
    :multipart_mail => wrapped(:mail, field, multipart("c", ["\nA note", copy inner]))
    :base64_mail => part("message/global", :base64, "{field}\n{inner}")
    :mail_in_mail => wrapped(:base64_mail, field, wrapped(:base64_mail, field, inner))
  }
}

fn is_decodable(kind: Kind, encoding: Encoding) -> Bool {
  kind is not :utf_16 and encoding.is_readable
}

test "a reply has a patch just if a part that can be decoded has a diff's line" {
  set_time_limit(120s)
  (layout, kind, encoding) = (each(Layout.all), each(Kind.all), each(Encoding.all))
  from_bob = "From - \nFrom: bob@x\nSubject: Re: x\n"
  thread = "From - \nMessage-ID: <p>\n\nOdd: A\n---\n\n"
    + "{from_bob}In-Reply-To: <r>\n\nAcked-by: <bob@x>\n\n"
    + "{from_bob}In-Reply-To: <p>\nMessage-ID: <r>\n"
  for wrapper in Wrapper.all {
    for (text, has_patch) in [("Fix\ndiff -u a b", true), ("+++ b\n", true), ("a\n---\n", false)] {
      later = wrapped(wrapper, "Subject: x", part(kind.content_type, encoding, text))
      file = thread + mailbox_of(layout, "\nA note", later).trim_prefix("From - \n")
      report = gather.normalize(file, aliases.parse("acked = Acked-by")).summary.report()
      expect report.ends_with(
        if has_patch and is_decodable(kind, encoding) {
          "Message 2: Acked-by not added: message 3 has a patch of its own"
        } else {
          "Message 2: Acked-by added to message 1"
        }
      )
    }
  }
}

test "a key to drop is reported just if it begins a line in a part that can be decoded" {
  set_time_limit(120s)
  (layout, kind, encoding) = (each(Layout.all), each(Kind.all), each(Encoding.all))
  known = aliases.parse("ref = Id").dropping(["id"])
  others = "Id\n Id: 1\n+Id: 2\nOld-Id: 3\nId 4: x\n"
  for wrapper in Wrapper.all {
    for (text, has_key) in [("{others}---\nREF \t:\nId: 5", true), (copy others, false)] {
      later = wrapped(wrapper, "Id: a field", "Id: 0\n" + part(kind.content_type, encoding, text))
      file = mailbox_of(layout, "\nA note", later).replace("From - \n", "From - \nId: the mail's\n")
      report = mailbox.normalize(file, known).summary.report()
      is_named = has_key and is_decodable(kind, encoding)
      expect report.cut_text("\nMessage ").1 == if is_named { `1 still has "REF"` } else { none }
    }
  }
}
