// The mail that tests in several files are made from.
import codec
import extra/mime

pub const alias_file = """
  signed off by = Signed-off-by
  reviewed by = Reviewed-by
  reviewed = Reviewed-by
  acked = Acked-by
  tested by = Tested-by
  tested = Tested-by
  Cc = Cc
  """

pub const ann = "Ann <ann@e.org>"
pub const bob = "Bob <bob@e.org>"
pub const cy = "Cy <cy@e.org>"
pub const signed = "Signed-off-by: {ann}\n"

pub const separator = "From 1234 Mon Sep 17 00:00:00 2001\n"
pub const diff = "diff --git a/f b/f\n--- a/f\n+++ b/f\n@@ -1 +1 @@\n-a\n+acked: in the patch\n"

// `parent` is the id that it replies to, and `fields` are any other lines of its header.
pub fn entry(from: Str, subject: Str, id: Str, parent: Str?, text: Str, fields: Str = "") -> Text {
  in_reply_to = if parent is some(it) { "In-Reply-To: <{it}@e.org>\n" } else { "" }
  "{separator}From: {from}\nSubject: {subject}\nMessage-ID: <{id}@e.org>\n"
    + "{in_reply_to}{fields}\n{text}\n"
}

// The text of a patch whose commit message ends with these lines.
pub fn patch_text(last_lines: Str) -> Text { "Why.\n\n{last_lines}---\n{diff}" }

pub fn patch_mail(id: Str, last_lines: Str, parent: Str? = none, fields: Str = "") -> Text {
  entry(ann, "[PATCH] x", id, parent, patch_text(last_lines), fields)
}

pub fn reply(from: Str, id: Str, parent: Str, text: Str, fields: Str = "") -> Text {
  entry(from, "Re: [PATCH] x", id, parent, text, fields)
}

// An entry whose Content-Length is right.
pub fn with_length(body: Str) -> Text { "{separator}Content-Length: {body.size}\n\n{body}\n" }

// This has its own header, and so does each of the parts.
pub fn multipart(boundary: Str, parts: [Text], preamble: Str = "") -> Text {
  "Content-Type: multipart/mixed; boundary={boundary}\n\n{preamble}"
    + parts.map(it => "--{boundary}\n{it}\n").join("")
    + "--{boundary}--\n"
}

pub const quoted_header = "Content-Transfer-Encoding: quoted-printable\n\n"
pub const flowed_header = "Content-Type: text/plain; format=flowed\n\n"

pub fn in_base64(text: Str, width: Int, newline: Str) -> Text {
  encoded = codec.base64_wrapped(text, width, newline)
  "Content-Transfer-Encoding: base64{newline}{newline}{newline}{encoded}{newline}"
}

pub fn as_first_part(boundary: Str, first: Text) -> Text {
  multipart(boundary, [first, "\nacked: second"], preamble: "acked: preamble\n")
}

// This shares no code with the program's decoders.
pub fn decoded_by_mime(mail: Str) -> List<u8> {
  mime.parse(mail, mime.Limits {}).0.decoded_body_strict()
}
