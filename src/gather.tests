import codec
import ./samples { alias_file, ann, bob, cy, entry, patch_mail, patch_text, reply, signed }

fn expect_gathered(file: Str, expected: Str, report: [Str], dropped: [Text] = []) {
  known = aliases.parse(alias_file).dropping(dropped)
  output = normalize(file, known)
  expect output.bytes == expected.bytes
  expect output.summary.report() == report.join("\n")
  expect normalize(expected, known).bytes == expected.bytes
}

// ## Which patch an offer answers

fn series(first: Str, last: Str, acked: Str) -> Text {
  entry(ann, "[PATCH 00/10] Series", "c1", none, "About it.\n\n{signed}---\n f | 2 +\n")
    + entry(ann, "[PATCH 01/10] One", "p1", "c1", patch_text(first))
    + entry(ann, "[PATCH 10/10] Ten", "p2", "c1", patch_text(last))
    + entry(ann, "[PATCH v2 0/1] Series", "c2", "c1", "Again.\n")
    + entry(ann, "[PATCH v2 1/1] One", "p3", "c2", patch_text(signed))
    + entry(cy, "[list] RE: [PATCH 00/10] Series", "r1", "c1", "For all of it,\ntested: {cy}\n")
    + reply(ann, "r2", "p2", "Bob, is this right?\n")
    + reply(bob, "r3", "r2", "Yes.\n\n{acked}: {bob}\n")
}

test "a reply to a cover letter answers its own patches, and a reply to a reply answers too" {
  tested = "{signed}Tested-by: {cy}\n"
  expect_gathered(
    series(signed, signed, "ACKED"),
    series(tested, "{tested}Acked-by: {bob}\n", "Acked-by"),
    [
      "8 messages, 3 changed\nKeys changed:\n      1  \"ACKED\" -> Acked-by",
      "Message 6: Tested-by added to message 2",
      "Message 6: Tested-by added to message 3",
      "Message 8: Acked-by added to message 3",
    ],
  )
}

fn two_versions(first: Str) -> Text {
  entry(ann, "[PATCH 0/2] x", "c", none, "About it.\n")
    + entry(ann, "[PATCH 1/2] x", "p1", "c", patch_text(first))
    + entry(ann, "[PATCH V1 2/2] Read v3 files", "p2", "c", patch_text(first))
    + reply(bob, "r1", "c", "Reviewed-by: {bob}\n")
    + entry(ann, "[PATCH v2 1/2] x", "p3", "c", patch_text(signed))
    + entry(ann, "[PATCHv2 2/2] Read v3 files", "p4", "c", patch_text(signed))
}

test "a review of a cover letter doesn't reach a later version that's sent in reply to it" {
  expect_gathered(two_versions(signed), two_versions("{signed}Reviewed-by: {bob}\n"), [
    "6 messages, 2 changed",
    "Message 4: Reviewed-by added to message 2",
    "Message 4: Reviewed-by added to message 3",
  ])
}

test "no offer in a reply that has a patch, or below one, is added" {
  answers = reply(cy, "r1", "p1", patch_text("Tested-by: {cy}\nSigned-off-by: {cy}\n"))
    + reply(bob, "r2", "r1", "Reviewed-by: {bob}\n")
    + reply(bob, "r3", "p1", "> diff --git a/f b/f\n> +++ b/f\n\nAcked-by: {bob}\n---\nBob\n")
  expect_gathered(
    patch_mail("p1", signed) + answers,
    patch_mail("p1", "{signed}Acked-by: {bob}\n") + answers,
    [
      "4 messages, 1 changed",
      "Message 2: Tested-by not added: message 2 has a patch of its own",
      "Message 3: Reviewed-by not added: message 2 has a patch of its own",
      "Message 4: Acked-by added to message 1",
    ],
  )
}

test "a new version that's sent below a reply with a patch still gets its own reviews" {
  above = patch_mail("p1", signed) + reply(cy, "r1", "p1", "diff -u a b\n")
  answer = reply(bob, "r2", "p2", "Acked-by: {bob}\n")
  expect_gathered(
    above + patch_mail("p2", signed, "r1") + answer,
    above + patch_mail("p2", "{signed}Acked-by: {bob}\n", "r1") + answer,
    ["4 messages, 1 changed", "Message 4: Acked-by added to message 3"],
  )
}

test "a broken or circular thread answers nothing" {
  file = patch_mail("p1", signed)
    + reply(bob, "r1", "P1", "Acked-by: {bob}\n")
    + reply(cy, "r2", "r3", "Tested-by: {cy}\n")
    + reply(ann, "r3", "r2", "Thanks.\n")
  expect_gathered(file, file, [
    "4 messages, 0 changed",
    "Message 2: Acked-by not added: it answers no patch",
    "Message 3: Tested-by not added: it answers no patch",
  ])
}

// ## Which lines are offered

test "only a review of the sender's own is gathered" {
  text = "acked: {cy} {bob}\ntested: on arm only\nsigned off by: {bob}\ncc: {bob}\n"
    + "Looked At By: {bob}\n\nThanks\n"
  file = patch_mail("p1", signed) + reply(bob, "r1", "p1", text)
  expect_gathered(file, file, [
    "2 messages, 0 changed",
    "Message 2: Acked-by not added: it isn't the sender's own",
    "Message 2: Tested-by not added: it isn't the sender's own",
    "Message 2: \"Looked At By\" not added: its key is unknown",
  ])
}

test "an offer with a continuation isn't added" {
  text = "Acked-by: {bob} # only the\n  x86 part\nTested-by: {bob}\n\n\tBob\n"
  answer = reply(bob, "r1", "p1", text)
  expect_gathered(
    patch_mail("p1", signed) + answer,
    patch_mail("p1", "{signed}Tested-by: {bob}\n") + answer,
    [
      "2 messages, 1 changed",
      "Message 2: Acked-by not added: it goes on to another line",
      "Message 2: Tested-by added to message 1",
    ],
  )
}

// ## What a patch takes

test "a patch never gains a trailer that it has, and nothing is said of one" {
  answers = reply("bob@E.org", "r1", "p1", "Acked-by: {bob}\nTested-by: {bob}\n")
    + reply(bob, "r2", "p1", "Tested-by: {bob} # again\n")
  expect_gathered(
    patch_mail("p1", "{signed}acked: Robert <BOB@e.org>\n") + answers,
    patch_mail("p1", "{signed}Acked-by: Robert <BOB@e.org>\nTested-by: {bob}\n") + answers,
    [
      "3 messages, 1 changed\nKeys changed:\n      1  \"acked\" -> Acked-by",
      "Message 2: Tested-by added to message 1",
    ],
  )
}

test "a patch doesn't gain a trailer that it has with the address on a continuation" {
  file = patch_mail("p1", "{signed}Reviewed-by: Bob\n  <BOB@e.org>\n")
    + reply(bob, "r1", "p1", "Reviewed-by: {bob}\n")
  expect_gathered(file, file, ["2 messages, 0 changed"])
}

test "a patch is still normalized, and takes the offers that it can" {
  picked = patch_mail("p1", "signed off by: {ann}\n(cherry picked from commit abc)\n")
  latin_1 =
    "Content-Type: text/plain; charset=iso-8859-1\nContent-Transfer-Encoding: quoted-printable\n"
  answers = reply(cy, "r1", "p1", "Acked-by: {cy}\n")
    + reply(bob, "r2", "p2", "Acked-by: B=F6b <bob@e.org>\nTested-by: {bob}\n", latin_1)
  expect_gathered(
    picked + patch_mail("p2", "signed off by: {ann}\n") + answers,
    picked + patch_mail("p2", "{signed}Tested-by: {bob}\n") + answers,
    [
      "4 messages, 1 changed\nKeys changed:\n      1  \"signed off by\" -> Signed-off-by",
      "Message 3: Acked-by not added: message 1 can't take it",
      "Message 4: Acked-by not added: message 2 can't take it",
      "Message 4: Tested-by added to message 2",
    ],
  )
}

test "a patch can't take a value with a terminal's escapes, but can take one with a tab" {
  answer = reply(
    cy,
    "r1",
    "p1",
    "Reviewed-by: {cy}\u{1b}[2K\u{1b}[GSigned-off-by: {bob}\n"
      + "Acked-by: {cy} \u{9b}2K\nTested-by: {cy}\t# arm\n",
    "Content-Type: text/plain; charset=UTF-8\n",
  )

  expect_gathered(
    patch_mail("p1", signed) + answer,
    patch_mail("p1", "{signed}Tested-by: {cy}\t# arm\n") + answer,
    [
      "2 messages, 1 changed",
      "Message 2: Reviewed-by not added: message 1 can't take it",
      "Message 2: Acked-by not added: message 1 can't take it",
      "Message 2: Tested-by added to message 1",
    ],
  )
}

test "a reply may be encoded and come first, and the line gets the patch's ending" {
  answer = entry(
    "=?UTF-8?q?J=C3=B6?= <jo@e.org>",
    "=?UTF-8?q?Re=3A_=5BPATCH=5D_One?=",
    "r1",
    "p1",
    codec.base64("reviewed by: Jö <jo@e.org>\n\nThanks\n") + "\n",
    "Content-Type: text/plain; charset=UTF-8\nContent-Transfer-Encoding: base64\n",
  )

  paragraph = "{signed}Cc: Cy\n  <cy@e.org>\n"
  expect_gathered(
    answer + patch_mail("p1", paragraph).replace("\n", "\r\n"),
    answer + patch_mail("p1", "{paragraph}Reviewed-by: Jö <jo@e.org>\n").replace("\n", "\r\n"),
    ["2 messages, 1 changed", "Message 1: Reviewed-by added to message 2"],
  )
}

// ## The whole mailbox

test "a mailbox with no mail in it is kept" {
  file = each("", "\n")
  expect_gathered(file, file, ["0 messages, 0 changed"])
}

test "a Content-Length is out of date if the new keys and lines together resize its patch" {
  (length, line) = ("Content-Length: 1\n", "Acked-by: <b>\n")
  blanks = line.size + each(-1, 0, 1)
  answer = reply("b", "r1", "p1", line, length)
  file = patch_mail("p1", "Cc{" ".repeat(blanks)}: A\n", fields: length) + answer
  output = normalize(file, aliases.parse(alias_file))
  expect output.bytes == (patch_mail("p1", "Cc: A\n{line}", fields: length) + answer).bytes
  expect output.summary.report().contains("out of date in 1 message\n") == (blanks != line.size)
}

test "a mailbox is refused if a new line would make a Content-Length take in the next message" {
  answer = reply(bob, "r1", "p1", "Acked-by: {bob}\n")
  length = patch_text("{signed}Acked-by: {bob}\n").size + 1 + answer.size
  file = patch_mail("p1", signed, fields: "Content-Length: {length}\n") + answer
  expect normalize(file, aliases.parse(alias_file)) fails entries.MergeError { message_number: 1 }
}

// The first line would make a separator of the one above it, but wouldn't once the second was
// there.
test "a line that's refused isn't added by a second run" {
  file = patch_mail("p1", "From - to: A\n")
    + reply(bob, "r1", "p1", "Acked-by: {bob}\nLooked at-by: {bob}\n")
  known = aliases.parse("{alias_file}\nlooked = Looked at-by")
  once = normalize(file, known).bytes
  expect normalize(once, known).bytes == once
}

// ## With keys to drop

test "a reply's line with a dropped key is neither gathered nor reported as an offer" {
  text = "tested: {bob}\nTESTED-BY: {cy}\nSeen by: {bob}\nacked: {bob}\n\nThanks\n"
  answers = reply(bob, "r1", "p1", text) + reply(cy, "r2", "gone", "tested: {cy}\nThanks\n")
  expect_gathered(
    patch_mail("p1", signed) + answers,
    patch_mail("p1", "{signed}Acked-by: {bob}\n") + answers,
    [
      "3 messages, 1 changed",
      `Message 2 still has "tested"`,
      `Message 3 still has "tested"`,
      "Message 2: Acked-by added to message 1",
    ],
    dropped: ["Tested-by", "seen by"],
  )
}

test "a reply's own final paragraph loses its dropped trailers too" {
  expect_gathered(
    patch_mail("p1", signed) + reply(bob, "r1", "p1", "tested: {bob}\nAcked-by: {bob}\n"),
    patch_mail("p1", "{signed}Acked-by: {bob}\n") + reply(bob, "r1", "p1", "Acked-by: {bob}\n"),
    [
      "2 messages, 2 changed\nTrailers dropped:\n      1  \"tested\"",
      "Message 2: Acked-by added to message 1",
    ],
    dropped: ["Tested-by"],
  )
}

test "a patch that loses its whole final paragraph is judged by the one above" {
  line = "Acked-by: {bob}\n"
  answers = reply(bob, "r1", "p1", line) + reply(bob, "r2", "p2", line)
  expect_gathered(
    patch_mail("p1", "Id: 1\n") + patch_mail("p2", "{signed}\nId: 2\n") + answers,
    patch_mail("p1", "") + patch_mail("p2", "{signed}{line}\n") + answers,
    [
      "4 messages, 2 changed\nTrailers dropped:\n      2  \"Id\"",
      "Message 3: Acked-by not added: message 1 can't take it",
      "Message 4: Acked-by added to message 2",
    ],
    dropped: ["Id"],
  )
}
