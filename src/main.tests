// These tests run the real main on a simulated machine.
import file_details
import extra/mbox
import server/scenarios { CommandResult, read_file, run_command, start_command, write_file }
import ./samples {
  alias_file, ann, bob, cy, diff, entry, multipart, patch_mail, patch_text, reply, separator,
  signed, with_length,
}

fn mailbox_with(trailer_lines: Str) -> Text {
  patch_mail("p1", "Acked: in the middle of the message\n\n{trailer_lines}\n")
}

const before =
  mailbox_with("signed off by: A\nReviewed By: B\n  and C\nAcked: D\nTested-By: E\nOdd: F")

const after =
  mailbox_with("Signed-off-by: A\nReviewed-by: B\n  and C\nAcked-by: D\nTested-by: E\nOdd: F")

const first_report = """
  1 message, 1 changed
  Keys changed:
        1  "Acked" -> Acked-by
        1  "Reviewed By" -> Reviewed-by
        1  "signed off by" -> Signed-off-by
        1  "Tested-By" -> Tested-by
  Unknown spellings:
        1  "Odd"

  """

const second_report = "1 message, 0 changed\nUnknown spellings:\n      1  \"Odd\"\n"

fn with_tool(scene: fn()) {
  scenarios.run(main, autostart: false, files: [("aliases", alias_file), ("in", before)], scene)
}

fn failed(exit_code: u8, message: Str) -> CommandResult {
  CommandResult { exit_code, stderr: "trailers: {message}\n" }
}

// Runs the command as a filter, and then twice in place.
fn expect_run(options: Str, input: Str, output: Str, report: [Str], more_aliases: Str = "") {
  with_tool(() => {
    stderr = report.join("\n") + "\n"
    write_file("aliases", "{alias_file}\n{more_aliases}")
    expect run_command("{options} aliases", input: input)
      == CommandResult { stdout: output, stderr }

    write_file("in", input)
    expect run_command("{options} --in-place aliases in") == CommandResult { stderr }
    expect read_file("in") == output
    expect run_command("-i aliases in {options}").stderr.contains(", 0 changed\n")
    expect read_file("in") == output
  })
}

const signed_row = `      1  "signed off by" -> Signed-off-by`
const acked_row = `      1  "acked" -> Acked-by`
const one_id_dropped = "Trailers dropped:\n      1  \"Change-Id\""

fn still_has_id(number: Int) -> Text { "Message {number} still has \"Change-Id\"" }

fn quoted_patch(id: Str, last_lines: Str, charset: Str = "UTF-8") -> Text {
  fields =
    "Content-Type: text/plain; charset={charset}\nContent-Transfer-Encoding: quoted-printable\n"
  patch_mail(id, last_lines, fields: fields)
}

fn base64_mail(encoded: Str) -> Text {
  "{separator}Content-Transfer-Encoding: base64\n\n{encoded}\n"
}

// ## Normalizing

test "the command prints the mailbox and a summary" with scenarios {
  with_tool(() => {
    expected = CommandResult { stdout: after, stderr: first_report }
    expect run_command("aliases in") == expected
    expect read_file("in") == before
    expect run_command("aliases", input: before) == expected
    expect run_command("aliases -", input: before) == expected
    expect run_command("aliases", input: after)
      == CommandResult { stdout: after, stderr: second_report }
  })
}

test "a canonical key may end with #" with scenarios {
  with_tool(() => {
    write_file("bugs", "# ours\nbug = Bug #\nacked = Acked-by\n")
    expect run_command("bugs", input: mailbox_with("bug: 12\nacked: B")).stdout
      == mailbox_with("Bug #: 12\nAcked-by: B")
  })
}

test "a flowed mail is skipped if a trailer is wrapped, but not if its prose is" with scenarios {
  (flowed, prose) = ("Content-Type: text/plain; format=flowed\n", "It lost the \nlast line.\n\n")
  skipped =
    patch_mail("p2", "Fixes: 1234abc (\"net: set \na flag\")\nacked: {bob}\n", fields: flowed)
  expect_run(
    "",
    patch_mail("p1", "{prose}acked: {bob}\n", fields: flowed) + skipped,
    patch_mail("p1", "{prose}Acked-by: {bob}\n", fields: flowed) + skipped,
    [
      "2 messages, 1 changed\nKeys changed:",
      acked_row,
      "Skipped message 2: it's format=flowed, and its trailers can't be read line by line",
    ],
  )
}

test "a reader that goes away ends the tool with 141" with scenarios {
  with_tool(() => {
    process = start_command("aliases in")
    process.close_output()
    expect process.wait_for_exit(1m) == 141
  })
}

// ## Refusing

test "a missing file or argument exits with 2" with scenarios {
  with_tool(() => {
    expect run_command("x in") == failed(2, "\"x\": no such file or folder")
    expect run_command("aliases x") == failed(2, "\"x\": no such file or folder")
    expect run_command("").exit_code == 2
    expect run_command("--help").stdout.contains("usage")
  })
}

test "a key that's empty or has a colon is a wrong argument" with scenarios {
  with_tool(() => {
    key = each("Change-Id:", ":", "a:b", "''")
    ended = run_command("--drop Odd --drop {key} {each("", "-i ")}aliases in")
    expect ended.exit_code == 2 and ended.stdout.is_empty()
    expect ended.stderr.contains("can't be empty or have a colon")
    expect read_file("in") == before
  })
}

test "bad input exits with 1, and prints no mailbox" with scenarios {
  with_tool(() => {
    write_file("bad", "a = B\nb = C\n")
    expect run_command("bad in")
      == failed(1, "alias table, line 2: \"b\" already means \"B\", from line 1")
    expect run_command("aliases aliases") == failed(1, "{mbox.FormatError {}}")
  })
}

test "a comment after a canonical key is refused, and no mailbox is written" with scenarios {
  with_tool(() => {
    write_file("bad", "tested = Tested-by\nacked = Acked-by # ours\n")
    expect run_command(each("bad in", "-i bad in"))
      == failed(1, "alias table, line 2: a comment needs a line of its own")
    expect read_file("in") == before
  })
}

test "a key with a character that can't be seen is refused, and no mailbox is written"
    with scenarios {
  with_tool(() => {
    write_file(
      "bad",
      "# Ours\ntested = Tested-by\nacked = {each("Acked-by\u{a0}", "Acked\u{85}by")}\n",
    )
    ended = run_command(each("bad in", "-i bad in"))
    expect ended.exit_code == 1 and ended.stdout.is_empty()
    expect ended.stderr.starts_with("trailers: alias table, line 3: ")
    expect not ended.stderr.contains("\u{85}")
    expect read_file("in") == before
  })
}

test "a mailbox whose messages would merge is refused, and left as it was" with scenarios {
  with_tool(() => {
    file = "From - \nContent-Length: 26\n\nacked            : A\n\nFrom - \na: b\n"
    write_file("in", file)
    expect run_command(each("aliases in", "-i aliases in"))
      == failed(1, "with the changes, message 1's Content-Length would take in the next message")
    expect read_file("in") == file
  })
}

test "--drop refuses a mailbox whose messages would merge" with scenarios {
  with_tool(() => {
    next = entry(ann, "[PATCH] x", "p2", none, "Two.\n")
    line = "Change-Id: I".pad_end(next.size - 1, '1')
    write_file("in", with_length(patch_text("{signed}{line}\n")) + next)
    expect run_command("--drop Change-Id aliases in")
      == failed(1, "with the changes, message 1's Content-Length would take in the next message")
  })
}

// ## --in-place

test "--in-place writes the mailbox back" with scenarios {
  with_tool(() => {
    expect run_command("--in-place aliases in") == CommandResult { stderr: first_report }
    expect read_file("in") == after
    expect run_command("-i aliases in") == CommandResult { stderr: second_report }
    expect read_file("in") == after
  })
}

test "--in-place needs a mailbox, and leaves any other file alone" with scenarios {
  with_tool(() => {
    expect run_command(each("-i aliases", "-i aliases -"))
      == failed(2, "--in-place needs a MAILBOX file")
    expect run_command("-i aliases x") == failed(2, "\"x\": no such file or folder")
    expect read_file("x") is none
    expect run_command("-i aliases aliases") == failed(1, "{mbox.FormatError {}}")
    expect read_file("aliases") == alias_file
  })
}

fn set_mode(path: Path, mode: Int) {
  scenarios.main_host().edit_disk(disk => {
    with Fs, Disk, FileInfo, FileControl = edit disk {
      file_details.chmod(path, mode) catch e { panic("{e}") }
    }
  })
}

test "--in-place exits with 3 if the mailbox's folder can't be written" with scenarios {
  with_tool(() => {
    write_file("mail/in", before)
    set_mode("mail", 0o555)
    expect run_command("-i aliases mail/in")
      == failed(3, "the mailbox couldn't be written: \"mail/in\": access is denied")
  })
}

test "when --in-place fails, it exits with 2 just if the mailbox can't be read" with scenarios {
  with_tool(() => {
    write_file("mail/in", before)
    set_mode("mail/in", each(0o644, 0o444, 0o200, 0))
    set_mode("mail", each(0o755, 0o555, 0o111, 0))
    scenarios.main_host().edit_disk(disk => { disk.free_bytes = 0 })
    is_readable = run_command("aliases mail/in").exit_code == 0
    expect run_command("-i aliases mail/in").exit_code == if is_readable { 3 } else { 2 }
  })
}

test "whatever fails, the mailbox is the old one or the new one" with scenarios {
  with_tool(() => scenarios.check_all_or_nothing("-i aliases in"))
}

test "two runs at once act as if one ran after the other" with scenarios {
  with_tool(() => {
    write_file("other", "Odd = Even\n")
    scenarios.check_concurrent("-i aliases in", each("-i other in", "other in"))
  })
}

test "two runs that drop at once act as if one ran after the other" with scenarios {
  with_tool(
    () => scenarios.check_concurrent("--drop Odd -i aliases in", "--drop acked -i aliases in")
  )
}

test "two runs that gather at once act as if one ran after the other" with scenarios {
  with_tool(() => {
    write_file("in", thread)
    scenarios.check_concurrent("--gather -i aliases in", "-i --gather aliases in")
  })
}

// ## --drop

test "--drop removes a trailer from the final paragraph alone" with scenarios {
  (above, below) = ("It undoes this one:\nChange-Id: I111\n\n", "---\nChange-Id: I333\n\n")
  expect_run(
    "--drop Change-Id",
    patch_mail("p1", "{above}signed off by: {ann}\nChange-Id: I222\nreviewed: {bob}\n{below}"),
    patch_mail("p1", "{above}{signed}Reviewed-by: {bob}\n{below}"),
    [
      "1 message, 1 changed\nKeys changed:",
      `      1  "reviewed" -> Reviewed-by`,
      signed_row,
      one_id_dropped,
      still_has_id(1),
    ],
  )
}

test "--drop may be repeated, and takes every case and spelling" with scenarios {
  paragraph = "CHANGE-ID: I1\nTESTED BY: {cy}\n  on arm64\n\tand x86\n"
    + "Old-Change-Id: I0\nsigned off by: {ann}\n Change-Id: a continuation\n"
    + "Tested-by: Dee <dee@e.org>\nChange-Id : I2\n"
  expect_run(
    "--drop change-id --drop tested",
    patch_mail("p1", paragraph),
    patch_mail("p1", "Old-Change-Id: I0\n{signed} Change-Id: a continuation\n"),
    [
      "1 message, 1 changed\nKeys changed:",
      signed_row,
      "Trailers dropped:",
      `      1  "CHANGE-ID"`,
      `      1  "Change-Id"`,
      `      1  "TESTED BY"`,
      `      1  "Tested-by"`,
      "Unknown spellings:",
      `      1  "Old-Change-Id"`,
    ],
  )
}

test "--drop doesn't change which lines are trailers" with scenarios {
  file = patch_mail("p1", "Change-Id: I1\n[ann: fixed a typo]\nsigned off by: {ann}\n")
    + patch_mail("p1", "Change-Id:I2\nsigned off by: {ann}\n")
  expect_run("--drop Change-Id", file, file, [
    "2 messages, 0 changed",
    still_has_id(1),
    still_has_id(2),
  ])
}

test "--drop keeps the blank lines around a paragraph that had nothing else" with scenarios {
  expect_run(
    "--drop Change-Id",
    patch_mail("p1", "Change-Id: I1\n\n").replace("\n", "\r\n"),
    patch_mail("p1", "\n").replace("\n", "\r\n"),
    ["1 message, 1 changed", one_id_dropped],
  )
}

test "--drop reads quoted-printable and base64" with scenarios {
  jo = "J=C3=B6 <jo@e.org>"
  expect_run(
    "--drop Change-Id",
    quoted_patch("p1", "Caf=C3=A9.\n\nChange-Id: I0123=\n456789\nsigned off by: {jo}\n")
      + base64_mail("Rml4LgoKcmV2aWV3ZWQ6IEIgPGJAeD4KQ2hhbmdlLUlkOiBJMQotLS0K"),
    quoted_patch("p1", "Caf=C3=A9.\n\nSigned-off-by: {jo}\n")
      + base64_mail("Rml4LgoKUmV2aWV3ZWQtYnk6IEIgPGJAeD4KLS0tCg=="),
    [
      "2 messages, 2 changed\nKeys changed:",
      `      1  "reviewed" -> Reviewed-by`,
      signed_row,
      "Trailers dropped:\n      2  \"Change-Id\"",
    ],
  )
}

test "--drop skips a mail that relies on its Content-Length" with scenarios {
  relying = with_length(patch_text("The log began with:\n\n{separator}\n{signed}Change-Id: I1\n"))
  expect_run(
    "--drop Change-Id",
    relying + patch_mail("p1", "Change-Id: I2\n{signed}"),
    relying + patch_mail("p1", signed),
    [
      "2 messages, 1 changed",
      one_id_dropped,
      "Skipped message 1: its size can't change, "
        + "since it has From lines that need its Content-Length",
      still_has_id(1),
    ],
  )
}

test "--drop skips a mail if it would uncover a key to rename" with scenarios {
  skipped = patch_mail("p1", "signed off by: {ann}\n\nChange-Id: I1\n")
  expect_run(
    "--drop Change-Id",
    skipped + patch_mail("p2", "{signed}\nChange-Id: I2\n"),
    skipped + patch_mail("p2", "{signed}\n"),
    [
      "2 messages, 1 changed",
      one_id_dropped,
      "Skipped message 1: "
        + "dropping its final paragraph would leave one whose trailers need changing too",
      still_has_id(1),
    ],
  )
}

test "--drop names a message that keeps its key, as beside a cherry-pick's note" with scenarios {
  picked = patch_mail(
    "p1",
    "CHANGE-ID: I2\nChange-Id: I3\nsigned off by: {ann}\n(cherry picked from abc)\n",
  )

  expect_run(
    "--drop Change-Id",
    patch_mail("p1", "{signed}Change-Id: I1\n") + picked,
    patch_mail("p1", signed) + picked,
    ["2 messages, 1 changed", one_id_dropped, `Message 2 still has "CHANGE-ID"`],
  )
}

test "--drop names a message that has its key in an encoded attachment" with scenarios {
  attachment = "Content-Type: text/x-patch\nContent-Transfer-Encoding: base64\n\n"
    + "V2h5LgoKQ2hhbmdlLUlkIDpJMQotLS0KZGlmZiAtLWdpdCBhL2YgYi9mCg=="
  file =
    separator + multipart("b", ["Content-Type: text/plain\n\nIt's attached.\n---\nAnn", attachment])
  expect_run("--drop change-id", file, file, ["1 message, 0 changed", still_has_id(1)])
}

// ## --gather

const review = """
  > acked: {bob}

  Looks good.
  reviewed by:   {bob} # core{"  "}

    acked: {bob}

  Thanks,
  Bob
  --{" "}
  tested-by: {bob}

  """

const thread = patch_mail("p1", "signed off by: {ann}\n") + reply(bob, "r1", "p1", review)

test "--gather copies a reply's trailer onto its patch, and nothing else does" with scenarios {
  with_tool(() => {
    plain = thread.replace("signed off by", "Signed-off-by")
    gathered = plain.replace("---\n", "Reviewed-by: {bob} # core\n---\n")
    counts = "2 messages, 1 changed\nKeys changed:\n      1  \"signed off by\" -> Signed-off-by\n"
    report = "{counts}Message 2: Reviewed-by added to message 1\n"
    expect run_command("aliases", input: thread) == CommandResult { stdout: plain, stderr: counts }
    expect run_command("--gather aliases", input: thread)
      == CommandResult { stdout: gathered, stderr: report }

    write_file("in", thread)
    expect run_command("--gather --in-place aliases in") == CommandResult { stderr: report }
    expect run_command("--gather -i aliases in")
      == CommandResult { stderr: "2 messages, 0 changed\n" }
    expect read_file("in") == gathered
  })
}

test "--gather doesn't copy a trailer that has an indented line just below it" with scenarios {
  with_tool(() => {
    continued = thread.replace("core  \n\n", "core  \n")
    ended = run_command("--gather aliases", input: continued)
    expect ended.exit_code == 0
    expect ended.stdout == continued.replace("signed off by", "Signed-off-by")
    expect ended.stderr.ends_with(
      "\nMessage 2: Reviewed-by not added: it goes on to another line\n"
    )
  })
}

test "a new version below a reply with a patch gains its reviews, and the old one none"
    with scenarios {
  above = patch_mail("p1", signed)
    + reply(cy, "r1", "p1", "Acked-by: {cy}\n  for x86\n\nTry this.\ndiff -u a b\n")
  line = "Reviewed-by: {bob}\n"
  answer = reply(bob, "r2", "p2", line)
  expect_run(
    "--gather",
    above + entry(ann, "[PATCH v2] x", "p2", "r1", patch_text(signed)) + answer,
    above + entry(ann, "[PATCH v2] x", "p2", "r1", patch_text(signed + line)) + answer,
    [
      "4 messages, 1 changed",
      "Message 2: Acked-by not added: message 2 has a patch of its own",
      "Message 4: Reviewed-by added to message 3",
    ],
  )
}

test "the header fields that begin a text are neither renamed nor given a review" with scenarios {
  only_author = entry(ann, "[PATCH] x", "p1", none, "From: Dee <dee@e.org>\n\n---\n{diff}")
  (line, above, below) = ("Reviewed-by: {bob}\n", "Date: today\n", "---\n{diff}")
  answers = reply(bob, "r1", "p1", line) + reply(bob, "r2", "p2", line)
  sent = entry(ann, "[PATCH] x", "p2", none, "{above}acked: {cy}\n{below}")
  written = entry(ann, "[PATCH] x", "p2", none, "{above}Acked-by: {cy}\n{line}{below}")
  expect_run(
    "--gather",
    only_author + sent + answers,
    only_author + written + answers,
    [
      "4 messages, 1 changed\nKeys changed:",
      acked_row,
      "Message 3: Reviewed-by not added: message 1 can't take it",
      "Message 4: Reviewed-by added to message 2",
    ],
    more_aliases: "date = Day",
  )
}

test "a key and a review outside ASCII are written in quoted-printable UTF-8" with scenarios {
  below = quoted_patch("p2", "Caf=E9.\n\nok: {cy}\n", "ISO-8859-1")
    + reply("jo@e.org", "r1", "p1", "Acked-by: Jö <jo@e.org> # a=b\n")
  added = "Acked-by: J=C3=B6 <jo@e.org> # a=3Db\n"
  expect_run(
    "--gather",
    quoted_patch("p1", "Caf=c3=a9.\n\nok: {cy}\n") + below,
    quoted_patch("p1", "Caf=c3=a9.\n\nGepr=C3=BCft: {cy}\n{added}") + below,
    [
      "3 messages, 1 changed\nKeys changed:",
      `      1  "ok" -> Geprüft`,
      "Skipped message 2: a new key isn't ASCII, and its character set isn't UTF-8",
      "Message 3: Acked-by added to message 1",
    ],
    more_aliases: "ok = Geprüft",
  )
}

fn in_two_parts(encoded: Str) -> Text {
  first = "Content-Type: text/plain\nContent-Transfer-Encoding: base64\n\n{encoded}\n"
  multipart("b", [first, "Content-Type: text/x-patch\n\n{diff}"])
}

test "a base64 patch whose diff is a part of its own gains a review, and keeps its Content-Length"
    with scenarios {
  sent = in_two_parts("V2h5LgoKU2lnbmVkLW9mZi1ieTogQW5uIDxhbm5AZS5vcmc+Cg==")
  written = in_two_parts(
    "V2h5LgoKU2lnbmVkLW9mZi1ieTogQW5uIDxhbm5AZS5vcmc+ClRlc3RlZC1ieTogQm9iIDxib2JA\nZS5vcmc+Cg=="
  )

  length = sent.size - (sent.find_bytes("--b") else panic("no part"))
  above = "{separator}Message-ID: <p1@e.org>\nContent-Length: {length}\n"
  below = "\n" + reply(bob, "r1", "p1", "Tested-by: {bob}\n")
  expect_run("--gather", above + sent + below, above + written + below, [
    "2 messages, 1 changed",
    "Content-Length is now out of date in 1 message",
    "Message 2: Tested-by added to message 1",
  ])
}

// ## --drop with --gather

test "--drop comes before --gather, and keeps a dropped key from being gathered" with scenarios {
  answer = reply(bob, "r1", "p1", "It works.\ntested: {bob}\nreviewed: {bob}\n\nThanks\n")
  expect_run(
    "--gather --drop Change-Id --drop Tested-by",
    patch_mail("p1", "{signed}Change-Id: I1\n") + answer,
    patch_mail("p1", "{signed}Reviewed-by: {bob}\n") + answer,
    [
      "2 messages, 1 changed",
      one_id_dropped,
      `Message 2 still has "tested"`,
      "Message 2: Reviewed-by added to message 1",
    ],
  )
}

fn with_html_patch(key: Str) -> Text {
  html = "Content-Type: text/html\n\n<pre>Try this.\nChange-Id: I1\n---\ndiff -u a b\n</pre>"
  parts = multipart("b", ["Content-Type: text/plain\n\n{key}: {bob}", html])
  (fields, some(text)) =
    parts.replace("mixed", "alternative").cut_text("\n\n") else panic("no body")
  patch_mail("p1", signed) + reply(bob, "r1", "p1", text, "{fields}\n")
}

test "a reply's HTML part may hold a patch and a key to drop, but no attached patch"
    with scenarios {
  expect_run("--gather --drop Change-Id", with_html_patch("acked"), with_html_patch("Acked-by"), [
    "2 messages, 1 changed\nKeys changed:",
    acked_row,
    still_has_id(2),
    "Message 2: Acked-by not added: message 2 has a patch of its own",
  ])
}
