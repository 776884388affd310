pub fn leftovers_in(summary: Summary) -> [Leftover] { summary.leftovers }

fn message(renames: [(Str, Str)], unknown: [[u8]], dropped: [[u8]] = []) -> mail.Normalized {
  mail.Normalized {
    bytes: [],
    is_changed: not renames.is_empty() or not dropped.is_empty(),
    renames: renames.map(((spelling, key)) => mail.Rename {
      spelling: spelling.bytes,
      canonical_key: key,
    }),
    dropped: dropped.map(key => copy key),
    unknown: unknown.map(key => copy key),
  }
}

test "an empty summary is one line" { expect Summary.new().report() == "0 messages, 0 changed" }

test "keys are counted across messages, and sorted" {
  var summary = Summary.new()
  summary.add(message([("sob", "Signed-off-by"), ("acked", "Acked-by")], ["Odd", "Rare"]))
  summary.add_skipped(:no_text)
  summary.add(message([], ["Also rare", "Odd"]))
  summary.add(message([("sob", "Signed-off-by"), ("ACKED", "Acked-by")], []))
  expect summary.report() == """
    4 messages, 2 changed
    Keys changed:
          1  "ACKED" -> Acked-by
          1  "acked" -> Acked-by
          2  "sob" -> Signed-off-by
    Unknown spellings:
          2  "Odd"
          1  "Also rare"
          1  "Rare"
    Skipped message 2: it doesn't begin with plain text
    """
}

test "dropped keys come just before the unknown spellings, and are ordered like them" {
  var summary = Summary.new()
  summary.add(message([], ["Odd"], dropped: ["id", "Change-Id", "CHANGE-ID"]))
  summary.add(message([("acked", "Acked-by")], [], dropped: ["Change-Id", "Change-Id"]))
  expect summary.report() == """
    2 messages, 2 changed
    Keys changed:
          1  "acked" -> Acked-by
    Trailers dropped:
          3  "Change-Id"
          1  "CHANGE-ID"
          1  "id"
    Unknown spellings:
          1  "Odd"
    """
}

test "a spelling is shown safely, whatever its bytes" {
  expect quoted("Geprüft") == "\"Geprüft\""
  expect quoted(['G', 0xfc]) == "\"G\\xfc\""
  expect quoted("a\u{9b}b\u{202e}") == "\"a\u{fffd}b\u{fffd}\""
}

test "large counts all have commas" {
  var summary = Summary.new()
  for _ in 0..1000 { summary.add(message([("a", "B")], [])) }
  expect summary.report() == "1,000 messages, 1,000 changed\nKeys changed:\n  1,000  \"a\" -> B"
}

test "what was gathered comes last, and no message is counted twice" {
  var summary = Summary.new()
  summary.add(message([("acked", "Acked-by")], []))
  for _ in 0..8 { summary.add(message([], [])) }
  for (number, growth) in [(1, -3), (2, 3), (1, 3), (2, 3), (3, 0)] {
    summary.add_growth(number, growth)
  }

  summary.set_leftovers([Leftover { message_number: 9, spelling: "Change-Id".bytes }])
  summary.add_outcome(4, :added("Acked-by", 1))
  summary.add_outcome(5, :added("Reviewed-by", 2))
  summary.add_outcome(6, :not_own("Acked-by"))
  summary.add_outcome(7, :no_patch("Tested-by"))
  summary.add_outcome(8, :refused("Acked-by", 3))
  summary.add_outcome(9, :unknown("Looked At By".bytes))
  expect summary.report() == """
    9 messages, 2 changed
    Keys changed:
          1  "acked" -> Acked-by
    Content-Length is now out of date in 1 message
    Message 9 still has "Change-Id"
    Message 4: Acked-by added to message 1
    Message 5: Reviewed-by added to message 2
    Message 6: Acked-by not added: it isn't the sender's own
    Message 7: Tested-by not added: it answers no patch
    Message 8: Acked-by not added: message 3 can't take it
    Message 9: "Looked At By" not added: its key is unknown
    """
}
