const alias_file = """
  acked = Acked-by
  sob = SIGNED-off-By
  Checked-BY = Checked-BY
  seen by = Seen by
  cc-by = Cc
  """

fn from_bob(text: Str) -> List<Finding> {
  find(text, copy "bob@x".bytes, aliases.parse(alias_file))
}

fn own(key: Str, value: Str) -> Finding {
  :own(Offer { key, value: value.bytes, address: "bob@x".bytes })
}

test "an unindented trailer is an offer, even among prose" {
  text = "Fine.\nACKED :\t Bob <BOB@x> # core \r\n  and more\nThanks\n\nchecked-by:<bob@x>"
  expect from_bob(text) == [own("Acked-by", "Bob <BOB@x> # core"), own("Checked-BY", "<bob@x>")]
}

test "a line that's quoted or indented, or lies outside a commit message, offers nothing" {
  above = each("> ", ">", "Ann> ", " ", "\t", "---\n", "diff -u a b\n", "-- \n", "I'd say ")
  expect from_bob("{above}acked: Bob <bob@x>\n").is_empty()
}

test "an offer's canonical key ends in -by, and isn't Signed-off-by" {
  expect from_bob("{each("sob", "signed-off-by", "seen by", "cc-by")}: Bob <bob@x>\n").is_empty()
}

test "an offer is the sender's own only if its first address is theirs" {
  value = each("Cy <cy@x> Bob <bob@x>", "bob@x", "Bob <bob@x", "Bob\n <bob@x>", "<bob@x.org>", "")
  expect from_bob("acked: {value}\n") == [:not_own("Acked-by")]
}

test "nothing is the sender's own if there's no sender" {
  expect find("acked: on arm\nacked: <>\nOdd: A\n", none, aliases.parse(alias_file))
    == [:not_own("Acked-by"), :not_own("Acked-by")]
}

test "an unknown key is reported if it has the sender's address" {
  expect from_bob("Looked At By : Bob <bob@x>\nOdd: Cy <cy@x>\nNote: fine\n")
    == [:unknown("Looked At By".bytes)]
}

test "the header fields that begin a text aren't trailers" {
  expect from_bob("From: Bob <bob@x>\nacked: <bob@x>\n") == [own("Acked-by", "<bob@x>")]
}
