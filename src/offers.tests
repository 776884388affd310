import unicode

const alias_file = """
  acked = Acked-by
  sob = SIGNED-off-By
  Checked-BY = Checked-BY
  seen by = Seen by
  cc-by = Cc
  """

fn from_bob(text: Str) -> List<Finding> {
  find(text, true, copy "bob@x".bytes, aliases.parse(alias_file))
}

fn offer(key: Str, value: Str, is_utf8: Bool = true) -> Offer {
  address = address_in(value) else panic("no address")
  Offer { key, value: value.bytes, address, is_utf8, is_continued: false }
}

fn own(key: Str, value: Str) -> Finding { :own(offer(key, value)) }

test "an unindented trailer is an offer, even among prose" {
  text = "Fine.\nACKED :\t Bob <BOB@x> # core \r\n  and more\nThanks\n\nchecked-by:<bob@x>"
  continued = Offer { ..offer("Acked-by", "Bob <BOB@x> # core"), is_continued: true }
  expect from_bob(text) == [:own(continued), own("Checked-BY", "<bob@x>")]
}

test "a line that's quoted or indented, or lies outside a commit message, offers nothing" {
  above = each("> ", ">", "Ann> ", " ", "\t", "---\n", "diff -u a b\n", "-- \n", "I'd say ")
  expect from_bob("{above}acked: Bob <bob@x>\n").is_empty()
}

test "an offer's canonical key ends in -by, and isn't Signed-off-by" {
  expect from_bob("{each("sob", "signed-off-by", "seen by", "cc-by")}: Bob <bob@x>\n").is_empty()
}

test "an offer is the sender's own only if its first address is theirs" {
  value = each("Cy <cy@x> Bob <bob@x>", "bob@x", "Bob <bob@x", "Bob\n <bob@x>", "<bob@x.org>", "")
  expect from_bob("acked: {value}\n") == [:not_own("Acked-by")]
}

test "nothing is the sender's own if there's no sender" {
  expect find("acked: on arm\nacked: <>\nOdd: A\n", true, none, aliases.parse(alias_file))
    == [:not_own("Acked-by"), :not_own("Acked-by")]
}

test "an unknown key is reported if it has the sender's address" {
  expect from_bob("Looked At By : Bob <bob@x>\nOdd: Cy <cy@x>\nNote: fine\n")
    == [:unknown("Looked At By".bytes)]
}

test "the header fields that begin a text aren't trailers" {
  expect from_bob("From: Bob <bob@x>\nacked: <bob@x>\n") == [own("Acked-by", "<bob@x>")]
}

fn verdicts(offered: [Offer], paragraph: Str, is_utf8: Bool = true) -> List<Verdict> {
  var borrowed = List<read Offer>()
  for it in offered { borrowed.push(it) }
  judge(borrowed, paragraph.bytes.lines(), is_utf8, aliases.parse(alias_file))
}

test "an offer is new unless its key and address are there, or were offered before" {
  paragraph = "Acked-by: Robert <BOB@x>\nChecked-BY: Cy <cy@x> for <bob@x>\n Acked-by: <cy@x>"
  offered = [
    offer("Acked-by", "Bob <bob@x>"),
    offer("Checked-BY", "Bob <bob@x>"),
    offer("Acked-by", "Cy <cy@x>"),
    offer("Checked-BY", "<Bob@x> # again"),
  ]

  expect verdicts(offered, paragraph) == [:held, :new, :new, :repeated]
}

// Each of these takes the place of a space in a trailer.
const gaps: List<Text> = [" ", "\n ", "\r\n\t"]

test "wherever a patch's trailer is folded, its address is the first in the whole of it" {
  words = List.filled_by(3, _ => each("Bob", "<BOB@x>", "<cy@x>"))
  trailer = "Acked-by:" + words.map(word => "{each(gaps)}{word}").join("")
  first = words.first_where(word => word.starts_with("<"))
  offered = [offer("Acked-by", "<bob@x>"), offer("Acked-by", "<cy@x>")]
  expect verdicts(offered, "Odd: A\n <cy@x>\n{trailer}\nOdd: <bob@x>\n <cy@x>")
      .map(it => it == :held)
    == [first == "<BOB@x>", first == "<cy@x>"]
}

test "a value outside ASCII needs both mails to be UTF-8, and such a key needs the patch to be" {
  (reply, patch_is_utf8) = (each(false, true), each(false, true))
  offered = [
    offer("Acked-by", "Bob\t<a@x>", reply),
    offer("Acked-by", "Böb <b@x>", reply),
    offer("Acked-by", "\u{1b}$B;3\u{1b}(B <c@x>", reply),
    offer("Geprüft-by", "Bob <d@x>", reply),
  ]

  both = reply and patch_is_utf8
  expect verdicts(offered, "a: B", patch_is_utf8).map(it => it == :new)
    == [true, both, false, patch_is_utf8]
}

test "a value with a NUL or a CR isn't written, and doesn't keep a later one out" {
  bad = offer("Acked-by", "<bob@x>{each("\u{0}", "\r")}Signed-off-by: Ann")
  expect verdicts([bad, offer("Acked-by", "<bob@x>"), bad], "a: B")
    == [:unwritable, :new, :repeated]
}

test "a value is kept out by any control character but a tab, and by no other character" {
  stray = each(List<u8>(), [0xc2], [0xe2, 0x80], [0xff])  // These aren't UTF-8.
  for code in 0..0x3000 {
    char = Char.of(u32(code)) else panic("surrogates come later")
    offered = Offer { ..offer("Acked-by", "<bob@x>"), value: concat(["<bob@x>", stray, "{char}"]) }
    expect is_writable(offered, true) == (char == '\t' or unicode.category(char) is not :control)
  }
}
