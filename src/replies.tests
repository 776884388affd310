fn entry(subject: Str, id: Str, parent: Str, text: Str = "") -> Text {
  "From - \nFrom: bob@x\nSubject: {subject}\nMessage-ID: <{id}>\nIn-Reply-To: <{parent}>\n\n{text}"
}

test "a patch gets the offers in reply to it and to its cover letter, in mailbox order" {
  entries = [
    entry("Re: 1", "r", "p", "acked: 0 <bob@x>\nacked: <cy@x>\n"),
    entry("[PATCH 0/2]", "c", "", "acked: <bob@x>\n"),
    entry("[PATCH 1/2]", "p", "c"),
    entry("[PATCH 2/2]", "q", "p"),
    entry("[PATCH v2 0/2]", "d", "c"),
    entry("Re: 0", "s", "c", "acked: 1 <bob@x>\n"),
    entry("Re: 1", "t", "r", "acked: 2 <bob@x>\n"),
  ]

  found = read(entries.map(it => it.bytes), aliases.parse("acked = Acked-by"))
  expect found.remarks.map(remark => remark.reply) == [0, 0, 5, 6]
  expect found.offers_to(2).map(position => found.offer_at(position).value.utf8_lossy())
    == ["0 <bob@x>", "1 <bob@x>", "2 <bob@x>"]
  expect found.offers_to(each(0, 1, 3, 4, 5, 6)).is_empty()
}
