import ./samples { alias_file, bob, cy, entry, reply }

test "a patch gets the offers in reply to it and to its cover letter, in mailbox order" {
  entries = [
    reply(bob, "r", "p", "acked: 0 {bob}\nacked: {cy}\n"),
    entry(bob, "[PATCH 0/2]", "c", none, "acked: {bob}\n"),
    entry(bob, "[PATCH 1/2]", "p", "c", ""),
    entry(bob, "[PATCH 2/2]", "q", "p", ""),
    entry(bob, "[PATCH v2 0/2]", "d", "c", ""),
    reply(bob, "s", "c", "acked: 1 {bob}\n"),
    reply(bob, "t", "r", "acked: 2 {bob}\n"),
  ]

  found = read(entries.map(it => it.bytes), aliases.parse(alias_file))
  expect found.remarks.map(remark => remark.reply) == [0, 0, 5, 6]
  expect found.offers_to(2).map(position => found.offer_at(position).value.utf8_lossy())
    == ["0 {bob}", "1 {bob}", "2 {bob}"]
  expect found.offers_to(each(0, 1, 3, 4, 5, 6)).is_empty()
}
