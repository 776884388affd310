import ./aliases
import ./mailbox
import ./samples { separator }

test "a separator may lie across two chunks" {
  padding = "x".repeat(chunk_size - 100 + each(0..60))
  file = "{separator}\n{padding}\n\nacked: A\n\n{separator}\nacked: B\n"
  expect mailbox.normalize(file, aliases.parse("acked = Acked-by")).bytes
    == "{separator}\n{padding}\n\nAcked-by: A\n\n{separator}\nAcked-by: B\n".bytes
}

fn sizes_by_reader(file: [u8]) -> List<Int> {
  var reader = mbox.Reader.new(), fed = 0, start = 0, sizes = List<Int>()
  while reader.next(() => next_chunk(file, edit fed)) is not none {
    sizes.push(reader.offset() - start)
    start = reader.offset()
  }

  sizes
}

test "wherever a Content-Length ends, the messages are those that extra/mbox finds by it" {
  fields = each(
    "Content-Length: N",
    "a: b\ncontent-length:\t00N ",
    "Content-Length : N",
    " Content-Length: N",
    "Content-Length: +N",
    "Content-Length: N x",
    "Content-Length:\u{c}N",
    "Content-Length:\n N",
    "\nContent-Length: N",
    "Content-Length: 1\nContent-Length: N",
    "Content-Length: N\nContent-Length: x",
    "Content-Length: N\n{separator}a: b",
    "Content-Length: N99999999999999999999",
    "Content-Length: 9223372036854775807",
  )

  (newline, last) = (each("\n", "\r\n"), each("", "\n", "\n\n", "\r", "x"))
  body = "{separator}\nA\n\n\n{separator}B\n \n{separator}".replace("\n", newline) + last
  for length in 0..=body.size + 1 {
    file = "{separator}{fields}\n\n".replace("N", "{length}").replace("\n", newline) + body
    expect split(file).map(entry => Int(entry.size)) == sizes_by_reader(file)
  }
}
