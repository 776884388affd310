fn message(kind: heading.Kind, id: Str?, in_reply_to: Str?) -> Heading {
  Heading {
    kind,
    version: "1".bytes,
    id: id.map(it => copy it.bytes),
    in_reply_to: in_reply_to.map(it => copy it.bytes),
    sender: none,
  }
}

fn roots_of(headings: [Heading]) -> List<Size?> {
  find_roots(headings.map(it => it.kind is not :reply), find_parents(headings))
}

test "a parent is the first message with just that id, wherever it is" {
  headings = [
    message(:reply, none, "b"),
    message(:other, "B", none),
    message(:other, "b", "lost"),
    message(:reply, "b", "b"),
  ]

  expect find_parents(headings) == [some(2), none, none, some(2)]
}

fn root_by_climbing(headings: [Heading], start: Size) -> Size? {
  var at = start
  for _ in 0..headings.size {
    if headings[at].kind is not :reply { return at }
    id = try headings[at].in_reply_to
    at = try headings.find_where(it => it.id == some(id))
  }

  none
}

// The digits of `shape` say whether each message is a reply, and which id it names. One is lost.
test "in every mailbox of four messages, a reply's root is its nearest ancestor that isn't one" {
  for shape in 0..10_000 {
    headings = List.filled_by(4, index => {
      digit = shape / 10.pow(index) % 10
      message(if digit < 5 { :reply } else { :other }, "{index}", "{digit % 5}")
    })

    expect roots_of(headings) == List.filled_by(4, index => root_by_climbing(headings, index))
  }
}
