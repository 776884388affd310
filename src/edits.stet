// Replacing parts of a text, and copying the rest.

// An edit with an empty replacement is a removal. A key is never empty, so a rename isn't one.
pub data Edit { start: Size, end: Size, replacement: Text }

pub fn Edit.removal(start: Size, end: Size) -> Edit { Edit { start, end, replacement: "" } }
pub fn Edit.is_removal(self) -> Bool { @replacement.is_empty() }

// Whether the edits lie in order within a text of this size, and don't overlap.
pub fn fit(edits: [Edit], size: Int) -> Bool {
  (edits.all(change => change.start <= change.end <= size))
    and every index in 1..edits.size { edits[index - 1].end <= edits[index].start }
}

// What `text[..end]` becomes: its own bytes between the edits, and each edit's replacement.
pub spec fn edited(text: [u8], edits: [Edit], end: Int) -> [u8] {
  last = edits.last() else return text.slice(0, end) else []
  edited(text, edits[..edits.size - 1], last.start)
    + last.replacement.bytes
    + (text.slice(last.end, end) else [])
}

// Past the last edit, the text is copied.
pub proof fn copies_on(text: [u8], edits: [Edit], from: Int, to: Int) {
  require 0 <= from <= to <= text.size, edits.is_empty() or edits[edits.size - 1].end <= from
  claim edited(text, edits, to) == edited(text, edits, from) + text[from..to]
}

// Only the text before `end` matters.
pub proof fn ignores_rest(text: [u8], edits: [Edit], end: Int, size: Int) {
  require 0 <= end <= size <= text.size, every change in edits { change.start <= size }
  decreases edits.size
  claim edited(text[..size], edits, end) == edited(text, edits, end)

  if edits.last() is some(last) {
    ignores_rest(text, edits[..edits.size - 1], last.start, size)
  }
}

pub fn apply(text: [u8], edits: [Edit]) -> List<u8> {
  require fit(edits, text.size)
  claim result == edited(text, edits, text.size)
  claim if edits.is_empty() { result == text }
  claim if edits.first() is some(first) { result.starts_with(text[..first.start]) }
  claim if edits.last() is some(last) { result.ends_with(text[last.end..]) }

  var output = List<u8>(), copied = 0
  for index, change in edits {
    invariant copied == if index == 0 { 0 } else { edits[index - 1].end }

    // The output so far is the edited text, as far as it has been copied.
    invariant output == edited(text, edits[..index], copied)
    invariant index == 0 or output.starts_with(text[..edits[0].start])

    output.extend(text[copied..change.start])
    output.extend(change.replacement)
    copied = change.end
  }

  output.extend(text[copied..])
  output
}

test "edits may grow, shrink and touch each other" {
  edits = [
    Edit { start: 1, end: 2, replacement: "BBB" },
    Edit { start: 2, end: 5, replacement: "C" },
  ]
  expect apply("abcdef", edits) == "aBBBCf".bytes
}

test "a removal leaves nothing in its place" {
  expect Edit.removal(1, 3).is_removal() and apply("abcd", [Edit.removal(1, 3)]) == "ad".bytes
}
