// Follows each reply up its thread. A message is known by its index in the mailbox.
import ./heading { Heading }

part proofs/threads

// The first message that has the id which this one replies to.
pub spec fn parent_of(headings: [Heading], index: Int) -> Int? {
  claim if result is some(parent) { 0 <= parent < headings.size }

  id = try headings.get(index)?.in_reply_to
  headings.find_where(it => it.id == some(id))
}

pub fn find_parents(headings: [Heading]) -> List<Size?> {
  claim result.size == headings.size
  claim every index, parent in result { parent == parent_of(headings, index) }

  var first_with_id = Map<List<u8>, Size>()
  for index, message in headings {
    invariant every id: List<u8> {
      first_with_id.get(id) == headings[..index].find_where(it => it.id == some(id))
    }

    if message.id is some(id) and not first_with_id.has(id) { first_with_id[id] = index }
  }

  headings.map(message => first_with_id.get(try message.in_reply_to))
}

// The first message that's a stop, from this one up, if it's within so many steps.
spec fn climb(is_stop: [Bool], parents: [Size?], index: Int, steps: Int) -> Int? {
  decreases steps

  if try is_stop.get(index) { return index }
  if steps <= 0 or index >= parents.size { return none }
  climb(is_stop, parents, try parents[index], steps - 1)
}

pub spec data Steps { count: Int }

pub spec fn leads_to(is_stop: [Bool], parents: [Size?], index: Int, root: Int) -> Bool {
  opaque

  any steps: Steps {
    steps.count >= 0 and climb(is_stop, parents, index, steps.count) == some(root)
  }
}

// Whether a message is a stop and its own root, or else has its parent's root.
pub spec fn inherits(is_stop: [Bool], parents: [Size?], roots: [Size?], index: Int) -> Bool {
  require 0 <= index < is_stop.size, parents.size == is_stop.size, roots.size == is_stop.size

  if is_stop[index] { return roots[index] == index }
  if parents[index] is some(parent) {
    parent < roots.size and roots[index] == roots[parent]
  } else {
    roots[index] is none
  }
}

// Returns each message's root: itself if it's a stop, and otherwise its nearest ancestor that is.
// It has none if its thread breaks off or goes in a circle first.
pub fn find_roots(is_stop: [Bool], parents: [Size?]) -> List<Size?> {
  require parents.size == is_stop.size
  require every parent in parents { parent is none or (parent is some(it) and it < is_stop.size) }

  claim result.size == is_stop.size
  claim every index in 0..result.size { inherits(is_stop, parents, result, index) }

  // A circle of replies could share any root and meet that claim, but not this one.
  claim every index, root in result {
    if root is some(it) { leads_to(is_stop, parents, index, it) }
  }

  var roots = List<Size?>(), is_visited = copy is_stop
  for index, stops_here in is_stop {
    invariant every at, root in roots {
      if is_stop[at] { root == at } else { root is none }
    }

    roots.push(if stops_here { index } else { none })
  }

  // No message is climbed through twice. A circle ends at one that has no root so far.
  for start in 0..is_stop.size {
    invariant every at in 0..start { is_visited[at] }
    invariant every at in 0..is_stop.size {
      if is_visited[at] {
        inherits(is_stop, parents, roots, at)
          and if not is_stop[at] and parents[at] is some(parent) { is_visited[parent] }
      } else {
        not is_stop[at] and roots[at] is none
      }
    }

    invariant every index, root in roots {
      if root is some(it) { leads_to(is_stop, parents, index, it) }
    }

    spec was_visited = is_visited
    var path = List<Size>(), next: Size? = start
    while next is some(at) and not is_visited[at] {
      invariant every it in path { it < is_stop.size and not was_visited[it] }
      invariant every it in 0..is_stop.size { is_visited[it] == (was_visited[it] or path.has(it)) }
      invariant if path.is_empty() {
        next == start
      } else {
        path[0] == start and next == parents[path[path.size - 1]]
      }

      invariant every step in 1..path.size { parents[path[step - 1]] == path[step] }

      is_visited[at] = true
      path.push(at)
      next = parents[at]
    }

    root = if next is some(top) { roots[top] } else { none }
    spec before = roots
    for step, at in reverse path {
      invariant every it in 0..is_stop.size {
        if was_visited[it] or not is_visited[it] { roots[it] == before[it] }
      }

      invariant every later in step..path.size { roots[path[later]] == root }

      proof if root is some(it) and parents[at] is some(parent) {
        leads_on(is_stop, parents, at, parent, it)
      }

      roots[at] = root
    }
  }

  roots
}
