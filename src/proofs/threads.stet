// How a climb from a reply follows from its parent's.
part of threads

proof fn leads_in(is_stop: [Bool], parents: [Size?], index: Int, root: Int, steps: Steps) {
  require steps.count >= 0, climb(is_stop, parents, index, steps.count) == some(root)
  claim leads_to(is_stop, parents, index, root)
}

proof fn leads_on(is_stop: [Bool], parents: [Size?], reply: Int, parent: Int, root: Int) {
  require 0 <= reply < is_stop.size == parents.size, not is_stop[reply]
  require parents[reply] == parent, leads_to(is_stop, parents, parent, root)
  claim leads_to(is_stop, parents, reply, root)

  prove every steps: Steps {
    if steps.count >= 0 and climb(is_stop, parents, parent, steps.count) == some(root) {
      leads_to(is_stop, parents, reply, root)
    }
  } by {
    leads_in(is_stop, parents, reply, root, Steps { count: steps.count + 1 })
  }
}
