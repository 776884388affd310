// How a climb from a reply follows from its parent's.
part of threads

proof fn leads_in(stops: [Bool], parents: [Size?], index: Int, root: Int, steps: Steps) {
  require steps.count >= 0, climb(stops, parents, index, steps.count) == some(root)
  claim leads_to(stops, parents, index, root)
}

proof fn leads_on(stops: [Bool], parents: [Size?], reply: Int, parent: Int, root: Int) {
  require 0 <= reply < stops.size == parents.size, not stops[reply]
  require parents[reply] == parent, leads_to(stops, parents, parent, root)
  claim leads_to(stops, parents, reply, root)

  prove every steps: Steps {
    if steps.count >= 0 and climb(stops, parents, parent, steps.count) == some(root) {
      leads_to(stops, parents, reply, root)
    }
  } by {
    leads_in(stops, parents, reply, root, Steps { count: steps.count + 1 })
  }
}
