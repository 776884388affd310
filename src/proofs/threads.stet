// How a climb from a reply follows from its parent's.
part of threads

proof fn leads_in(headings: [Heading], parents: [Size?], index: Int, root: Int, steps: Steps) {
  require steps.count >= 0, climb(headings, parents, index, steps.count) == some(root)
  claim leads_to(headings, parents, index, root)
}

proof fn leads_on(headings: [Heading], parents: [Size?], reply: Int, parent: Int, root: Int) {
  require 0 <= reply < headings.size == parents.size, headings[reply].kind is :reply
  require parents[reply] == parent, leads_to(headings, parents, parent, root)
  claim leads_to(headings, parents, reply, root)

  prove every steps: Steps {
    if steps.count >= 0 and climb(headings, parents, parent, steps.count) == some(root) {
      leads_to(headings, parents, reply, root)
    }
  } by {
    leads_in(headings, parents, reply, root, Steps { count: steps.count + 1 })
  }
}
