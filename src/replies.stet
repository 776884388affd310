// What a mailbox's replies say, and to whom. A message is known by its index in the mailbox.
import ./aliases { Aliases }
import ./heading { Heading }
import ./mail
import ./mailbox
import ./offers { Finding, Offer }
import ./threads

pub data Remark { reply: Size, finding: Finding }

// `remarks` are in order of reply and line. `by_root` has the positions there of the senders' own
// offers, by their reply's nearest ancestor that isn't a reply.
pub type Replies {
  pub readonly remarks: List<Remark>,
  headings: List<Heading>,
  parents: List<Size?>,
  by_root: Map<Size, List<Size>>,
}

fn find_remarks(entries: [[u8]], headings: [Heading], aliases: Aliases) -> List<Remark> {
  var remarks = List<Remark>()
  for reply, message in headings {
    if message.kind is not :reply { continue }
    body = mailbox.read_body(entries[reply], aliases) else continue
    for finding in offers.find(body.text, body.is_utf8, message.sender, aliases) {
      remarks.push(Remark { reply, finding })
    }
  }

  remarks
}

fn group_by_root(remarks: [Remark], roots: [Size?]) -> Map<Size, List<Size>> {
  var by_root = Map<Size, List<Size>>()
  for position, remark in remarks {
    if remark.finding is :own(_) and roots[remark.reply] is some(root) {
      by_root.get_or_insert(root, []).push(position)
    }
  }

  by_root
}

pub fn read(entries: [[u8]], aliases: Aliases) -> Replies {
  headings = entries.map(entry => mail.read_heading(mailbox.cut_separator(entry).1))
  parents = threads.find_parents(headings)
  remarks = find_remarks(entries, headings, aliases)
  by_root = group_by_root(remarks, threads.find_roots(headings, parents))
  Replies { remarks, headings, parents, by_root }
}

// Returns the positions of the offers that this message gets if it's a patch, in order. Those are
// the ones in reply to it or to its cover letter.
pub fn Replies.offers_to(self, index: Size) -> List<Size> {
  var positions = List<Size>()
  if @headings[index].kind is not :other { return positions }

  if @by_root.get(index) is some(group) { positions.extend(group) }
  if @parents[index] is some(parent)
      and @headings[parent].kind is :cover_letter
      and @by_root.get(parent) is some(group) {
    positions.extend(group)
  }

  positions.sort()
  positions
}

pub fn Replies.offer_at(self, position: Size) -> read Offer {
  :own(offer) = @remarks[position].finding else panic("only offers are grouped by root")
  offer
}
