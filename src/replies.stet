// What a mailbox's replies say, and to whom. A message is known by its index in the mailbox.
import ./aliases { Aliases }
import ./entries { mail_of }
import ./heading { Heading }
import ./mailbox
import ./offers { Finding, Offer }
import ./parts
import ./threads

pub data Remark { reply: Size, finding: Finding }

// `remarks` are in order of reply and line. `roots` has each reply's nearest ancestor that isn't a
// reply. `other_patches` has the nearest reply with a patch of its own, if there's one from it up
// to its root. `by_root` has the positions of the senders' own offers among the remarks.
pub type Replies {
  pub readonly remarks: List<Remark>,
  pub readonly headings: List<Heading>,
  pub readonly parents: List<Size?>,
  pub readonly roots: List<Size?>,
  pub readonly other_patches: List<Size?>,
  by_root: Map<Size, List<Size>>,
}
  claim @parents.size == @headings.size and @roots.size == @headings.size
  claim @other_patches.size == @headings.size
  claim every root: Size, position: Size {
    (@by_root.get(root) is some(group) and group.has(position))
      == is_offer_below(@remarks, @roots, position, root)
  }

spec fn is_offer_below(remarks: [Remark], roots: [Size?], position: Int, root: Int) -> Bool {
  remarks.get(position) is some(remark)
    and remark.finding is :own(_)
    and remark.reply < roots.size
    and roots[remark.reply] == root
}

// Whether this entry isn't skipped, and its text has this offer of its sender's own.
pub spec fn makes_offer(entry: [u8], sender: List<u8>?, offer: Offer, aliases: Aliases) -> Bool {
  mailbox.read_body(entry, aliases) is some(body)
    and offer.is_utf8 == body.is_utf8
    and offers.is_in(offer, offers.commit_lines(body.text), sender, aliases)
}

// Whether each offer among the remarks is one that its reply makes.
pub spec fn are_made(
  remarks: [Remark],
  entries: [[u8]],
  headings: [Heading],
  aliases: Aliases,
) -> Bool {
  every remark in remarks {
    remark.reply < entries.size
      and remark.reply < headings.size
      and headings[remark.reply].kind is :reply
      and if remark.finding is :own(offer) {
        makes_offer(entries[remark.reply], headings[remark.reply].sender, offer, aliases)
      }
  }
}

fn find_remarks(entries: [[u8]], headings: [Heading], aliases: Aliases) -> List<Remark> {
  require entries.size == headings.size
  claim are_made(result, entries, headings, aliases)

  var remarks = List<Remark>()
  for reply, message in headings {
    invariant are_made(remarks, entries, headings, aliases)

    if message.kind is not :reply { continue }
    body = mailbox.read_body(entries[reply], aliases) else continue
    findings = offers.find(body.text, body.is_utf8, message.sender, aliases)
    for finding in findings { remarks.push(Remark { reply, finding }) }
  }

  remarks
}

fn group_by_root(remarks: [Remark], roots: [Size?]) -> Map<Size, List<Size>> {
  claim every root: Size, position: Size {
    (result.get(root) is some(group) and group.has(position))
      == is_offer_below(remarks, roots, position, root)
  }

  var by_root = Map<Size, List<Size>>()
  for position, remark in remarks {
    invariant every root: Size, earlier: Size {
      (by_root.get(root) is some(group) and group.has(earlier))
        == (earlier < position and is_offer_below(remarks, roots, earlier, root))
    }

    if remark.finding is :own(_) and roots[remark.reply] is some(root) {
      by_root.get_or_insert(root, []).push(position)
    }
  }

  by_root
}

fn non_replies(headings: [Heading]) -> List<Bool> { headings.map(it => it.kind is not :reply) }

// This goes by lines alone, since a reply may be skipped, or have its patch in any part.
fn has_own_patch(entry: [u8]) -> Bool {
  parts.read_texts(mail_of(entry)).any(text => {
    text.split('\n').any(line => line.starts_with("diff -") or line.starts_with("+++ "))
  })
}

fn non_replies_and_replies_with_patch(entries: [[u8]], headings: [Heading]) -> List<Bool> {
  require entries.size == headings.size
  claim result.size == entries.size
  claim every index, entry in entries {
    result[index] == (headings[index].kind is not :reply or has_own_patch(entry))
  }

  List.filled_by(entries.size, at => headings[at].kind is not :reply or has_own_patch(entries[at]))
}

// Whether a climb from this message meets `other_patch` before any other reply with a patch. If
// that's none, it meets no such reply on the way to its root.
spec fn is_first_met(
  other_patch: Size?,
  root: Size?,
  is_stop: [Bool],
  parents: [Size?],
  index: Int,
) -> Bool {
  if (other_patch else root) is some(first) { threads.leads_to(is_stop, parents, index, first) }
}

fn find_other_patches(is_stop: [Bool], parents: [Size?], roots: [Size?]) -> List<Size?> {
  require parents.size == is_stop.size, roots.size == is_stop.size
  claim result.size == roots.size
  claim every index, it in result { is_first_met(it, roots[index], is_stop, parents, index) }

  first_stops = threads.find_roots(is_stop, parents)
  List.filled_by(roots.size, index => {
    if first_stops[index] == roots[index] { return none }
    some(first_stops[index] else panic("a climb stops at its root, if not before"))
  })
}

// Whether these are the headings, threads and offers of this mailbox.
pub spec fn Replies.are_of(self, entries: [[u8]], aliases: Aliases) -> Bool {
  @headings.size == entries.size
    and (every index, entry in entries {
      @headings[index] == heading.of_mail(mail_of(entry))
        and @parents[index] == threads.parent_of(@headings, index)
        and if @roots[index] is some(root) {
          threads.leads_to(non_replies(@headings), @parents, index, root)
        }
    })
    and (every index, it in @other_patches {
      is_stop = non_replies_and_replies_with_patch(entries, @headings)
      is_first_met(it, @roots[index], is_stop, @parents, index)
    })
    and are_made(@remarks, entries, @headings, aliases)
}

pub fn read(entries: [[u8]], aliases: Aliases) -> Replies {
  claim result.are_of(entries, aliases)

  headings = entries.map(entry => heading.of_mail(mail_of(entry)))
  parents = threads.find_parents(headings)
  roots = threads.find_roots(non_replies(headings), parents)
  other_patches =
    find_other_patches(non_replies_and_replies_with_patch(entries, headings), parents, roots)
  remarks = find_remarks(entries, headings, aliases)
  by_root = group_by_root(remarks, roots)
  Replies { remarks, headings, parents, roots, other_patches, by_root }
}

// Whether this remark is an offer of its sender's own, in reply to this message or to a cover
// letter that's its parent and has its version. Neither a reply nor a cover letter is ever answered
// itself.
pub spec fn Replies.is_offer_to(self, position: Int, index: Int) -> Bool {
  @headings.get(index)?.kind == :other
    and (is_offer_below(@remarks, @roots, position, index)
      or (@parents[index] is some(parent)
        and @headings.get(parent)?.kind == :cover_letter
        and @headings[parent].version == @headings[index].version
        and is_offer_below(@remarks, @roots, position, parent)))
}

// Whether this remark is an offer of its sender's own that has no continuation, and no reply from
// its own up to its root has a patch.
pub spec fn Replies.is_sure(self, position: Int) -> Bool {
  @remarks.get(position) is some(remark)
    and remark.finding is :own(offer)
    and not offer.is_continued
    and remark.reply < @other_patches.size
    and @other_patches[remark.reply] is none
}

// Whether this message may be given this offer.
pub spec fn Replies.has_offer(self, offer: Offer, index: Int) -> Bool {
  any position, remark in @remarks {
    remark.finding == :own(offer) and @is_offer_to(position, index) and @is_sure(position)
  }
}

// Returns the positions of the offers that this message gets if it's a patch, in order.
pub fn Replies.offers_to(self, index: Size) -> List<Size> {
  claim every position: Size { result.has(position) == @is_offer_to(position, index) }
  claim result.is_sorted()

  var positions = List<Size>()
  if @headings[index].kind is not :other { return positions }

  if @by_root.get(index) is some(group) { positions.extend(group) }
  if @parents[index] is some(parent)
      and @headings[parent].kind is :cover_letter
      and @headings[parent].version == @headings[index].version
      and @by_root.get(parent) is some(group) {
    positions.extend(group)
  }

  positions.sort()
  positions
}

pub fn Replies.offer_at(self, position: Size) -> read Offer {
  claim @remarks.get(position)?.finding == :own(result)

  :own(offer) = @remarks[position].finding else panic("only offers are grouped by root")
  offer
}
