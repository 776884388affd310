// Copies trailers from replies onto the patches that they answer.
//
// Each line of a reply that matters is a `Finding`. If it can go to no patch, `objection_to` says
// why. Otherwise each patch that it answers gives it a `Verdict`. Either way, the summary gets an
// `Outcome`.
import ./additions
import ./aliases { Aliases }
import ./content_length { has_length_field }
import ./entries { check_nothing_merged, mail_of, split }
import ./mail_text
import ./mailbox { Normalized }
import ./offers { Offer, Verdict }
import ./patch
import ./replies { Replies }
import ./summary { Outcome, Summary }
import ./trailers

// ## Which offers go to which patches

// What a patch judges its offers by. `message` is its commit message, decoded and unwrapped.
type Patch = skipped | readable(message: List<u8>, is_utf8: Bool)

spec fn is_read_from(target: Patch, entry: [u8], aliases: Aliases) -> Bool {
  if target is :readable(message, _) {
    mailbox.read_body(entry, aliases) is some(body)
      and message == body.text[..patch.message_end(body.text)]
  }
}

// Returns none if the entry isn't a patch.
fn read_patch(entry: [u8], aliases: Aliases) -> Patch? {
  claim if result is some(it) { is_read_from(it, entry, aliases) }

  body = mailbox.read_body(entry, aliases) else return :skipped
  if not mail_text.has_patch(mail_of(entry), body) { return none }
  :readable(copy body.text[..patch.message_end(body.text)], body.is_utf8)
}

// Returns why no patch is given this remark. If there are several reasons, it's the first of these.
fn objection_to(position: Size, answers_patch: Bool, found: Replies) -> Outcome? {
  claim if result is none { found.is_sure(position) }

  remark = found.remarks[position]
  match remark.finding {
    :unknown(spelling) => :unknown(spelling)
    :not_own(key) => :not_own(key)
    :own(offer) if not answers_patch => :no_patch(offer.key)
    :own(offer) if found.other_patches[remark.reply] is some(reply) =>
      :other_patch(offer.key, reply + 1)
    :own(offer) if offer.is_continued => :continued(offer.key)
    :own(_) => none
  }
}

// `patches` has an item for each entry, which is none unless it's a patch that an offer answers.
// `objections` has one for each remark.
data Routing { patches: List<Patch?>, objections: List<Outcome?> }

spec fn Routing.fits(self, entries: [[u8]], found: Replies, aliases: Aliases) -> Bool {
  @patches.size == entries.size
    and (every index, it in @patches {
      if it is some(target) { is_read_from(target, entries[index], aliases) }
    })
    and every position, it in @objections { it is not none or found.is_sure(position) }
}

fn route(entries: [[u8]], found: Replies, aliases: Aliases) -> Routing {
  claim result.fits(entries, found, aliases)

  var patches = List<Patch?>(), answers_patch = List.filled(found.remarks.size, false)
  for index, entry in entries {
    positions = found.offers_to(index)
    patches.push(if positions.is_empty() { none } else { read_patch(entry, aliases) })
    if patches[index] is not none {
      for position in positions { answers_patch[position] = true }
    }
  }

  objections = List.filled_by(answers_patch.size, at => objection_to(at, answers_patch[at], found))
  Routing { patches, objections }
}

// ## What one patch makes of them

// `bytes` is none if the patch stays as it is. `verdicts` has one for each offer.
data Extended { bytes: List<u8>?, verdicts: List<Verdict> }

// Whether the entry isn't skipped, its final paragraph is all trailers, and none of those has this
// offer's key and address.
spec fn lacks(entry: [u8], offer: Offer, aliases: Aliases) -> Bool {
  mailbox.read_body(entry, aliases) is some(body)
    and trailers.final_lines(body.text[..patch.message_end(body.text)], aliases) is some(paragraph)
    and not offers.is_held(offer, paragraph, aliases)
}

// Whether `written` is the entry with a line for each of these offers. It lacked them all, and none
// has a control character but tabs.
spec fn gains(entry: [u8], taken: [Offer], written: [u8], aliases: Aliases) -> Bool {
  opaque

  additions.is_extended(entry, taken.map(offer => offer.spelled()), written)
    and (every offer in taken { lacks(entry, offer, aliases) })
    and (every offer in taken { offers.is_free_of_controls(offer.value) })
    and every later in 0..taken.size {
      every earlier in 0..later {
        taken[earlier].key != taken[later].key or taken[earlier].address != taken[later].address
      }
    }
}

fn extend(entry: [u8], target: Patch, offered: [read Offer], aliases: Aliases) -> Extended {
  proved require is_read_from(target, entry, aliases)
  claim if result.bytes is some(written) {
    any taken: List<Offer> {
      gains(entry, taken, written, aliases) and every offer in taken {
        any it in offered { it == offer }
      }
    }
  }

  refusal = Extended { bytes: none, verdicts: List.filled(offered.size, Verdict.unwritable) }
  :readable(message, is_utf8) = target else return refusal
  paragraph = trailers.final_lines(message, aliases) else return refusal

  verdicts = offers.judge(offered, paragraph, is_utf8, aliases)
  var new_lines = List<List<u8>>()
  spec var taken = List<Offer>()
  for index, offer in offered {
    invariant new_lines == taken.map(it => it.spelled()) and taken.size <= index
    invariant every it in taken {
      any earlier in 0..index { verdicts[earlier] is :new and offered[earlier] == it }
    }

    if verdicts[index] is :new {
      new_lines.push(offer.line())
      spec taken = taken + [offer]
    }
  }

  // They're added all at once or not at all. One by one would take quadratic time, and a line that
  // was refused might fit below a later one, so that a second run added it.
  bytes = if new_lines.is_empty() {
    none
  } else {
    additions.add_to_entry(entry, new_lines, aliases)
  }

  prove if bytes is some(written) { gains(entry, taken, written, aliases) }

  if bytes is not none { return Extended { bytes, verdicts } }

  // No line went in, so it has refused every offer that it didn't already have.
  Extended { bytes, verdicts: verdicts.map(it => if it is :held { it } else { :unwritable }) }
}

// ## The whole mailbox

// Whether `written` is this entry as it was, or with trailers that it lacked, each of which its own
// sender gave in reply to it or to its cover letter.
spec fn is_gathered(
  entry: [u8],
  index: Int,
  written: [u8],
  found: Replies,
  aliases: Aliases,
) -> Bool {
  opaque

  written == entry or any taken: List<Offer> {
    gains(entry, taken, written, aliases) and every offer in taken { found.has_offer(offer, index) }
  }
}

// Returns the entry with the offers that it takes, or none if it stays as it is. `answers` has a
// list for each remark, of the patches that took or refused it, by number. Nothing is said of an
// offer if the patch has its trailer, or gains that from an earlier one.
fn gather_into(
  entries: [[u8]],
  index: Size,
  found: Replies,
  routing: Routing,
  edit answers: List<List<(Int, Verdict)>>,
  aliases: Aliases,
) -> List<u8>? {
  proved require index < entries.size, routing.fits(entries, found, aliases)
  claim is_gathered(entries[index], index, result else entries[index], found, aliases)

  target = try routing.patches[index]
  positions = found.offers_to(index).filter(position => routing.objections[position] is none)
  offered = positions.map(position => found.offer_at(position))
  Extended { bytes, verdicts } = extend(entries[index], target, offered, aliases)
  for at, verdict in verdicts {
    if verdict is :new | :unwritable { answers[positions[at]].push((index + 1, verdict)) }
  }

  bytes
}

fn report(
  edit summary: Summary,
  found: Replies,
  routing: Routing,
  answers: [List<(Int, Verdict)>],
) {
  for position, remark in found.remarks {
    if routing.objections[position] is some(it) { summary.add_outcome(remark.reply + 1, it) }
    for (number, verdict) in answers[position] {
      key = found.offer_at(position).key
      outcome: Outcome = if verdict is :new { :added(key, number) } else { :refused(key, number) }
      summary.add_outcome(remark.reply + 1, outcome)
    }
  }
}

// Normalizes a mailbox, and then gathers.
pub fn normalize(file: [u8], aliases: Aliases) -> Normalized {
  // Each normalized entry is written once and in order, and none is split or merged.
  claim if succeeds {
    plain = mailbox.normalize(file, aliases).bytes
    entries = split(plain)
    if entries.is_empty() {
      result.bytes == plain
    } else {
      found = replies.read(entries, aliases)
      any output: List<List<u8>> {
        result.bytes == output.flat_map(it => it)
          and split(result.bytes).map(it => it.size) == output.map(it => it.size)
          and output.size == entries.size
          and every index, entry in entries {
            is_gathered(entry, index, output[index], found, aliases)
          }
      }
    }
  }

  normalized = mailbox.normalize(file, aliases)
  entries = split(normalized.bytes)
  if entries.is_empty() { return normalized }

  found = replies.read(entries, aliases)
  routing = route(entries, found, aliases)
  var bytes = List<u8>(), sizes = List<Size>(), summary = normalized.summary
  var answers = List.filled(found.remarks.size, List<(Int, Verdict)>())
  spec var output = List<List<u8>>()
  for index, entry in entries {
    invariant output.size == index and bytes == output.flat_map(it => it)
    invariant sizes == output.map(it => it.size)
    invariant every at in 0..index { is_gathered(entries[at], at, output[at], found, aliases) }

    extended = gather_into(entries, index, found, routing, edit answers, aliases)
    written = if extended is some(longer) { longer[..] } else { entry }
    bytes.extend(written)
    sizes.push(written.size)
    spec output = output + [written]
    if has_length_field(mail_of(entry)) { summary.add_growth(index + 1, written.size - entry.size) }
  }

  _ = check_nothing_merged(bytes, sizes)
  report(edit summary, found, routing, answers)
  Normalized { bytes, summary }
}
