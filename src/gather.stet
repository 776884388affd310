// Copies trailers from replies onto the patches that they answer.
import ./aliases { Aliases }
import ./mail
import ./mailbox { Normalized, cut_separator }
import ./offers { Offer, Verdict }
import ./patch
import ./replies { Replies }
import ./summary { Summary }
import ./trailers

// How a patch answers an offer. It says nothing of one that it already has.
type Answer = silent | added | refused

table answer_for(verdict: Verdict, are_lines_added: Bool) -> Answer {
  :held     | _    => :silent
  :repeated | true => :silent
  :new      | true => :added
  _         | _    => :refused
}

// `bytes` is none if the patch stays as it is. `answers` has one for each offer.
data Extended { bytes: List<u8>?, answers: List<Answer> }

// Whether the entry isn't skipped, its final paragraph is all trailers, and none of those has this
// offer's key and address.
spec fn lacks(entry: [u8], offer: Offer, aliases: Aliases) -> Bool {
  mailbox.read_body(entry, aliases) is some(body)
    and trailers.final_lines(body.text[..patch.message_end(body.text)], aliases) is some(paragraph)
    and not offers.is_held(offer, paragraph, aliases)
}

// Whether `written` is the entry with a line for each of these offers. It lacked them all, and none
// has a control character but tabs.
spec fn gains(entry: [u8], taken: [Offer], written: [u8], aliases: Aliases) -> Bool {
  opaque

  mailbox.is_extended(entry, taken.map(offer => offer.spelled()), written)
    and (every offer in taken { lacks(entry, offer, aliases) })
    and (every offer in taken { offers.is_free_of_controls(offer.value) })
    and every later in 0..taken.size {
      every earlier in 0..later {
        taken[earlier].key != taken[later].key or taken[earlier].address != taken[later].address
      }
    }
}

// Returns none if the entry isn't a patch.
fn extend(entry: [u8], offered: [read Offer], aliases: Aliases) -> Extended? {
  claim if result?.bytes is some(written) {
    any taken: List<Offer> {
      gains(entry, taken, written, aliases) and every offer in taken {
        any it in offered { it == offer }
      }
    }
  }

  refusal = Extended { bytes: none, answers: List.filled(offered.size, Answer.refused) }
  body = mailbox.read_body(entry, aliases) else return refusal
  if not mail.has_patch(cut_separator(entry).1, body) { return none }
  message = body.text[..patch.message_end(body.text)]
  paragraph = trailers.final_lines(message, aliases) else return refusal

  verdicts = offers.judge(offered, paragraph, body.is_utf8, aliases)
  var new_lines = List<List<u8>>()
  spec var taken = List<Offer>()
  for index, offer in offered {
    invariant new_lines == taken.map(it => it.spelled()) and taken.size <= index
    invariant every it in taken {
      any earlier in 0..index { verdicts[earlier] is :new and offered[earlier] == it }
    }

    invariant every later in 0..taken.size {
      every earlier in 0..later {
        taken[earlier].key != taken[later].key or taken[earlier].address != taken[later].address
      }
    }

    if verdicts[index] is :new {
      prove every it in taken { it.key != offer.key or it.address != offer.address }
      prove lacks(entry, offer, aliases)
      new_lines.push(offer.line())
      spec taken = taken + [offer]
    }
  }

  // They're added all at once or not at all. One by one would take quadratic time, and a line that
  // was refused might fit below a later one, so that a second run added it.
  bytes = if new_lines.is_empty() { none } else { mailbox.add_lines(entry, new_lines, aliases) }
  prove if bytes is some(written) { gains(entry, taken, written, aliases) }
  prove every offer in taken {
    any it in offered { it == offer }
  }

  Extended { bytes, answers: verdicts.map(verdict => answer_for(verdict, bytes is not none)) }
}

// What the patches made of one remark. `spoken` has each patch's number and its answer, unless
// that's silent.
data Reception { reaches_patch: Bool = false, spoken: List<(Int, Answer)> = [] }

fn report(edit summary: Summary, found: Replies, position: Size, reception: Reception) {
  remark = found.remarks[position]
  reply_number = remark.reply + 1
  match remark.finding {
    :not_own(key) => summary.add_outcome(reply_number, :not_own(key))
    :unknown(spelling) => summary.add_outcome(reply_number, :unknown(spelling))
    :own(offer) if not reception.reaches_patch =>
      summary.add_outcome(reply_number, :no_patch(offer.key))
    :own(offer) => match found.doubt_about(position) {
      some(:other_patch(reply)) =>
        summary.add_outcome(reply_number, :other_patch(offer.key, reply + 1))
      some(:continued) => summary.add_outcome(reply_number, :continued(offer.key))
      none => for (number, answer) in reception.spoken {
        summary.add_outcome(
          reply_number,
          if answer is :added { :added(offer.key, number) } else { :refused(offer.key, number) },
        )
      }
    }
  }
}

// Whether `written` is this entry as it was, or with trailers that it lacked, each of which its own
// sender gave in reply to it or to its cover letter.
spec fn is_gathered(
  entry: [u8],
  index: Int,
  written: [u8],
  found: Replies,
  aliases: Aliases,
) -> Bool {
  opaque

  written == entry or any taken: List<Offer> {
    gains(entry, taken, written, aliases) and every offer in taken { found.has_offer(offer, index) }
  }
}

// Returns the entry with the offers that it takes, or none if it stays as it is.
fn gather_into(
  entry: [u8],
  index: Size,
  found: Replies,
  edit receptions: List<Reception>,
  aliases: Aliases,
) -> List<u8>? {
  claim is_gathered(entry, index, result else entry, found, aliases)

  positions = found.offers_to(index)
  if positions.is_empty() { return none }
  sure = positions.filter(position => found.doubt_about(position) is none)
  offered = sure.map(position => found.offer_at(position))
  extended = try extend(entry, offered, aliases)
  for position in positions { receptions[position].reaches_patch = true }
  for at, answer in extended.answers {
    if answer is not :silent { receptions[sure[at]].spoken.push((index + 1, answer)) }
  }

  extended.bytes
}

// Normalizes a mailbox, and then gathers.
pub fn normalize(file: [u8], aliases: Aliases) -> Normalized {
  // Each normalized entry is written once and in order, and none is split or merged.
  claim if succeeds {
    plain = mailbox.normalize(file, aliases).bytes
    entries = mailbox.split(plain)
    if entries.is_empty() {
      result.bytes == plain
    } else {
      found = replies.read(entries, aliases)
      any output: List<List<u8>> {
        result.bytes == output.flat_map(it => it)
          and mailbox.split(result.bytes).map(it => it.size) == output.map(it => it.size)
          and output.size == entries.size
          and every index, entry in entries {
            is_gathered(entry, index, output[index], found, aliases)
          }
      }
    }
  }

  normalized = mailbox.normalize(file, aliases)
  entries = mailbox.split(normalized.bytes)
  if entries.is_empty() { return normalized }

  found = replies.read(entries, aliases)
  var bytes = List<u8>(), sizes = List<Size>(), summary = normalized.summary
  var receptions = List.filled(found.remarks.size, Reception {})
  spec var output = List<List<u8>>()
  for index, entry in entries {
    invariant output.size == index and bytes == output.flat_map(it => it)
    invariant sizes == output.map(it => it.size)
    invariant every at in 0..index { is_gathered(entries[at], at, output[at], found, aliases) }

    extended = gather_into(entry, index, found, edit receptions, aliases)
    written = if extended is some(longer) { longer[..] } else { entry }
    bytes.extend(written)
    sizes.push(written.size)
    spec output = output + [written]
    if mailbox.has_length_field(cut_separator(entry).1) {
      summary.add_growth(index + 1, written.size - entry.size)
    }
  }

  _ = mailbox.check_nothing_merged(bytes, sizes)
  for position, reception in receptions { report(edit summary, found, position, reception) }
  Normalized { bytes, summary }
}
