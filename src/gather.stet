// Copies trailers from replies onto the patches that they answer.
import ./aliases { Aliases }
import ./mail
import ./mailbox { Normalized, cut_separator }
import ./offers { Offer, Verdict }
import ./patch
import ./replies { Remark }
import ./summary { Summary }
import ./trailers

// How a patch answers an offer. It says nothing of one that it already has.
type Answer = silent | added | refused

table answer_for(verdict: Verdict, are_lines_added: Bool) -> Answer {
  :held     | _    => :silent
  :repeated | true => :silent
  :new      | true => :added
  _         | _    => :refused
}

// `bytes` is none if the patch stays as it is. `answers` has one for each offer.
data Extended { bytes: List<u8>?, answers: List<Answer> }

// Returns none if the entry isn't a patch.
fn extend(entry: [u8], offered: [read Offer], aliases: Aliases) -> Extended? {
  refusal = Extended { bytes: none, answers: List.filled(offered.size, Answer.refused) }
  body = mailbox.read_body(entry, aliases) else return refusal
  if not mail.has_patch(cut_separator(entry).1, body) { return none }
  message = body.text[..patch.message_end(body.text)]
  paragraph = trailers.final_lines(message, aliases) else return refusal

  verdicts = offers.judge(offered, paragraph, body.is_utf8, aliases)
  var new_lines = List<List<u8>>()
  for index, offer in offered {
    if verdicts[index] is :new { new_lines.push(offer.line()) }
  }

  // They're added all at once or not at all. One by one would take quadratic time, and a line that
  // was refused might fit below a later one, so that a second run added it.
  bytes = if new_lines.is_empty() { none } else { mailbox.add_lines(entry, new_lines, aliases) }
  Extended { bytes, answers: verdicts.map(verdict => answer_for(verdict, bytes is not none)) }
}

// What the patches made of one remark. `spoken` has each patch's number and its answer, unless
// that's silent.
data Reception { reaches_patch: Bool = false, spoken: List<(Int, Answer)> = [] }

fn Reception.add(edit self, patch_number: Int, answer: Answer) {
  @reaches_patch = true
  if answer is not :silent { @spoken.push((patch_number, answer)) }
}

fn report(edit summary: Summary, remark: Remark, reception: Reception) {
  reply_number = remark.reply + 1
  match remark.finding {
    :not_own(key) => summary.add_outcome(reply_number, :not_own(key))
    :unknown(spelling) => summary.add_outcome(reply_number, :unknown(spelling))
    :own(offer) if not reception.reaches_patch =>
      summary.add_outcome(reply_number, :no_patch(offer.key))
    :own(offer) => for (number, answer) in reception.spoken {
      summary.add_outcome(
        reply_number,
        if answer is :added { :added(offer.key, number) } else { :refused(offer.key, number) },
      )
    }
  }
}

// Normalizes a mailbox, and then gathers.
pub fn normalize(file: [u8], aliases: Aliases) -> Normalized {
  normalized = mailbox.normalize(file, aliases)
  entries = mailbox.split(normalized.bytes)
  if entries.is_empty() { return normalized }

  found = replies.read(entries, aliases)
  var bytes = List<u8>(), sizes = List<Size>(), summary = normalized.summary
  var receptions = List.filled(found.remarks.size, Reception {})
  for index, entry in entries {
    positions = found.offers_to(index)
    offered = positions.map(position => found.offer_at(position))
    extended = if offered.is_empty() { none } else { extend(entry, offered, aliases) }
    var written = entry
    if extended is some(it) {
      for at, answer in it.answers { receptions[positions[at]].add(index + 1, answer) }
      if it.bytes is some(longer) { written = longer }
    }

    bytes.extend(written)
    sizes.push(written.size)
    if mailbox.has_length_field(cut_separator(entry).1) {
      summary.add_growth(index + 1, written.size - entry.size)
    }
  }

  mailbox.check_nothing_merged(bytes, sizes)
  for position, remark in found.remarks { report(edit summary, remark, receptions[position]) }
  Normalized { bytes, summary }
}
