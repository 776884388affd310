// What a mail's header says about who sent it, and about its place in a thread.
import extra/mime
import ./parts

// What a message's subject makes it.
pub type Kind = reply | cover_letter | other

// `version` is a number's digits, however many, without leading zeros. `sender` is in lowercase,
// and is none unless the From field has just one address.
pub data Heading {
  kind: Kind,
  version: List<u8>,
  id: List<u8>?,
  in_reply_to: List<u8>?,
  sender: List<u8>?,
}

// Returns what's in the first <…>.
pub fn first_bracketed(text: [u8]) -> [u8]? {
  claim if text.find('<') is some(open) and text[open + 1..].find('>') is some(size) {
    result == some(text[open + 1..open + 1 + size])
  } else {
    result is none
  }

  (inside, some(_)) = (try text.cut('<').1).cut('>') else return none
  inside
}

fn is_numbered_zero(tag: [u8]) -> Bool {
  (number, some(total)) = (tag.words().last() else return false).cut('/') else return false
  not number.is_empty()
    and number.all(byte => byte == '0')
    and not total.is_empty()
    and total.all(byte => byte.is_digit())
}

// Returns what's in each of the [tags] that begin a subject, and the rest of it.
fn cut_tags(subject: [u8]) -> (List<[u8]>, [u8]) {
  var tags = List<[u8]>(), rest = subject.trim_start()
  while rest.strip_prefix("[") is some(opened) and opened.cut(']') is (tag, some(after)) {
    tags.push(tag)
    rest = after.trim_start()
  }

  (tags, rest)
}

fn kind_of(tags: [[u8]], rest: [u8]) -> Kind {
  if rest.first_items(3).equals_no_case_ascii("re:") { return :reply }
  if tags.any(is_numbered_zero) { :cover_letter } else { :other }
}

const digits = ascii_set("0123456789")

// The last number that's just after a v or a V, or else 1.
fn version_of(tags: [[u8]]) -> List<u8> {
  var number = "1".bytes
  for tag in tags {
    for at in 1..tag.size {
      if tag[at - 1] is 'v' | 'V' and tag[at].is_digit() { number = tag[at..tag.skip(at, digits)] }
    }
  }

  copy number.trim_start_chars("0")
}

fn read_id(headers: mime.Headers, field: Str) -> List<u8>? {
  value = try headers.get(field)
  copy (try first_bracketed(value))
}

fn read_sender(headers: mime.Headers) -> List<u8>? {
  fields = headers.get_all("from")
  [from] = fields else return none
  senders = mime.parse_mailboxes_strict(from) catch _ { return none }
  [sender] = senders else return none

  // extra/mime reads two mailboxes with no comma between them as one.
  separated = mime.parse_mailboxes_lossy(from.replace(">", ">,"))
  if sender.address.is_empty() or separated.count(it => it.address.has('@')) > 1 { return none }
  sender.address.bytes.lower_ascii()
}

fn read(headers: mime.Headers) -> Heading {
  subject = headers.get_text("subject") else ""
  (tags, rest) = cut_tags(subject)
  Heading {
    kind: kind_of(tags, rest),
    version: version_of(tags),
    id: read_id(headers, "message-id"),
    in_reply_to: read_id(headers, "in-reply-to"),
    sender: read_sender(headers),
  }
}

pub fn of_mail(mail: [u8]) -> Heading { read(mime.Headers.parse(parts.below_old_separators(mail))) }
