// The tree of a mail's MIME parts, and the questions that look beyond its first.
import system
import extra/mime
import ./encodings { decode, read_encoding, read_format }
import ./flowed
import ./patch

const no_limits = mime.Limits { max_header_bytes: system.no_limit, max_parts: system.no_limit }

// A mail that has been through another mbox may begin with its old separator line, usually quoted.
// git reads past that, but extra/mime would find no header.
pub fn below_old_separators(mail: [u8]) -> [u8] {
  var rest = mail
  while rest.trim_start_chars(">").starts_with("From ")
      and mime.Headers.parse(rest).raw.is_empty() {
    rest = rest.cut('\n').1 else []
  }

  rest
}

// Like git, this reads a malformed or truncated mail as far as it goes.
pub fn parse(mail: [u8], max_depth: Int = no_limits.max_depth) -> mime.Part {
  mime.parse(below_old_separators(mail), mime.Limits { ..no_limits, max_depth }).0
}

fn is_divided(part: mime.Part) -> Bool { part.is_multipart and not part.parts.is_empty() }

// git puts the commit message in the first part, even with --attach.
pub fn first_part(part: mime.Part) -> read mime.Part {
  if is_divided(part) { first_part(part.parts[0]) } else { part }
}

// Visits this part and those inside it, in order, apart from multiparts that only hold others. An
// attached mail comes just before its own parts. `level` counts the parts that a part lies in.
fn for_each_part(part: mime.Part, level: Int, visit: fn(mime.Part, Int)) {
  if not is_divided(part) { visit(part, level) }
  for inner in part.parts { for_each_part(inner, level + 1, visit) }
}

// ## Looking for a patch
//
// What's found here gets a mail skipped, or makes it a patch, so it has to be something that
// `git am` could apply.

// This is none if the part can't be decoded.
fn read_contents(part: mime.Part) -> patch.Contents? {
  encoding = read_encoding(part) catch _ { return none }
  if encoding is :plain { return patch.contents(part.body) }  // This saves copying a whole diff.
  patch.contents(decode(part.body, encoding) catch _ { return none })
}

// Whether this part, or one inside it, has these contents. HTML is left out, since it's only a
// note's other form, whose --- line begins no patch. An attached mail is searched as it stands as
// well as part by part, since its header may be all the commit message that it has.
fn holds(part: mime.Part, contents: patch.Contents) -> Bool {
  var is_found = false
  for_each_part(part, 0, (it, _) => {
    if is_found or it.headers.content_type() == "text/html" { return }
    is_found = read_contents(it) == contents
  })

  is_found
}

fn holds_commit(part: mime.Part) -> Bool { holds(part, :message_and_patch) }

fn has_later_commit(part: mime.Part) -> Bool {
  is_divided(part) and (has_later_commit(part.parts[0]) or part.parts[1..].any(holds_commit))
}

pub fn is_patch_attached(root: mime.Part) -> Bool {
  is_divided(root) and read_contents(first_part(root)) == :no_patch and has_later_commit(root)
}

// With --attach and --no-stat, git writes no --- line, and puts the diff in a part of its own.
pub fn has_bare_patch(mail: [u8]) -> Bool { holds(parse(mail), :bare_patch) }

// ## Reading every part
//
// What's found here only holds a review back, or gets a message named, so it's worse to miss
// something than to find too much. HTML counts, and so does an attached mail that's encoded. A
// header doesn't, since its fields aren't text, though they look like trailers.

// A `depth` is how many more levels of parts may be read.
type Piece = text(List<u8>) | mail(bytes: List<u8>, depth: Int)

// This is none if the part can't be decoded, or is an attached mail whose own parts are read.
fn read_piece(part: mime.Part, depth: Int) -> Piece? {
  if not part.parts.is_empty() { return none }
  body = decode(part.body, read_encoding(part)) catch _ { return none }

  // extra/mime doesn't look inside an attached mail that's encoded.
  if depth > 0 and part.headers.content_type() is "message/rfc822" | "message/global" {
    return :mail(body, depth - 1)
  }

  wrapping = read_format(part).wrapping else return :text(body)
  :text(flowed.unwrap(body, wrapping))
}

// Pushes this mail's pieces last first, so that they're popped in order.
fn push_pieces(edit stack: List<Piece>, mail: [u8], depth: Int) {
  start = stack.size
  for_each_part(parse(mail, depth), 0, (part, level) => {
    piece = read_piece(part, depth - level) else return
    stack.push(piece)
  })

  stack[start..].reverse()
}

// Returns the decoded, unwrapped body of each part that can be decoded, in order and of any type.
// An attached mail gives its own parts, so no header is among them.
pub fn read_texts(mail: [u8]) -> List<List<u8>> {
  // Recursion would hold a decoded copy of each attached mail until all inside it had been read.
  var texts = List<List<u8>>(), stack = List<Piece>()
  push_pieces(edit stack, mail, no_limits.max_depth)
  while stack.pop() is some(piece) {
    match take piece {
      :text(text) => texts.push(text)
      :mail(bytes, depth) => push_pieces(edit stack, bytes, depth)
    }
  }

  texts
}
