// One mail: finds the part that holds its text, and normalizes that where it lies.
import system
import extra/mime
import ./aliases { Aliases }
import ./patch

// Why a mail had to be left as it was.
pub table Obstacle | message: Str {
  no_text          | "it doesn't begin with plain text"
  undecodable      | "its text can't be decoded"
}

pub data Rename { spelling: List<u8>, canonical_key: Text }
pub data Normalized { bytes: List<u8>, renames: List<Rename>, unknown: List<List<u8>> }

fn normalize_text(text: [u8], aliases: Aliases) -> Normalized {
  patch.Normalized { bytes, scan } = patch.normalize(text, aliases)
  renames = scan.renames.map(rename => Rename {
    spelling: copy text[rename.start..rename.end],
    canonical_key: rename.replacement,
  })

  Normalized { bytes, renames, unknown: scan.unknown }
}

// The commit message is in the first part, whether the patch is inline or attached.
fn first_part(part: mime.Part) -> read mime.Part {
  if part.is_multipart and not part.parts.is_empty() { first_part(part.parts[0]) } else { part }
}

pub fn normalize(mail: [u8], aliases: Aliases) -> Normalized {
  // Like git, this reads a malformed or truncated mail as far as it goes.
  (root, _) = mime.parse(mail, mime.Limits { max_header_bytes: system.no_limit })
  part = first_part(root)
  content_type = part.headers.content_type()
  if not content_type.starts_with("text/") or content_type == "text/html" { fail Obstacle.no_text }

  body = match part.headers.transfer_encoding() {
    :identity => normalize_text(part.body, aliases)
    else => fail Obstacle.undecodable
  }

  Normalized { ..body, bytes: concat([mail[..part.body_start], body.bytes, mail[part.end..]]) }
}
