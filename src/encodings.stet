// How a MIME part's body is written, and decoding it.
import codec
import extra/mime
import ./flowed
import ./obstacles { Obstacle }
import ./quoted_printable

pub type Encoding = plain | base64 | quoted_printable

// How a decoded text is to be read. A mail that names no character set is taken for UTF-8.
pub data Format { is_utf8: Bool, wrapping: flowed.Wrapping? }

fn parameter(part: mime.Part, name: Str) -> Text? {
  part.headers.param_lossy("content-type", name)?.lower_ascii()
}

fn charset(part: mime.Part) -> Text { parameter(part, "charset") else "utf-8" }

pub fn read_encoding(part: mime.Part) -> Encoding {
  name = charset(part)
  if name.starts_with("utf-16") or name.starts_with("utf-32") { fail Obstacle.undecodable }

  match part.headers.transfer_encoding() {
    :identity => :plain
    :base64 => :base64
    :quoted_printable => :quoted_printable
    :uuencode | :unknown => fail Obstacle.undecodable
  }
}

pub fn read_format(part: mime.Part) -> Format {
  is_utf8 = charset(part) is "utf-8" | "utf8"
  if parameter(part, "format") != "flowed" { return Format { is_utf8, wrapping: none } }
  deletes_space = parameter(part, "delsp") == "yes"
  Format { is_utf8, wrapping: if deletes_space { :deletes_space } else { :keeps_space } }
}

pub spec fn decoded(body: [u8], encoding: Encoding) -> [u8]? {
  match encoding {
    :plain => some(body)
    :base64 => codec.base64_decoded_across_spaces(body)
    :quoted_printable => some(quoted_printable.text_of(body))
  }
}

pub fn decode(body: [u8], encoding: Encoding) -> List<u8> {
  claim if succeeds { decoded(body, encoding) == some(result) }

  match encoding {
    :plain => copy body
    :base64 => codec.from_base64_wrapped(body) else fail Obstacle.undecodable
    :quoted_printable => quoted_printable.decode(body).text
  }
}
