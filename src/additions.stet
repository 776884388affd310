// Adds lines at the end of a mail's final paragraph, in the mail's own encoding.
import ./aliases { Aliases }
import ./base64
import ./content_length { has_length_field }
import ./encodings { decode }
import ./entries { cut_separator, relies_on_length, would_split }
import ./flowed
import ./mail
import ./mail_text { find_text, line_ending, old_and_new_text, text_part, text_stays }
import ./obstacles { Obstacle }
import ./patch
import ./quoted_printable

// Whether the mail's decoded text has gained just these lines, nothing around it has changed, and
// extra/mime finds it where it was.
spec fn is_inserted(sent: [u8], new_lines: [[u8]], written: [u8]) -> Bool {
  text_part(sent) is some(part)
    and old_and_new_text(sent, part, written) is some((text, new_text))
    and patch.is_extended(text, new_lines, new_text)
    and text_stays(sent, written)
}

// Returns the mail with new lines at the end of its final paragraph, unless they'd be misread.
fn add_to_mail(mail: [u8], new_lines: [List<u8>]) -> List<u8> {
  claim if succeeds { is_inserted(mail, new_lines, result) }

  part = find_text(mail)
  (sent, newline) = (part.body(mail), part.newline(mail))
  text = decode(sent, part.encoding)
  insertion =
    patch.place_lines(text, new_lines, if text.has('\n') { line_ending(text) } else { newline })
  new_text = insertion.apply(text)
  body = match part.encoding {
    :plain => copy new_text
    :base64 => base64.rewrite(sent, new_text, newline)
    :quoted_printable =>
      quoted_printable.decode(sent).insert(insertion.at, insertion.bytes, newline)
  }

  bytes = part.replace(mail, body) else fail Obstacle.misread
  if decode(body, part.encoding) != new_text { fail Obstacle.misread }

  // A flowed line that ends with a space would take in the new one below it.
  if part.format.wrapping is some(wrapping) {
    unwrapped = flowed.unwrap(text, wrapping)
    wanted = patch.place_lines(unwrapped, new_lines, "\n").apply(unwrapped)
    if flowed.unwrap(new_text, wrapping) != wanted { fail Obstacle.wrapped }
  }

  bytes
}

// Whether `written` is the entry's own separator line, and its mail with these lines added.
pub spec fn is_extended(entry: [u8], new_lines: [[u8]], written: [u8]) -> Bool {
  (separator, message) = cut_separator(entry)
  written.starts_with(separator) and is_inserted(message, new_lines, written[separator.size..])
}

// Returns a normalized entry with new lines at the end of its final paragraph. It's none if they
// would be misread, or would do something that gets a mail skipped.
pub fn add_to_entry(entry: [u8], new_lines: [List<u8>], aliases: Aliases) -> List<u8>? {
  claim if result is some(written) { is_extended(entry, new_lines, written) }

  (separator, message) = cut_separator(entry)
  if has_length_field(message) and relies_on_length(entry) { return none }
  extended = add_to_mail(message, new_lines) catch _ { return none }
  again = mail.normalize(extended, aliases) catch _ { return none }
  if again.bytes != extended or would_split(separator, extended) { return none }
  concat([separator, extended])
}
