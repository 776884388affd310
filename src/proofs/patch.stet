// Why a second run finds the same commit message.
part of patch

proof fn safe_key_ends_no_message(line: [u8]) {
  require trailers.has_safe_key(line)
  claim not is_patch_start(line) and not is_signature_start(line)
}

proof fn normalizes_once(body: [u8], aliases: Aliases) {
  require trailers.drops_nothing(message_lines(body), aliases)
  claim is_normalized(normalized(body, aliases), aliases)

  lines = lines_of(body)
  size = message_size(lines)
  message = trailers.normalized(message_lines(body), aliases)
  after = message + lines[size..]
  trailers.keeps_lines(message_lines(body), aliases)
  prove after.size == lines.size
  prove every index in 0..lines.size {
    is_patch_start(after[index].content) == is_patch_start(lines[index].content)
      and is_signature_start(after[index].content) == is_signature_start(lines[index].content)
  } by {
    if after[index] != lines[index] {
      prove index < size
        and after[index] == message[index]
        and message_lines(body)[index] == lines[index]
      safe_key_ends_no_message(after[index].content)
    }
  }

  prove are_lines(after)
  lines_of_joined(after)
  prove message_size(after) == size
  prove after[..size] == message
  trailers.normalizes_once(message_lines(body), aliases)
}
