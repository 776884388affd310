// Why a second run leaves each entry as it is.
part of mailbox

proof fn rewrites_once(sent: [u8], written: [u8], aliases: Aliases) {
  require written == rewritten(sent, aliases), is_read_alike(sent, written)
  claim rewritten(written, aliases) == written

  if written != sent
      and normalized_mail(sent, aliases) is some(once)
      and normalized_mail(written, aliases) is some(twice) {
    (separator, message) = cut_separator(sent)
    mail.second_run_changes_nothing(message, aliases)
    prove written[separator.size..] == once.bytes
    prove cut_separator(written).1 == once.bytes
    prove mail.normalize(message, aliases) returns it and it.bytes == once.bytes
    prove twice.bytes == once.bytes
  }
}

proof fn rewrites_all_once(sent: [[u8]], found: [[u8]], aliases: Aliases) {
  require are_read_alike(sent, found, aliases)
  claim found.flat_map(entry => rewritten(entry, aliases)) == found.flat_map(entry => entry)

  prove every index, entry in found { rewritten(entry, aliases) == entry } by {
    rewrites_once(sent[index], entry, aliases)
  }
}
