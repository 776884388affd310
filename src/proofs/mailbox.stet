// Why a second run finds the entries that were written, and leaves each as it is.
part of mailbox

proof fn separator_stays(sent: [u8], written: [u8]) {
  separator = cut_separator(sent).0

  require not mail_of(sent).is_empty(), written.starts_with(separator)

  claim cut_separator(written).0 == separator
}

proof fn same_sizes_are_same_entries(sent: [[u8]], found: [[u8]], aliases: Aliases) {
  require found.flat_map(entry => entry) == sent.flat_map(entry => rewritten(entry, aliases))
  require found.size == sent.size
  require every index, entry in found { entry.size == rewritten(sent[index], aliases).size }
  decreases sent.size
  claim every index, entry in found { entry == rewritten(sent[index], aliases) }

  if sent.size > 0 {
    last = sent.size - 1
    same_sizes_are_same_entries(sent[..last], found[..last], aliases)
  }
}

proof fn rewrites_once(sent: [u8], written: [u8], aliases: Aliases) {
  require written == rewritten(sent, aliases)
  claim rewritten(written, aliases) == written

  if written != sent
      and normalized_mail(sent, aliases) is some(once)
      and normalized_mail(written, aliases) is some(twice) {
    (separator, message) = cut_separator(sent)
    separator_stays(sent, written)
    prove mail_of(written) == once.bytes

    // So the second run is given the very mail that the first one made.
    mail.second_run_changes_nothing(message, aliases)
  }
}

proof fn rewrites_all_once(sent: [[u8]], found: [[u8]], aliases: Aliases) {
  require found.flat_map(entry => entry) == sent.flat_map(entry => rewritten(entry, aliases))
  require found.map(entry => entry.size) == sent.map(entry => rewritten(entry, aliases).size)
  claim found.flat_map(entry => rewritten(entry, aliases)) == found.flat_map(entry => entry)

  same_sizes_are_same_entries(sent, found, aliases)
  prove every index, entry in found { rewritten(entry, aliases) == entry } by {
    rewrites_once(sent[index], entry, aliases)
  }
}
