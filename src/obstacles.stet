// The reasons for skipping a mail, as the summary gives them.

// Why a mail had to be left as it was.
pub table Obstacle | message: Str {
  attached         | "its patch is an attachment"
  no_text          | "it doesn't begin with plain text"
  undecodable      | "its text can't be decoded"
  relies_on_length | "its size can't change, since it has From lines that need its Content-Length"
  not_utf8         | "a new key isn't ASCII, and its character set isn't UTF-8"
  wrapped          | "it's format=flowed, and its trailers can't be read line by line"
  misread          | "its new keys would change where its text begins or ends"
  misread_dropping | "its dropped trailers or its new keys would change where its text begins or ends"
  uncovers         | "dropping its final paragraph would leave one whose trailers need changing too"
}

// The obstacle for a mail that would be misread, given the keys that it would lose.
pub fn misreading(dropped: [List<u8>]) -> Obstacle {
  if dropped.is_empty() { :misread } else { :misread_dropping }
}
