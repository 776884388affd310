// What holds as the table is read, and what extra/multi_search's claims say about a whole key.
part of aliases

spec fn means(meanings: Map<List<u8>, Meaning>, spelling: [u8], canonical_key: [u8]) -> Bool {
  meanings.get(keys.caseless(spelling)) is some(meaning) and meaning.canonical_key == canonical_key
}

spec fn is_consistent(meanings: Map<List<u8>, Meaning>) -> Bool {
  every spelling, meaning in meanings {
    key = meaning.canonical_key
    spelling == spelling.lower_ascii() and keys.is_safe_to_write(key) and means(meanings, key, key)
  }
}

// If the key is a needle, the search finds a match that covers it.
proof fn finds_needle(needles: [[u8]], searcher: multi_search.Searcher, key: [u8], index: Int) {
  require multi_search.compile(needles, :longest, true) is some(it) and identical(it, searcher)
  require 0 <= index < needles.size, needles[index] == key.lower_ascii()
  claim if searcher.find(key, 0) returns found { found is not none }
  claim if searcher.find(key, 0) returns some(found) { found.start == 0 } by {
    if searcher.find(key, 0) is some(found) {
      match_is_leftmost(needles, searcher, key, index, found)
    }
  }

  claim if searcher.find(key, 0) returns some(found) and found.start == 0 { found.end == key.size }
}

proof fn match_is_leftmost(
  needles: [[u8]],
  searcher: multi_search.Searcher,
  key: [u8],
  index: Int,
  found: multi_search.Match,
) {
  require multi_search.compile(needles, :longest, true) is some(it) and identical(it, searcher)
  require 0 <= index < needles.size, needles[index] == key.lower_ascii()
  require searcher.find(key, 0) == some(found)
  claim found.start == 0

  prove key.size == 0 or needles[index][0] == key[0].lower_ascii()
}

proof fn drops_named(aliases: Aliases, named: [Text], key: [u8]) {
  require aliases.dropped.has(aliases.identity(key))
    == any it in named { aliases.identity(it) == aliases.identity(key) }
  claim aliases.drops(key) == any it in named { aliases.is_same_key(it, key) }

  prove every it in named {
    (aliases.identity(it) == aliases.identity(key)) == aliases.is_same_key(it, key)
  }
}
