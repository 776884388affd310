// The alias table, which maps each spelling of a key to one canonical key, and the keys to drop.
import extra/multi_search
import ./keys

part proofs/aliases

// `spellings` are the searcher's needles, and `canonical_keys` has an item for each. `dropped` has
// the identities of the keys to drop.
pub type Aliases {
  searcher: multi_search.Searcher,
  spellings: List<List<u8>>,
  canonical_keys: List<Text>,
  dropped: Set<List<u8>> = Set(),
}
  claim @spellings.size == @canonical_keys.size and are_needles_of(@spellings, @searcher)
  // A canonical key can't change a value or the shape of a message, and it means itself.
  claim every key in @canonical_keys {
    keys.is_safe_to_write(key) and look_up(@spellings, @canonical_keys, key) == some(key.bytes)
  }

// Whether the searcher was compiled from these spellings, which are in lowercase and all differ.
spec fn are_needles_of(spellings: [[u8]], searcher: multi_search.Searcher) -> Bool {
  multi_search.compile(spellings, :longest, true) is some(compiled)
    and identical(compiled, searcher)
    and (every spelling in spellings { spelling == spelling.lower_ascii() })
    and every later in 0..spellings.size {
      every earlier in 0..later { spellings[earlier] != spellings[later] }
    }
}

spec fn look_up(spellings: [[u8]], canonical_keys: [Text], key: [u8]) -> [u8]? {
  index = try spellings.find(keys.caseless(key))
  (try canonical_keys.get(index)).bytes
}

// The canonical key that the table gives for a spelling, whatever its case.
pub spec fn Aliases.meaning(self, key: [u8]) -> [u8]? {
  opaque

  claim if result is some(canonical) { keys.is_safe_to_write(canonical) }

  look_up(@spellings, @canonical_keys, key)
}

pub proof fn Aliases.canonical_key_means_itself(self, key: [u8]) {
  claim if @meaning(key) is some(canonical) { @meaning(canonical) == some(canonical) }
}

// What all the spellings of a key have in common, whether or not the table knows it.
spec fn Aliases.identity(self, key: [u8]) -> [u8] { keys.caseless(@meaning(key) else key) }

// Whether trailers with this key are to be removed.
pub spec fn Aliases.drops(self, key: [u8]) -> Bool {
  opaque

  @dropped.has(@identity(key))
}

pub proof fn Aliases.drops_with_canonical_key(self, key: [u8]) {
  claim if @meaning(key) is some(canonical) { @drops(canonical) == @drops(key) }
}

// Whether the two differ only in case, or the table gives them the same canonical key.
pub spec fn Aliases.is_same_key(self, a: [u8], b: [u8]) -> Bool {
  keys.caseless(a) == keys.caseless(b) or (@meaning(a) is not none and @meaning(a) == @meaning(b))
}

pub spec fn Aliases.drops_just(self, named: [Text]) -> Bool {
  every key: List<u8> {
    @drops(key) == any it in named { @is_same_key(it, key) }
  }
}

pub data TableError { line_number: Int, problem: Problem }

pub type Problem =
  | not_utf8
  | not_a_pair
  | comment
  | bad_key(Text)
  | odd_space(Char)
  | reserved_key(Text)
  | conflict(Conflict)
  | too_large

pub data Conflict { spelling: Text, earlier_key: Text, earlier_line_number: Int }

pub fn Problem.message(self) -> Text {
  match self {
    :not_utf8 => "the line isn't UTF-8"
    :not_a_pair => "expected SPELLING = CANONICAL-KEY"
    :comment => "a comment needs a line of its own"
    :bad_key(key) =>
      "\"{key}\" has to begin with a letter or a digit, and have no colon or control character"
    :odd_space(space) =>
      "the canonical key has U+{Int(space).hex(4).upper_ascii()}, which isn't a plain space"
    :reserved_key(key) =>
      "\"{key}\" can't be a canonical key, since it would begin a patch or another message"
    :conflict(it) =>
      "\"{it.spelling}\" already means \"{it.earlier_key}\", from line {it.earlier_line_number}"
    :too_large => "the table is too large to search"
  }
}

type Meaning { canonical_key: Text, line_number: Int }

spec fn has_comment(key: [u8]) -> Bool {
  any at in 0..key.size - 2 { key[at] == ' ' and key[at + 1] == '#' }
}

// Returns the line's spelling and canonical key, or none for a comment or a blank line.
fn parse_line(bytes: [u8]) -> (Str, Str)? {
  claim if succeeds and result is some((_, canonical_key)) {
    keys.is_safe_to_write(canonical_key) and not has_comment(canonical_key)
  }

  claim if succeeds and result is some((_, canonical_key)) { keys.hides_nothing(canonical_key) }

  line = (bytes.utf8() else fail Problem.not_utf8).trim()
  if line.is_empty() or line.starts_with("#") { return none }

  (left, some(right)) = line.cut('=') else fail Problem.not_a_pair
  (spelling, canonical_key) = (left.trim(), right.trim())

  // A key may end with #, as "Bug #" does.
  if canonical_key.find_bytes(" #") is some(at) and at + 2 < canonical_key.size {
    fail Problem.comment
  }

  if right.has('=') { fail Problem.not_a_pair }
  for key in [spelling, canonical_key] {
    if key.is_empty() { fail Problem.not_a_pair }
    if not keys.is_spelling(key) { fail Problem.bad_key(key) }
  }

  if keys.odd_space_in(canonical_key) is some(space) { fail Problem.odd_space(space) }
  if keys.is_reserved(canonical_key) { fail Problem.reserved_key(canonical_key) }
  (spelling, canonical_key)
}

fn define(edit meanings: Map<List<u8>, Meaning>, spelling: Str, meaning: Meaning) {
  claim if succeeds { means(meanings, spelling, meaning.canonical_key) }
  claim every key, earlier in old meanings { meanings.get(key) == earlier }
  claim every key, it in meanings {
    (old meanings).get(key) == it or (key == keys.caseless(spelling) and it == meaning)
  }

  earlier = meanings.get_or_insert(keys.fold_case(spelling), meaning)
  if earlier.canonical_key != meaning.canonical_key {
    fail Problem.conflict(Conflict {
      spelling,
      earlier_key: earlier.canonical_key,
      earlier_line_number: earlier.line_number,
    })
  }
}

fn table_lines(file: [u8]) -> List<[u8]> { (file.strip_prefix("\u{feff}") else file).lines() }

// Whether this line of the table gives this caseless key this meaning.
spec fn defines(line: [u8], key: [u8], canonical: [u8]) -> Bool {
  (parse_line(line) catch _ { none }) is some((spelling, canonical_key))
    and canonical == canonical_key.bytes
    and (key == keys.caseless(spelling) or key == keys.caseless(canonical))
}

pub fn parse(file: [u8]) -> Aliases {
  // Each line's spelling gets that line's key, and the table knows nothing else.
  claim if succeeds {
    every line in table_lines(file) {
      if parse_line(line) returns some((spelling, key)) {
        result.meaning(spelling) == some(key.bytes)
      }
    }
  }

  claim if succeeds {
    every key: List<u8> {
      if result.meaning(key) is some(canonical) {
        any line in table_lines(file) { defines(line, keys.caseless(key), canonical) }
      }
    }
  }

  claim if succeeds { result.drops_just([]) }

  // No comment is ever written as part of a key, and nor is a control character or an odd space.
  claim if succeeds {
    every key: List<u8> {
      if result.meaning(key) is some(canonical) {
        not has_comment(canonical) and keys.hides_nothing(canonical)
      }
    }
  }

  lines = table_lines(file)
  var meanings = Map<List<u8>, Meaning>()
  for index, line in lines {
    invariant is_consistent(meanings)
    invariant every earlier in 0..index {
      if parse_line(lines[earlier]) returns some((spelling, key)) { means(meanings, spelling, key) }
    }

    invariant every key, meaning in meanings {
      1 <= meaning.line_number <= index
        and defines(lines[meaning.line_number - 1], key, meaning.canonical_key)
    }

    line_number = index + 1
    {
      if parse_line(line) is some((spelling, canonical_key)) {
        meaning = Meaning { canonical_key, line_number }
        define(edit meanings, spelling, meaning)

        // A canonical key always means itself, or a second run could change it again.
        define(edit meanings, canonical_key, meaning)
      }
    } catch problem {
      fail TableError { line_number, problem }
    }
  }

  compile(meanings) else fail TableError { line_number: lines.size, problem: :too_large }
}

fn compile(meanings: Map<List<u8>, Meaning>) -> Aliases? {
  proved require is_consistent(meanings)
  claim if result is some(aliases) {
    every key: List<u8> {
      aliases.meaning(key) == meanings.get(keys.caseless(key)).map(it => it.canonical_key.bytes)
    }
  }

  spellings = meanings.keys()
  needles = spellings.map(spelling => spelling[..])
  searcher = try multi_search.compile(needles, :longest, ignore_case: true)
  canonical_keys = meanings.values().map(meaning => meaning.canonical_key)
  prove needles == spellings
  prove are_needles_of(spellings, searcher)
  prove every key: List<u8> {
    look_up(spellings, canonical_keys, key)
      == meanings.get(keys.caseless(key)).map(it => it.canonical_key.bytes)
  }

  Aliases { searcher, spellings, canonical_keys }
}

// Compares the whole of `key` with all of the spellings at once, ignoring case.
pub fn Aliases.canonical_key(self, key: [u8]) -> Str? {
  from self
  claim if result is some(canonical) {
    @meaning(key) == some(canonical.bytes)
  } else {
    @meaning(key) is none
  }

  folded = keys.fold_case(key)  // The searcher only ignores the case of ASCII letters.
  proof if @spellings.find(folded) is some(index) {
    finds_needle(@spellings, @searcher, folded, index)
  }

  found = try @searcher.find(folded, 0)
  if found.start != 0 or found.end != folded.size { return none }
  @canonical_keys[found.index]
}

fn Aliases.identify(self, key: [u8]) -> List<u8> {
  claim result == @identity(key)

  keys.fold_case(@canonical_key(key)?.bytes else key)
}

// Returns the same table, with these as the keys to drop.
pub fn Aliases.dropping(take self, named: [Text]) -> Aliases {
  claim result.drops_just(named)
  claim every key: List<u8> { result.meaning(key) == (old self).meaning(key) }

  dropped = Set.of(named.map(key => @identify(key)))
  aliases = Aliases { ..self, dropped }
  prove every key: List<u8> {
    aliases.drops(key) == any it in named { aliases.is_same_key(it, key) }
  } by {
    drops_named(aliases, named, key)
  }

  aliases
}

pub fn Aliases.is_dropped(self, key: [u8]) -> Bool {
  claim result == @drops(key)

  not @dropped.is_empty() and @dropped.has(@identify(key))
}

pub fn Aliases.drops_nothing(self) -> Bool {
  claim if result {
    every key: List<u8> { not @drops(key) }
  }

  @dropped.is_empty()
}
