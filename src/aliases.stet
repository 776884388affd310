// The alias table, which maps each spelling of a key to one canonical key.
import extra/multi_search
import ./keys

// `canonical_keys` has an item for each of the searcher's needles.
pub type Aliases { searcher: multi_search.Searcher, canonical_keys: List<Text> }

pub data TableError { line_number: Int, problem: Problem }

pub type Problem =
  | not_utf8
  | not_a_pair
  | bad_key(Text)
  | reserved_key(Text)
  | conflict(Conflict)
  | too_large

pub data Conflict { spelling: Text, earlier_key: Text, earlier_line_number: Int }

pub fn Problem.message(self) -> Text {
  match self {
    :not_utf8 => "the line isn't UTF-8"
    :not_a_pair => "expected SPELLING = CANONICAL-KEY"
    :bad_key(key) =>
      "\"{key}\" has to begin with a letter or a digit, and have no colon or control character"
    :reserved_key(key) =>
      "\"{key}\" can't be a canonical key, since it would begin a patch or another message"
    :conflict(it) =>
      "\"{it.spelling}\" already means \"{it.earlier_key}\", from line {it.earlier_line_number}"
    :too_large => "the table is too large to search"
  }
}

type Meaning { canonical_key: Text, line_number: Int }

// Returns the line's spelling and canonical key, or none for a comment or a blank line.
fn parse_line(bytes: [u8]) -> (Str, Str)? {
  line = (bytes.utf8() else fail Problem.not_utf8).trim()
  if line.is_empty() or line.starts_with("#") { return none }

  [left, right] = line.split('=').list() else fail Problem.not_a_pair
  (spelling, canonical_key) = (left.trim(), right.trim())
  for key in [spelling, canonical_key] {
    if key.is_empty() { fail Problem.not_a_pair }
    if not keys.is_spelling(key) { fail Problem.bad_key(key) }
  }

  if keys.is_reserved(canonical_key) { fail Problem.reserved_key(canonical_key) }
  (spelling, canonical_key)
}

fn define(edit meanings: Map<Text, Meaning>, spelling: Str, meaning: Meaning) {
  earlier = meanings.get_or_insert(spelling.lower_ascii(), meaning)
  if earlier.canonical_key != meaning.canonical_key {
    fail Problem.conflict(Conflict {
      spelling,
      earlier_key: earlier.canonical_key,
      earlier_line_number: earlier.line_number,
    })
  }
}

pub fn parse(file: [u8]) -> Aliases {
  lines = (file.strip_prefix("\u{feff}") else file).lines()
  var meanings = Map<Text, Meaning>()
  for index, line in lines {
    line_number = index + 1
    {
      if parse_line(line) is some((spelling, canonical_key)) {
        meaning = Meaning { canonical_key, line_number }
        define(edit meanings, spelling, meaning)

        // A canonical key always means itself, or a second run could change it again.
        define(edit meanings, canonical_key, meaning)
      }
    } catch problem {
      fail TableError { line_number, problem }
    }
  }

  spellings = meanings.keys()
  searcher = multi_search.compile(spellings.map(key => key.bytes), :longest, ignore_case: true)
    else fail TableError { line_number: lines.size, problem: :too_large }
  Aliases { searcher, canonical_keys: meanings.map((_, meaning) => meaning.canonical_key) }
}

// Compares the whole of `key` with all of the spellings at once, ignoring ASCII case.
pub fn Aliases.canonical_key(self, key: [u8]) -> Str? {
  from self

  found = try @searcher.find(key, 0)
  if found.start != 0 or found.end != key.size { return none }
  @canonical_keys[found.index]
}
