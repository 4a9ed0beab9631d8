// Works out which region a typed name means. The drill is of geography, so it forgives a typo.
import text_search
import unicode

// In a shorter name, one letter makes too much difference, as in Iran and Iraq.
const shortest_forgiven = 5

// Two names are the same if they differ only in case, or in how much space is around their words.
pub fn identity(name: Str) -> Text { unicode.name_key(name.words().list().join(" ")) }

// What's left of a name without its case, accents, spaces and punctuation.
pub fn bare_letters(name: Str) -> Text {
  var kept = ""
  for letter in text_search.fold(name).chars {
    if letter.is_space() or letter is '.' | ',' | '-' | '\'' | '’' { continue }
    kept.push_char(letter)
  }

  kept
}

// A map's names in both forms, so that a long list can be matched without working them out again.
pub type Spellings { identities: List<Text>, letters: List<Text> }

pub fn Spellings.new(names: [Text]) -> Spellings {
  Spellings {
    identities: names.map(name => identity(name)),
    letters: names.map(name => bare_letters(name)),
  }
}

// Returns none if it isn't close to any name, or is as close to two.
pub fn Spellings.region_named(self, typed: Str) -> Int? {
  if @identities.find(identity(typed)) is some(exact) { return exact }

  wanted = bare_letters(typed)
  if @letters.count(name => name == wanted) > 1 { return none }
  if @letters.find(wanted) is some(alike) { return alike }
  if @letters.count(name => is_typo(wanted, name)) != 1 { return none }
  @letters.find_where(name => is_typo(wanted, name))
}

pub fn region_named(names: [Text], typed: Str) -> Int? { Spellings(names).region_named(typed) }

// A typo adds, drops or changes one letter, or swaps two. It spares the first letter, so that
// Zambia isn't taken for Gambia.
fn is_typo(typed: Str, name: Str) -> Bool {
  (given, wanted) = (typed.chars.list(), name.chars.list())
  start = given.common_prefix(wanted).size
  if wanted.size < shortest_forgiven or start == 0 { return false }
  end = given[start..].common_suffix(wanted[start..]).size
  (extra, missing) = (given[start..given.size - end], wanted[start..wanted.size - end])
  (extra.size <= 1 and missing.size <= 1) or (extra.size == 2 and extra.reversed() == missing)
}
