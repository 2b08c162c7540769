// Spotting names that may be the same species. This only suggests, and a leader decides. There may
// be too many names to try every pair, so they're looked up in maps. lookalikes.tests has the same
// rules for one pair at a time.
import text_search
import unicode

// For each name, the position of the first other that's a slip for it. A slip is likelier to be the
// same species than a short form is, so only failing that, it's the first that it's short for.
pub fn find(names: [Text]) -> List<Int?> {
  words = names.map(name => plain_words(name))
  slips = first_slips(words.map(it => it.join("").chars.list()))
  longer_forms = first_longer_forms(words.map(it => it.join(" ")))
  List.filled_by(names.size, at => if slips[at] is none { longer_forms[at] } else { slips[at] })
}

// A name's words, in lower case and without accents or punctuation.
fn plain_words(name: Str) -> List<Text> {
  folded = text_search.fold(name)
  unicode
    .split_where(folded, char => not unicode.is_word_char(char))
    .filter(word => not word.is_empty())
    .map(word => Text(word))
}

// Two names are one slip apart if they have a blur in common at some place.
fn first_slips(names: [List<Char>]) -> List<Int?> {
  var firsts = List<Int?>.filled(names.size, none)
  for place in 0..=(names.map(name => name.size).max() else 0) {
    var first_with = Map<Blur, Int>()
    for at, name in names {
      for blur in take blurs(name, place) {
        other = copy first_with.get_or_insert(blur, at)
        if other == at { continue }
        firsts[at] = min(other, firsts[at] else other)
        firsts[other] = min(at, firsts[other] else at)
      }
    }
  }

  firsts
}

type Blur =
  | short(List<Char>)
  | one_letter(List<Char>)  // One is missing or wrong.
  | order(List<Char>)       // Two have changed places.

// Short names such as Bat and Rat are often one letter apart without being slips.
const shortest_slip = 5

// The name with whatever a slip at this place would change left out.
fn blurs(name: [Char], place: Int) -> List<Blur> {
  if place > name.size { return [] }
  if name.size < shortest_slip { return [:short(name)] }
  var all: List<Blur> = [:one_letter(name)]
  if place < name.size { all.push(:one_letter(name[..place] + name[place + 1..])) }

  if place + 1 < name.size {
    all.push(:order(name[..place] + name[place..place + 2].sorted() + name[place + 2..]))
  }

  all
}

// Robin is short for European robin. Each name has one space between its words.
fn first_longer_forms(names: [Text]) -> List<Int?> {
  whole = Set.of(names)
  var first_ending_in = Map<Text, Int>()
  for at, name in names {
    var rest: Str = name
    while rest.cut(' ').1 is some(ending) {
      if whole.has(ending) and not first_ending_in.has(ending) { first_ending_in[ending] = at }
      rest = ending
    }
  }

  names.map(name => copy first_ending_in.get(name))
}
