// Spotting names that may be the same species. This only suggests, and a leader decides.
import text_search
import unicode

// A name's words, in lower case and without accents or punctuation, and the same run together.
pub type Plain { words: List<Text>, letters: Text }

pub fn plain(name: Str) -> Plain {
  folded = text_search.fold(name)
  words = unicode
    .split_where(folded, char => not unicode.is_word_char(char))
    .filter(word => not word.is_empty())
    .map(word => Text(word))
  Plain { letters: words.join(""), words }
}

// Short names such as Bat and Rat are often one letter apart without being slips.
const shortest_slip = 5

pub fn is_slip_for(one: Plain, other: Plain) -> Bool {
  (a, b) = (one.letters.bytes, other.letters.bytes)
  if min(a.size, b.size) < shortest_slip { return a == b }

  // What's left between the shared start and end is one letter, or two that have changed places.
  start = a.common_prefix(b).size
  end = a[start..].common_suffix(b[start..]).size
  (left, right) = (a[start..a.size - end], b[start..b.size - end])
  max(left.size, right.size) <= 1 or (left.size == 2 and left.reversed() == right)
}

// Robin is short for European robin.
pub fn is_short_for(one: Plain, other: Plain) -> Bool { other.words.ends_with(one.words) }

test "one slip, or a difference in punctuation, makes a lookalike" {
  typed = each("Gray heron", "Grey herron", "Grey hern", "Grey heorn", "Grey-Héron", "rey heron")
  expect is_slip_for(plain(typed), plain("Grey heron"))
  expect is_slip_for(plain("Grey heron"), plain(typed))
}

expect not is_slip_for(plain("Gray herron"), plain("Grey heron"))
expect not is_slip_for(plain("Bat"), plain("Rat"))
expect is_short_for(plain("Robin"), plain("European robin"))
expect not is_short_for(plain("Ant"), plain("Cormorant"))
expect not is_short_for(plain("Blue tit"), plain("Great tit"))
