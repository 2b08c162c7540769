import text_search

const odd_chars: [Str] = ["a", "İ", " ", "\t", "’", "\u{a0}", "\u{ad}", "\u{301}", "\u{200b}", "¨"]

type OddChar = Int where 0 <= it < odd_chars.size

// A saved list is shown by its spellings, and correcting it finds the keys from those again.
test "tidying a name never changes which name it is" (typed: Text, odd: List<OddChar>) {
  name = odd.map(at => Text(odd_chars[at])).join("") + typed
  expect key_of(tidy(name)) == key_of(name) and tidy(tidy(name)) == tidy(name)
}

// This tries every character, and asks other tables than key_of's which kind each one is.
test "no apostrophe, hyphen, space or unseen mark makes a new name, and any other character does" {
  set_time_limit(1m)
  var wrong = List<Text>()
  for code in 0..0x10000 {
    char = Char.of(code) else continue
    key = key_of("Cetti{char}s")
    is_right = if text_search.fold("{char}") == "'" or typed_for_apostrophes.has("{char}") {
      key == key_of("Cetti's")
    } else if hyphens.has(code) {
      key == key_of("Cetti-s")
    } else if char.is_space() {
      key == key_of("Cetti s")
    } else if unicode.category(char) is :control or unicode.is_default_ignorable(char) {
      key == key_of("Cettis")
    } else {
      ["Cetti's", "Cetti-s", "Cetti s", "Cettis"].all(other => key != key_of(other))
    }

    if not is_right { wrong.push(code.hex(4)) }
  }

  expect wrong == []
}

// People press these accents' keys on keyboards where the apostrophe is hard to reach.
const typed_for_apostrophes: List<Text> = ["`", "\u{b4}"]

const hyphens: List<Int> = [0x2d, 0x2010, 0x2011, 0x2012, 0x2013, 0x2014, 0x2212]
