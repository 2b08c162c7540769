const odd_chars: [Str] = ["a", "İ", " ", "\t", "’", "\u{a0}", "\u{ad}", "\u{301}", "\u{200b}", "¨"]

type OddChar = Int where 0 <= it < odd_chars.size

// A saved list is shown by its spellings, and correcting it finds the keys from those again.
test "tidying a name never changes which name it is" (typed: Text, odd: List<OddChar>) {
  name = odd.map(at => Text(odd_chars[at])).join("") + typed
  expect key_of(tidy(name)) == key_of(name) and tidy(tidy(name)) == tidy(name)
}
