fn are_alike(one: Str, other: Str) -> Bool { find([Text(one), Text(other)])[0] == 1 }

test "one slip, or a difference in punctuation, makes a lookalike" {
  typed = each("Gray heron", "Grey herron", "Grey hern", "Grey heorn", "Grey-Héron", "rey heron")
  expect are_alike(typed, "Grey heron") and are_alike("Grey heron", typed)
}

expect not are_alike("Gray herron", "Grey heron")
expect not are_alike("Bat", "Rat")
expect are_alike("Цапля серя", "Цапля серая")
expect not are_alike("Кот", "Кит")
expect are_alike("Robin", "European robin")
expect not are_alike("Ant", "Cormorant")
expect not are_alike("Blue tit", "Great tit")

// ## A slow model, which tries every pair

fn letters_of(name: Str) -> List<Char> {
  var letters = List<Char>()
  for word in plain_words(name) {
    for letter in word.chars { letters.push(letter) }
  }

  letters
}

fn is_slip_for(one: Str, other: Str) -> Bool {
  (a, b) = (letters_of(one), letters_of(other))
  if min(a.size, b.size) < 5 { return a == b }

  // What's left between the shared start and end is one letter, or two that have changed places.
  start = a.common_prefix(b).size
  end = a[start..].common_suffix(b[start..]).size
  (left, right) = (a[start..a.size - end], b[start..b.size - end])
  max(left.size, right.size) <= 1 or (left.size == 2 and left.reversed() == right)
}

fn is_short_for(one: Str, other: Str) -> Bool { plain_words(other).ends_with(plain_words(one)) }

fn slow_find(names: [Text], at: Int) -> Int? {
  var longer_form: Int? = none
  for other, name in names {
    if other == at { continue }
    if is_slip_for(names[at], name) { return other }
    if is_short_for(names[at], name) { longer_form = longer_form else other }
  }

  longer_form
}

// With so few pieces, names are often one slip apart.
table Piece | text: Str {
  a         | "a"
  b         | "b"
  aba       | "aba"
  word      | " a"
  other     | "ж"
}

type Pieces = List<Piece> where 1 <= it.size <= 6

test "each name gets the lookalike that trying every pair gives" (drawn: List<Pieces>) {
  names = drawn.map(pieces => pieces.map(piece => Text(piece.text)).join(""))
  expect find(names) == List.filled_by(names.size, at => slow_find(names, at))
}

test "lookalikes are the same in any alphabet" (drawn: List<Pieces>) {
  names = drawn.map(pieces => pieces.map(piece => Text(piece.text)).join(""))
  (a, b) = each(("α", "β"), ("蛾", "鷺"), ("𠮷", "𠮟"))
  expect find(names.map(name => name.replace("a", a).replace("b", b))) == find(names)
}
