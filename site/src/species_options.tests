test "a picked name is added as it is, and a typed one without its marks" {
  (line, stripped) = each(("Coot", "Coot"), ("1. Coot x3", "Coot"), (`"Coot"`, "Coot"))
  expect names_in([each(offer_known(line), offer_exactly(line))], []) == [Text(line)]
  expect names_in([as_if_typed(line)], []) == [Text(stripped)]
}

test "a name that's on the list keeps its marks, and isn't added twice" {
  names: List<Text> = ["2. Teal", "Wren"]
  chips = names.map(name => chip_for(name))
  expect names_in(chips + [as_if_typed(each("2. Teal", "- Wren"))], names) == names
}

test "the prompt and a line of only marks add nothing, but the prompt's label can be a name" {
  expect names_in([prompt, as_if_typed("- x3")], []).is_empty()
  expect names_in([as_if_typed(prompt.label)], []) == [prompt.label]
}
