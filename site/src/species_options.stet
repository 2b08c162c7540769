// What the "Species found" field suggests, and which names its choices stand for.
//
// Enter takes the first suggestion, unless the arrow keys have moved to another. So the first is
// always what was typed, or a prompt if nothing was. Otherwise "Rat" would turn into "Yellow
// rattle", and an empty field into "Adder".
import widgets/combobox { Option }
import ../../share/wording { key_of }
import ../../src/catalog { Listed }
import ./list_marks
import ./species_search { search }

// `names` are those on the list, and `found` has the keys of their species.
pub fn suggestions(line: Str, known: [Listed], names: [Text], found: Set<Text>) -> List<Option> {
  typed = list_marks.strip(line)

  // What was typed can't come first if there's nothing in it to add, so then there are none.
  is_only_marks = typed.is_empty() and not line.is_blank()
  if is_only_marks or names.has(typed) { return [] }

  var options = search(known, typed)
    .filter(listed => not found.has(key_of(listed.species.name)))
    .map(listed => offer_known(listed.species.name))
  is_offered = options.first() is some(first) and key_of(first.value) == key_of(typed)
  if typed.is_empty() {
    if not options.is_empty() { options.insert(0, prompt) }
  } else if not is_offered {
    options.insert(0, offer_exactly(typed))
  }

  options
}

// What one of the field's choices is.
type Source =
  | on_list(name: Text)  // It was there already, and stays as it is.
  | picked(name: Text)   // It's a suggestion, and is added as it is.
  | typed(line: Text)    // It was typed or pasted, and loses its marker, count and quotes.
  | prompt               // It adds nothing.

// The list's names, now that the field has these choices. `names` are those that it had.
pub fn names_in(chosen: [Option], names: [Text]) -> List<Text> {
  entered = chosen.filter_map(option => match source_of(option, names) {
    :on_list(name) | :picked(name) => some(name)
    :typed(line) => some(list_marks.strip(line))
    :prompt => none
  })

  Set.of(entered.filter(name => not name.is_empty())).keys()
}

// ## How each source is written as an Option
// The field hands back only Options, and makes one of typed text by using that for both its value
// and its label. So a suggestion shows that it was picked by having another label.

fn source_of(option: Option, names: [Text]) -> Source {
  if option == prompt { return :prompt }
  if names.has(option.value) { return :on_list(option.value) }
  if option.label == option.value { :typed(option.value) } else { :picked(option.value) }
}

// The row has its own words. This label is for a screen reader, which says "Added: nothing".
pub const prompt = Option { value: "", label: "nothing" }

// This is in the form of typed text, so that a click on the chip puts it back in the field.
pub fn chip_for(name: Str) -> Option { as_if_typed(name) }

// A name that has no marks to lose comes out the same if it's taken for typed text.
fn offer_known(name: Str) -> Option {
  if list_marks.strip(name) == name { as_if_typed(name) } else { offer_exactly(name) }
}

fn offer_exactly(name: Str) -> Option { Option { value: name, label: "Add “{name}”" } }

fn as_if_typed(text: Str) -> Option { Option { value: text, label: text } }
