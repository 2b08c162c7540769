// Making a list of species, by typing or pasting names, or by ticking the habitat's usual ones.
import widgets/combobox { Option }
import ../../share/wording { key_of }
import ../../src/catalog { Listed }
import ../../src/naming { Species }
import ./list_marks
import ./species_parts { GroupIcon }
import ./species_search { Directory, search }

pub view SpeciesPicker(names: [Text], known: [Listed], habitat_id: Str, on.change: List<Text>) {
  var typed = ""
  live directory = Directory(known)
  live found = Set.of(names.filter_map(name => @directory.counted_as(name)))

  fn tick(species: Species, is_found: Bool) {
    var ticked = names.filter(name => @directory.counted_as(name) != key_of(species.name))
    if is_found { ticked.push(species.name) }
    on.change(ticked)
  }

  // Only what has just been typed or pasted loses its marks. That has its text for a label.
  fn names_in(chosen: [Option]) -> List<Text> {
    entered = chosen.map(it => {
      if it.label == it.value and not names.has(it.value) {
        list_marks.strip(it.value)
      } else {
        it.value
      }
    })

    Set.of(entered.filter(name => not name.is_empty())).keys()
  }

  // The ticks come first, so that they don't move under a finger as the list grows.
  <Regulars found={@found} known={known} habitat_id={habitat_id} on.tick={tick(value.0, value.1)}/>
  <div class="picker">
    <label for="names">"Species found"</label>
    <combobox.MultiSelect
      id="names"
      allows_custom={true}
      placeholder="Type a name, or paste a list"
      chosen={names.map(name => option(name))}
      options={options_for(@typed, known, names, @found)}
      on.search={@typed = value}
      on.change={on.change(names_in(value))}
      on.keydown={keep_enter_from_form(event)}
    >
      view row(offered) {
        if offered == nothing {
          <span class="muted">"Choose a name below, or type one"</span>
        } else {
          {offered.label}
        }
      }
      view chip(chosen) {
        <Chip name={chosen.label} species={@directory.species_called(chosen.label)}/>
      }
    </combobox.MultiSelect>
    <small class="muted" role="status">
      "{names.size.with_noun("name", "names")} on your list"
    </small>
  </div>
}

// If the field has no use for an Enter, even with Shift, the browser would send the form.
fn keep_enter_from_form(event: KeyEvent) {
  if event.key == "Enter" { event.prevent_default() }
}

// Enter takes the first option. That has to be what was typed, or "Rat" would turn into "Yellow
// rattle", and an empty field into "Adder". A name that's already on the list can't be an option,
// so then there are none.
fn options_for(line: Str, known: [Listed], names: [Text], found: Set<Text>) -> List<Option> {
  typed = list_marks.strip(line)
  is_only_marks = typed.is_empty() and not line.is_blank()
  if names.has(typed) or is_only_marks { return [] }
  var options = search(known, typed)
    .filter(listed => not found.has(key_of(listed.species.name)))
    .map(listed => offer(listed.species.name))
  is_offered = options.first() is some(first) and key_of(first.value) == key_of(typed)
  if typed.is_empty() {
    if not options.is_empty() { options.insert(0, nothing) }
  } else if not is_offered {
    options.insert(0, addition(typed))
  }

  options
}

// `names_in` drops this if it's picked. A screen reader then says "Added: nothing".
const nothing = Option { value: "", label: "nothing" }

fn option(name: Str) -> Option { Option { value: name, label: name } }

fn addition(name: Str) -> Option { Option { value: name, label: "Add “{name}”" } }

// A known name that has marks keeps them when it's picked, so it mustn't pass for typed text.
fn offer(name: Str) -> Option {
  if list_marks.strip(name) == name { option(name) } else { addition(name) }
}

// Marking a new name gives people the chance to notice a slip.
view Chip(name: Str, species: Species?) {
  {name}
  match species {
    none => <small class="unseen">" (new name)"</small>
    some(known) => if key_of(known.name) != key_of(name) {
      <small class="muted">" → {known.name}"</small>
    }
  }
}

const regulars_shown = 40

// The species that are most often seen in this habitat, in the order of their names.
view Regulars(found: Set<Text>, known: [Listed], habitat_id: Str, on.tick: (Species, Bool)) {
  live regulars = known
    .filter(listed => times_seen(listed, habitat_id) > 0)
    .sorted_by(listed => -times_seen(listed, habitat_id))
    .first_items(regulars_shown)
    .sorted_by(listed => listed.species.key[..])

  if @regulars.is_empty() { return }
  <div class="picker" role="group" aria-labelledby="regulars">
    <p id="regulars">"Seen here before. Tick the ones that you found, and add any others below."</p>
    <div class="regulars">
      for listed in @regulars key listed.species.key {
        <label>
          <input
            type="checkbox"
            checked={found.has(key_of(listed.species.name))}
            on.change={on.tick((listed.species, checked))}
          />
          <span>{listed.species.name}</span>

          // An unchecked name's dashed circle would look like a second box.
          if listed.species.group is some(group) { <GroupIcon group={group}/> }
        </label>
      }
    </div>
  </div>
}

fn times_seen(listed: Listed, habitat_id: Str) -> Int {
  listed.presences.first_where(presence => presence.habitat_id == habitat_id)?.seen_on else 0
}
