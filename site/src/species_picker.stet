// Making a list of species, by typing or pasting names, or by ticking the habitat's usual ones.
import text_search
import widgets/combobox { Option }
import ../../src/catalog { Listed }
import ./species_parts { GroupIcon }
import ./species_search { goes_by, search }

pub view SpeciesPicker(names: [Text], known: [Listed], habitat_id: Str, on.change: List<Text>) {
  var typed = ""

  // The ticks come first, so that they don't move under a finger as the list grows.
  <Regulars names={names} known={known} habitat_id={habitat_id} on.change={on.change(value)}/>
  <div class="picker">
    <label for="names">"Species found"</label>
    <combobox.MultiSelect
      id="names"
      allows_custom={true}
      placeholder="Type a name, or paste a list"
      chosen={names.map(name => option(name))}
      options={options_for(@typed.trim(), known, names)}
      on.search={@typed = value}
      on.change={on.change(value.map(chosen => chosen.value))}
    >
      view chip(chosen) { <Chip name={chosen.label} known={known}/> }
    </combobox.MultiSelect>
    <small class="muted" role="status">
      "{names.size.with_noun("name", "names")} on your list"
    </small>
  </div>
}

// Enter takes the first option. That has to be what was typed, or "Rat" would turn into "Yellow
// rattle". A name that's already on the list can't be an option, so then there are none.
fn options_for(typed: Str, known: [Listed], names: [Text]) -> List<Option> {
  if names.has(typed) { return [] }
  var options = search(known, typed)
    .filter(listed => not is_among(listed, names))
    .map(listed => option(listed.species.name))
  is_offered = options.first() is some(first) and text_search.equals_no_case(first.value, typed)
  if not typed.is_empty() and not is_offered {
    options.insert(0, Option { value: typed, label: "Add “{typed}”" })
  }

  options
}

fn option(name: Str) -> Option { Option { value: name, label: name } }

fn is_among(listed: Listed, names: [Text]) -> Bool { names.any(name => goes_by(listed, name)) }

// Marking a new name gives people the chance to notice a slip.
view Chip(name: Str, known: [Listed]) {
  {name}
  match known.first_where(listed => goes_by(listed, name)) {
    none => <small class="unseen">" (new name)"</small>
    some(listed) => if not text_search.equals_no_case(listed.species.name, name) {
      <small class="muted">" → {listed.species.name}"</small>
    }
  }
}

const regulars_shown = 40

// The species that are most often seen in this habitat, in the order of their names.
view Regulars(names: [Text], known: [Listed], habitat_id: Str, on.change: List<Text>) {
  live regulars = known
    .filter(listed => times_seen(listed, habitat_id) > 0)
    .sorted_by(listed => -times_seen(listed, habitat_id))
    .first_items(regulars_shown)
    .sorted_by(listed => listed.species.key[..])

  fn tick(listed: Listed, is_found: Bool) {
    var ticked = names.filter(name => not goes_by(listed, name))
    if is_found { ticked.push(listed.species.name) }
    on.change(ticked)
  }

  if @regulars.is_empty() { return }
  <div class="picker" role="group" aria-labelledby="regulars">
    <p id="regulars">"Seen here before. Tick the ones that you found, and add any others below."</p>
    <div class="regulars">
      for listed in @regulars key listed.species.key {
        <label>
          <input
            type="checkbox"
            checked={is_among(listed, names)}
            on.change={tick(listed, checked)}
          />
          <span>{listed.species.name}</span>
          <GroupIcon group={listed.species.group}/>
        </label>
      }
    </div>
  </div>
}

fn times_seen(listed: Listed, habitat_id: Str) -> Int {
  listed.presences.first_where(presence => presence.habitat_id == habitat_id)?.seen_on else 0
}
