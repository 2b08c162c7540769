// Making a list of species, by typing or pasting names, or by ticking the habitat's usual ones.
// species_options.stet says what the field suggests, and what Enter adds.
import widgets/combobox
import ../../share/wording { key_of }
import ../../src/catalog { Listed }
import ../../src/naming { Species }
import ./regulars { Regulars }
import ./species_options
import ./species_search { Directory }

pub view SpeciesPicker(names: [Text], known: [Listed], habitat_id: Str, on.change: List<Text>) {
  var typed = ""
  live directory = Directory(known)
  live found = Set.of(names.filter_map(name => @directory.counted_as(name)))

  fn tick(species: Species, is_found: Bool) {
    var ticked = names.filter(name => @directory.counted_as(name) != key_of(species.name))
    if is_found { ticked.push(species.name) }
    on.change(ticked)
  }

  // The ticks come first, so that they don't move under a finger as the list grows.
  <Regulars found={@found} known={known} habitat_id={habitat_id} on.tick={tick(value.0, value.1)}/>
  <div class="picker">
    <label for="names">"Species found"</label>
    <combobox.MultiSelect
      id="names"
      allows_custom={true}
      placeholder="Type a name, or paste a list"
      chosen={names.map(name => species_options.chip_for(name))}
      options={species_options.suggestions(@typed, known, names, @found)}
      on.search={@typed = value}
      on.change={on.change(species_options.names_in(value, names))}
      on.keydown={keep_enter_from_form(event)}
    >
      view row(offered) {
        if offered == species_options.prompt {
          <span class="muted">"Choose a name below, or type one"</span>
        } else {
          {offered.label}
        }
      }
      view chip(chosen) {
        <Chip name={chosen.label} species={@directory.species_called(chosen.label)}/>
      }
    </combobox.MultiSelect>
    <small class="muted" role="status">
      "{names.size.with_noun("name", "names")} on your list"
    </small>
  </div>
}

// If the field has no use for an Enter, even with Shift, the browser would send the form.
fn keep_enter_from_form(event: KeyEvent) {
  if event.key == "Enter" { event.prevent_default() }
}

// Marking a new name gives people the chance to notice a slip.
view Chip(name: Str, species: Species?) {
  {name}
  match species {
    none => <small class="unseen">" (new name)"</small>
    some(known) => if key_of(known.name) != key_of(name) {
      <small class="muted">" → {known.name}"</small>
    }
  }
}
