// Asks which other name is the same species, and which of the two to keep.
import widgets/combobox
import widgets/dialog
import widgets/toasts
import ../../src/catalog { Listed }
import ../../src/tidying
import ./species_parts { outing_count }
import ./species_search { search }

pub view MergeDialog(listed: Listed, suggested: Listed? = none, on.close) {
  // The pair stays as it was chosen. If another leader merges either meanwhile, the server says so.
  var first = listed
  var second: Listed? = suggested

  <dialog.Dialog aria-label="Merge two names" on.close={on.close()}>
    if @second is some(second) {
      <MergeForm first={@first} second={second} on.close={on.close()}/>
    } else {
      <div class="stack">
        <h2>"{@first.species.name} is the same species as…"</h2>
        <SpeciesSearch except={@first.species.key} on.pick={@second = value}/>
        <button on.click={on.close()}>"Cancel"</button>
      </div>
    }
  </dialog.Dialog>
}

view SpeciesSearch(except: Str, on.pick: Listed) {
  var typed = ""
  live known = Server.catalog.list()
  live offered = search(@known else [], @typed).filter(listed => listed.species.key != except)

  <combobox.Combobox
    aria-label="The other name"
    placeholder="Search the park's species"
    autofocus
    mode={:always_open}
    text={@typed}
    options={@offered.first_items(6)}
    on.input={@typed = value}
    on.pick={on.pick(value)}
  >
    view row(listed) { {listed.species.name} }
  </combobox.Combobox>
}

view MergeForm(first: Listed, second: Listed, on.close) {
  live keeps_first_by_default = standing(first) > standing(second)

  fn merge(keeps_first: Bool) {
    (kept, dropped) = if keeps_first {
      (first.species, second.species)
    } else {
      (second.species, first.species)
    }

    await Server.tidying.merge(dropped.key, kept.key)
    toasts.show("{dropped.name} now counts as {kept.name}.", kind: :success)
    await on.close()
  }

  // allow(unchecked-edit): the radio buttons only suggest a choice, and show no saved value.
  <form on.submit={await merge(form)}>
    <h2>"Merge two names"</h2>
    <fieldset>
      <legend>"Which one should stay?"</legend>
      <label>
        <input type="radio" name="keeps_first" value="true" checked={@keeps_first_by_default}/>
        <Choice listed={first}/>
      </label>
      <label>
        <input type="radio" name="keeps_first" value="false" checked={not @keeps_first_by_default}/>
        <Choice listed={second}/>
      </label>
    </fieldset>
    <p class="muted">
      "They'll count as one species on every list, past and future. You can undo this on the species' page."
    </p>
    <footer>
      <button class="primary" autofocus>"Merge them"</button>
      <button type="button" on.click={on.close()}>"Cancel"</button>
    </footer>
  </form>
}

view Choice(listed: Listed) {
  <span>
    <strong>{listed.species.name}</strong>
    <span class="muted">" on {outing_count(listed).with_noun("outing", "outings")}"</span>
  </span>
}

// A name that a leader has checked is likelier to be right, and after that the more common one.
fn standing(listed: Listed) -> (Bool, Int) {
  (listed.species.group is not none, outing_count(listed))
}
