// Where a leader lists the park's habitats.
import editing { Draft }
import icons { Icon }
import widgets/dialog
import ../../src/habitats { Details, Habitat }
import ./layout { Field, Shell }

view SetupScreen() at "/setup" in Shell {
  live listed = await Server.habitats.list()
  var is_adding = false

  <title>"Set up the park"</title>
  <header>
    <hgroup>
      <h1>"Set up the park"</h1>
      <p>"Divide it into places that one outing can cover. Each gets its own estimate."</p>
    </hgroup>
    <button class="primary" on.click={@is_adding = true}>
      <Icon name={icons.plus}/>"Add a habitat"
    </button>
  </header>
  if @listed.is_empty() {
    <p class="empty">"There are no habitats yet. A pond, a meadow and a wood make a good start."</p>
  }
  <ul class="list">
    for habitat in @listed { <HabitatRow habitat={habitat}/> }
  </ul>
  if @is_adding { <NewHabitat on.close={@is_adding = false}/> }
}

view HabitatRow(habitat: Habitat) {
  <li>
    <div><strong>{habitat.details.name}</strong><small>{habitat.details.directions}</small></div>
    if habitat.details.is_closed { <span class="badge warning">"Closed"</span> }
  </li>
}

view NewHabitat(on.close) {
  var draft = Draft<Details>.blank()

  <dialog.AlertDialog aria-label="New habitat" on.close={on.close()}>
    <form
      edits={edit @draft}
      key={1}
      on.submit={
        _ = await Server.habitats.add(form)
        on.close()
      }
    >
      <h2>"New habitat"</h2>
      <HabitatFields details={edit @draft} on.cancel={on.close()}/>
    </form>
  </dialog.AlertDialog>
}

view HabitatFields(edit details: Draft<Details>, on.cancel) {
  <Field label="Name" value={edit @details.name} required autofocus/>
  <label>"How to find it" <textarea value={edit @details.directions}></textarea></label>
  <label>
    <input type="checkbox" checked={edit @details.is_closed}/>
    "Closed for now, so don't suggest it"
  </label>
  <footer>
    <button class="primary">"Save"</button>
    <button type="button" on.click={on.cancel()}>"Cancel"</button>
  </footer>
}
