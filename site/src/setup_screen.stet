// Where a leader names the park and lists its habitats.
import calls
import editing { Draft }
import icons { Icon }
import widgets/dialog
import widgets/toasts
import ../../src/account
import ../../src/habitats { Habitat, PlaceName }
import ./habitat_dialogs { EditHabitat, NewHabitat }
import ./layout { Field, Shell }

view SetupScreen() at "/setup" in Shell {
  live listed = await Server.habitats.list()
  live name = await Server.habitats.park_name()
  live is_leader = await Server.account.is_leader()
  var is_adding = false

  <title>"Set up the park"</title>
  if not @is_leader {
    <p class="empty">"Only a survey leader can set up the park."</p>
    return
  }

  <header>
    <hgroup>
      <h1>"Set up the park"</h1>
      <p>"Divide it into places that one outing can cover. Each gets its own estimate."</p>
    </hgroup>
    <button class="primary" on.click={@is_adding = true}>
      <Icon name={icons.plus}/>"Add a habitat"
    </button>
  </header>
  <div class="columns">
    <section class="wide">
      <h2>"Habitats"</h2>
      if @listed.is_empty() {
        <p class="empty">"There are none yet. A pond, a meadow and a wood make a good start."</p>
      }
      <ul class="list">
        for habitat in @listed { <HabitatRow habitat={habitat}/> }
      </ul>
    </section>
    <section><h2>"The park"</h2><ParkNameForm name={@name}/></section>
  </div>
  if @is_adding { <NewHabitat on.close={@is_adding = false}/> }
}

view HabitatRow(habitat: Habitat) {
  live name = habitat.details.name
  live decision = calls.deciding_on(habitat)
  var is_editing = false

  fn remove() {
    if await dialog.confirm("Remove {@name}?", accept: "Remove it", is_destructive: true) {
      await Server.habitats.remove(@decision.seen)
    }
  }

  <li>
    <div><strong>{@name}</strong><small>{habitat.details.directions}</small></div>
    if habitat.details.is_closed { <span class="badge danger">"Closed"</span> }
    <button aria-label="Edit {@name}" on.click={@is_editing = true}>"Edit"</button>
    <button class="ghost icon" aria-label="Remove {@name}" on.click={await remove()}>
      <Icon name={icons.trash_2}/>
    </button>
    if @is_editing {
      <EditHabitat habitat={habitat} on.close={@is_editing = false}/>
    }
  </li>
}

view ParkNameForm(name: PlaceName) {
  var draft = Draft.of(name)

  <form
    edits={edit @draft}
    key={1}
    on.submit={
      await Server.habitats.name_park(form)
      toasts.show("The park's name has been saved.", kind: :success)
    }
  >
    <Field label="Park name" value={edit @draft} required/>
    <button>"Save name"</button>
  </form>
}
