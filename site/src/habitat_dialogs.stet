// The forms for adding a habitat and for changing one.
import editing { Draft }
import widgets/dialog
import ../../src/habitats { Details, Habitat }
import ./layout { Field }

pub view NewHabitat(on.close) {
  var draft = Draft<Details>.blank()

  <dialog.AlertDialog aria-label="New habitat" on.close={on.close()}>
    <form
      edits={edit @draft}
      key={1}
      on.submit={
        _ = await Server.habitats.add(form)
        on.close()
      }
    >
      <h2>"New habitat"</h2>
      <HabitatFields details={edit @draft} on.cancel={on.close()}/>
    </form>
  </dialog.AlertDialog>
}

pub view EditHabitat(habitat: Habitat, on.close) {
  var draft = Draft.of(habitat.details)

  <dialog.AlertDialog aria-label="Edit habitat" on.close={on.close()}>
    <form
      edits={edit @draft}
      key={habitat.id}
      on.submit={
        await Server.habitats.update(habitat.id, form)
        on.close()
      }
    >
      <h2>"Edit habitat"</h2>
      <HabitatFields details={edit @draft} on.cancel={on.close()}/>
    </form>
  </dialog.AlertDialog>
}

view HabitatFields(edit details: Draft<Details>, on.cancel) {
  <Field label="Name" value={edit @details.name} required autofocus/>
  <label>"How to find it" <textarea value={edit @details.directions}></textarea></label>
  <label>
    <input type="checkbox" checked={edit @details.is_closed}/>
    "Closed for now, so don't suggest it"
  </label>
  <footer>
    <button class="primary">"Save"</button>
    <button type="button" on.click={on.cancel()}>"Cancel"</button>
  </footer>
}
