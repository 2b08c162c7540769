// Where a leader changes a species' name or group.
import editing { Draft }
import widgets/dialog
import ../../share/groups { Group }
import ../../src/naming { Species }
import ../../src/tidying { Label }
import ./layout { Field }
import ./species_parts { group_label }

pub view LabelDialog(species: Species, on.close) {
  var draft = Draft.of(Label { name: species.name, group: species.group })

  <dialog.AlertDialog aria-label="Edit species" on.close={on.close()}>
    <form
      edits={edit @draft}
      key={species.key}
      on.submit={
        await Server.tidying.relabel(species.key, form)
        await on.close()
      }
    >
      <h2>"Edit species"</h2>
      <Field label="Name" value={edit @draft.name} required autofocus/>
      <label>
        "Group"
        <select value={edit @draft.group}>
          <option value="">{group_label(none)}</option>
          for group in Group.all { <option value={group.name}>{group.label}</option> }
        </select>
      </label>
      <p class="muted">"If you rename it, lists that use the old name will still count."</p>
      <footer>
        <button class="primary">"Save"</button>
        <button type="button" on.click={on.close()}>"Cancel"</button>
      </footer>
    </form>
  </dialog.AlertDialog>
}
