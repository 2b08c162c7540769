// Where a leader goes through the new names, and merges each one or gives it a group.
import calls { Edit }
import icons { Icon }
import widgets/toasts
import ../../share/groups { Group }
import ../../src/catalog { Listed }
import ../../src/naming { Species }
import ../../src/review { Unchecked }
import ../../src/tidying { Label }
import ./layout { Shell }
import ./merge_dialog { MergeDialog }
import ./species_parts { GroupIcon, outing_count, SpeciesName, UncheckedKey }

view ReviewScreen() at "/tidy" in Shell {
  live waiting = await Server.review.queue()
  var merging: Unchecked? = none

  <title>"Tidy names"</title>
  <hgroup>
    <h1>"Tidy names"</h1>
    <p>
      "A misspelling looks like a rare species, and inflates the estimate. Merge it into the right name, or pick a group if it's right as it is."
    </p>
  </hgroup>
  if @waiting.total == 0 {
    <div class="empty"><h2>"All tidy"</h2><p>"New names will wait here as lists come in."</p></div>
  } else {
    <section>
      <h2>"{@waiting.total.with_noun("name", "names")} to check"</h2>
      <UncheckedKey among={@waiting.first.map(it => it.listed.species)}/>
      <GroupKey/>
      <ul class="list queue" tabindex="-1">
        for unchecked in @waiting.first key unchecked.listed.species.key {
          <QueueRow
            unchecked={unchecked}
            on.merge={@merging = Unchecked { ..unchecked, lookalike: value }}
          />
        }
      </ul>
      if @waiting.total > @waiting.first.size {
        <p class="muted">"The rest will appear as you go."</p>
      }
    </section>
  }
  if @merging is some(merging) {
    <MergeDialog listed={merging.listed} suggested={merging.lookalike} on.close={@merging = none}/>
  }
}

// A touch screen has no tooltips to say what the buttons are.
view GroupKey() {
  <p class="row muted key" aria-hidden="true">
    for group in Group.all { <span><GroupIcon group={group}/>{group.label}</span> }
  </p>
}

view QueueRow(unchecked: Unchecked, on.merge: Listed?) {
  live listed = unchecked.listed
  live places = @listed.presences.map(presence => presence.habitat).join(", ")

  <li>
    <div>
      <SpeciesName species={@listed.species}/>
      <small class="also">
        "{outing_count(@listed).with_noun("outing", "outings")} · {@places}"
      </small>
    </div>
    if unchecked.lookalike is some(lookalike) {
      <button class="lookalike" on.click={on.merge(lookalike)}>
        "Same as {lookalike.species.name}?"
      </button>
    }
    <button class="ghost" aria-label="Merge {@listed.species.name}" on.click={on.merge(none)}>
      <Icon name={icons.merge}/>"Merge"
    </button>
    <GroupButtons species={@listed.species}/>
  </li>
}

view GroupButtons(species: Species) {
  fn file_under(group: Group) {
    was = Label { name: species.name, group: species.group }
    _ = await Server.tidying.relabel(species.key, Edit.of(was, Label { ..was, group }))
    toasts.show("{was.name} is filed under {group.label}.")
  }

  <span class="groups">
    for group in Group.all {
      <button
        class="icon"
        aria-label="File {species.name} under {group.label}"
        data-tip={group.label}
        on.click={await file_under(group)}
      >
        <GroupIcon group={group}/>
      </button>
    }
  </span>
}
