// Asks a sender which of the day's outings they were on.
import locale
import ../../src/sharing { Choice, Outline }

pub view OutingChoice(outings: [Outline], choice: Choice, on.choose: Choice) {
  live joined = to_join(outings, choice)
  live is_stranded = choice is :alongside(_) and @joined is none

  if outings.is_empty() and not @is_stranded { return }

  // The name only groups the buttons. The choice itself is kept and sent in the draft.
  <fieldset class="outing-choice" name="which_outing" data-never-store="">
    <legend>"Which outing were you on?"</legend>
    for it in outings key it.roster.outing.party {
      <label>
        <input
          type="radio"
          name="which_outing"
          checked={@joined == it.roster.outing.party}
          on.change={on.choose(:alongside(it.roster.list_ids))}
        />
        <span>
          "With {locale.list(it.senders)}"<span class="muted">" · {it.species} species"</span>
        </span>
      </label>
    }
    <label>
      <input
        type="radio"
        name="which_outing"
        checked={choice is :separate or @is_stranded}
        on.change={on.choose(:separate)}
      />
      <span>"A separate outing"</span>
    </label>
    if @is_stranded {
      <small class="warning" role="status">"The outing that you chose is no longer there."</small>
    } else {
      <small class="muted">
        "People who walked together share one, so that nothing counts twice."
      </small>
    }
  </fieldset>
}

// The party that the server would put the list in now. A list's id sorts after earlier ones.
fn to_join(outings: [Outline], choice: Choice) -> Text? {
  :alongside(list_ids) = choice else return none
  for id in list_ids.sorted() {
    for it in outings {
      if it.roster.list_ids.has(id) { return it.roster.outing.party }
    }
  }

  none
}
