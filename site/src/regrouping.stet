// Moving a list between a day's outings, and combining two of them. Each question is about the
// outings as they were when it was asked, so if either changes before the answer, the server says
// so.
import calls { Seen }
import locale
import widgets/dialog
import widgets/toasts
import ../../src/sharing { Outline, Placement }

pub view ListsOuting(id: Str, placement: Placement, may_move: Bool) {
  // A question would vanish with its button, so the rows stay as they are while one is open.
  var asked_about = placement
  live shown = if move.running { @asked_about } else { placement }
  live is_shared = not @shown.companions.is_empty()
  live can_join = may_move and not @shown.others.is_empty()

  action move(to: Outline?) {
    skip if running

    @asked_about = placement
    place = if to is some(it) {
      "the outing with {locale.list(it.senders)}"
    } else {
      "a separate outing"
    }

    if await dialog.confirm(
      "Move this list to {place}?",
      detail: "No other list will move, and the estimates will change.",
      accept: "Move it",
    ) {
      // allow(unchecked-edit): The outings were held as they were shown, from before the question.
      (from, other) = (Seen.of(@asked_about.own), to.map(it => Seen.of(it.roster)))
      match other {
        some(seen) => await Server.sharing.move(id, from, seen)
        none => await Server.sharing.separate(id, from)
      }

      toasts.show("Moved to {place}.", kind: :success)
    }
  }

  if not @is_shared and not @can_join { return }
  <section class="placement">
    <h2>"Its outing"</h2>
    <ul class="list">
      <li>
        <div>
          if @is_shared {
            "Shared with {locale.list(@shown.companions)}"
          } else {
            "A separate outing"
          }
          <small>
            <a href="/outings/{@shown.own.outing.party}/all">"See the whole outing"</a>
          </small>
        </div>
        if may_move and @is_shared { <button on.click={move(none)}>"Make it separate"</button> }
      </li>
      for other in @shown.others if may_move key other.roster.outing.party {
        <OtherOuting outing={other} verb="Move to" on.choose={move(other)}/>
      }
    </ul>
  </section>
}

pub view Combining(own: Outline, others: List<Outline>) {
  var asked_about = others
  live shown = if combine.running { @asked_about } else { others }

  action combine(other: Outline) {
    skip if running

    @asked_about = others
    lists = own.roster.list_ids.size + other.roster.list_ids.size

    // allow(unchecked-edit): These are the outings as the question describes them.
    (kept, added) = (Seen.of(own.roster), Seen.of(other.roster))
    if await dialog.confirm(
      "Combine the outing by {locale.list(own.senders)} with the one by {locale.list(other.senders)}?",
      detail: "Their {lists} lists will count as one outing. Any of them can be moved out again.",
      accept: "Combine them",
    ) {
      await Server.sharing.combine(kept, added)
      toasts.show("They now count as one outing.", kind: :success)
    }
  }

  if @shown.is_empty() { return }
  <section class="combining">
    <h2>"Was another outing the same walk?"</h2>
    <ul class="list">
      for other in @shown key other.roster.outing.party {
        <OtherOuting outing={other} verb="Combine with" on.choose={combine(other)}/>
      }
    </ul>
  </section>
}

view OtherOuting(outing: Outline, verb: Str, on.choose) {
  live senders = locale.list(outing.senders)

  <li>
    <div>
      <a href="/outings/{outing.roster.outing.party}/all">"The outing by {@senders}"</a>
      <small>"Same habitat and day · {outing.species} species"</small>
    </div>
    <button aria-label="{verb} this outing: {@senders}" on.click={on.choose()}>
      "{verb} this outing"
    </button>
  </li>
}
