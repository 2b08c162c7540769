// One list, and what its sender or a leader can do with it.
import calls
import icons { Icon }
import locale
import router
import widgets/dialog
import ../../src/account
import ../../src/logbook
import ../../src/outings { Written }
import ../../src/people
import ../../src/sharing
import ./finds { FindsAndHabitat }
import ./layout { Shell }
import ./regrouping { ListsOuting }

// The address is from when each list was a whole outing, and stays so that old links still work.
view ListScreen(id: Text) at "/outings/{id}" in Shell {
  live report = await Server.logbook.report(id)
  live placement = await Server.sharing.placement(id)
  live is_leader = await Server.account.is_leader()

  <title>"{@report.habitat}, {locale.date(@report.day)}"</title>
  <header>
    <hgroup>
      <h1>
        "{@report.finds.size} species in "
        <a href="/habitats/{@report.habitat_id}">{@report.habitat}</a>
      </h1>
      <p>
        "{locale.date(@report.day, style: :full)} · sent by {@report.author}"
        if @is_leader { <SenderEmail list_id={id}/> }
        if @report.corrected_by is some(leader) { " · corrected by {leader}" }
      </p>
    </hgroup>
    if @report.editable is some(details) { <ListButtons id={id} details={details}/> }
  </header>
  if @report.editable is some(details) and not details.notes.is_blank() {
    <aside class="card stack">
      <p class="notes">{details.notes}</p>
      <small class="muted">
        "Only the list's sender and the survey leaders can read these notes."
      </small>
    </aside>
  }
  <ListsOuting id={id} placement={@placement} may_move={@report.editable is not none}/>
  <FindsAndHabitat finds={@report.finds} habitat_id={@report.habitat_id}/>
}

view SenderEmail(list_id: Str) {
  live email = Server.people.sender_email(list_id)

  if @email is some(some(address)) { " ({address})" }
}

view ListButtons(id: Str, details: Written) {
  live decision = calls.deciding_on(details)

  fn delete() {
    detail = "Its names and notes will be gone for good, and the estimates will change."
    if await dialog.confirm(
      "Delete this list?",
      detail: detail,
      accept: "Delete it",
      is_destructive: true,
    ) {
      await Server.outings.delete(id, @decision.seen)
      router.replace("/outings")
    }
  }

  <a class="button" href="/outings/{id}/correct"><Icon name={icons.pencil}/>"Correct"</a>
  <button class="ghost" on.click={await delete()}><Icon name={icons.trash_2}/>"Delete"</button>
}
