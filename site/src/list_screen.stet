// One list, sorted by how much of a discovery each species was.
import calls
import icons { Icon }
import locale
import router
import widgets/dialog
import ../../src/account
import ../../src/logbook { Find, Novelty }
import ../../src/outings { Written }
import ../../src/people
import ../../src/progress
import ./curve
import ./habitat_card { HabitatCard }
import ./layout { Shell }
import ./species_parts { SpeciesName }

view ListScreen(id: Text) at "/outings/{id}" in Shell {
  live report = await Server.logbook.report(id)
  live is_leader = await Server.account.is_leader()

  <title>"{@report.habitat}, {locale.date(@report.day)}"</title>
  <header>
    <hgroup>
      <h1>
        "{@report.finds.size} species in "
        <a href="/habitats/{@report.habitat_id}">{@report.habitat}</a>
      </h1>
      <p>
        "{locale.date(@report.day, style: :full)} · sent by {@report.author}"
        if @is_leader { <SenderEmail list_id={id}/> }
        if @report.corrected_by is some(leader) { " · corrected by {leader}" }
      </p>
    </hgroup>
    if @report.editable is some(details) { <ListButtons id={id} details={details}/> }
  </header>
  if @report.editable is some(details) and not details.notes.is_blank() {
    <aside class="card stack">
      <p class="notes">{details.notes}</p>
      <small class="muted">
        "Only the list's sender and the survey leaders can read these notes."
      </small>
    </aside>
  }
  <div class="columns">
    <section class="wide" style.gap="2rem"><Finds all={@report.finds}/></section>
    <section><h2>"The habitat now"</h2><HabitatNow id={@report.habitat_id}/></section>
  </div>
}

view SenderEmail(list_id: Str) {
  live email = Server.people.sender_email(list_id)

  if @email is some(some(address)) { " ({address})" }
}

view HabitatNow(id: Str) {
  live report = Server.progress.report(id)

  if @report?.progress is some(now) {
    <HabitatCard progress={now} top={curve.top_for([now.counts])}/>
  }
}

view Finds(all: [Find]) {
  for novelty in Novelty.all {
    finds = all.filter(find => find.novelty == novelty)
    if finds.is_empty() { continue }
    <section class={novelty.name}>
      <h2>"{heading(novelty)} ({finds.size})"</h2>
      <ul class="species-list">
        for find in finds key find.species.key { <FindItem find={find}/> }
      </ul>
    </section>
  }
}

table heading(novelty: Novelty) -> Str {
  :new_to_park    => "New to the park"
  :new_to_habitat => "New to this habitat"
  :known          => "Seen here before"
}

view FindItem(find: Find) {
  <li class.discovery={find.novelty is not :known}>
    <SpeciesName species={find.species}/>
    if not find.written_as.is_empty() {
      <small class="muted">"written as {find.written_as.join(", ")}"</small>
    }
  </li>
}

view ListButtons(id: Str, details: Written) {
  live decision = calls.deciding_on(details)

  fn delete() {
    detail = "Its names and notes will be gone for good, and the estimates will change."
    if await dialog.confirm(
      "Delete this list?",
      detail: detail,
      accept: "Delete it",
      is_destructive: true,
    ) {
      await Server.outings.delete(id, @decision.seen)
      router.replace("/outings")
    }
  }

  <a class="button" href="/outings/{id}/correct"><Icon name={icons.pencil}/>"Correct"</a>
  <button class="ghost" on.click={await delete()}><Icon name={icons.trash_2}/>"Delete"</button>
}
