// One outing, with the species on any of its lists.
import locale
import ../../src/account
import ../../src/logbook
import ./finds { FindsAndHabitat }
import ./layout { Shell }
import ./regrouping { Combining }

// This ends in /all because /outings/{id} is a list's address.
view OutingScreen(party: Text) at "/outings/{party}/all" in Shell {
  live report = await Server.logbook.outing(party)
  live is_leader = await Server.account.is_leader()
  live outing = @report.outline.roster.outing

  <title>"{@report.habitat}, {locale.date(@outing.day)}"</title>
  <hgroup>
    <h1>
      "{@report.finds.size.with_commas()} species in "
      <a href="/habitats/{@outing.habitat_id}">{@report.habitat}</a>
    </h1>
    <p>
      "{locale.date(@outing.day, style: :full)} · an outing by {locale.list(@report.outline.senders)}"
    </p>
  </hgroup>
  <section>
    <h2>"{@report.lists.size.with_noun("list", "lists")}"</h2>
    <ul class="list lists">
      for list in @report.lists {
        <li>
          <div><a href="/outings/{list.id}">"{list.sender}'s list"</a></div>
          <span class="muted">"{list.species} species"</span>
        </li>
      }
    </ul>
  </section>
  if @is_leader {
    <Combining own={@report.outline} others={@report.others}/>
  }
  <FindsAndHabitat finds={@report.finds} habitat_id={@outing.habitat_id}/>
}
