// The first screen: where to go next, and how each habitat is coming along.
import icons { Icon }
import locale
import ../../src/habitats
import ../../src/progress { Discovery }
import ./curve { Legend }
import ./habitat_card { HabitatCard }
import ./layout { Shell }
import ./species_parts { SpeciesName, UncheckedKey }
import ./suggestion_card { SuggestionCard }
import ../../src/account

view ParkScreen() at "/" in Shell {
  live park = await Server.progress.overview()
  live name = await Server.habitats.park_name()
  live is_leader = await Server.account.is_leader()
  live top = curve.top_for(@park.habitats.map(progress => progress.counts))

  <header>
    <hgroup>
      <h1>{@name}</h1>
      if @park.outings > 0 {
        outings = @park.outings.with_noun("outing", "outings")
        people = @park.volunteers.with_noun("person", "people")
        <p>"{@park.found.with_commas()} species found on {outings} by {people}"</p>
      }
    </hgroup>
    if @is_leader {
      <a class="button" href="/setup"><Icon name={icons.map}/>"Edit the park"</a>
    }
  </header>
  if @park.habitats.is_empty() {
    <NoHabitats is_leader={@is_leader}/>
    return
  }

  if @park.suggested is some(suggested) {
    <SuggestionCard progress={suggested}/>
  } else {
    <p class="alert">"Every habitat is closed for now, so there's nowhere to suggest."</p>
  }
  <section>
    <header><h2>"Habitats, by what's left to find"</h2><Legend/></header>
    <div class="habitats">
      for progress in @park.habitats key progress.habitat.id {
        <HabitatCard progress={progress} top={@top}/>
      }
    </div>
  </section>
  if not @park.latest.is_empty() { <Latest discoveries={@park.latest}/> }
}

pub view NoHabitats(is_leader: Bool) {
  <div class="empty">
    <h2>"Everything is still to be found"</h2>
    if is_leader {
      <p>"Begin by listing the park's habitats. Volunteers can then send in what they find."</p>
      <a class="button primary" href="/setup">"List the habitats"</a>
    } else {
      <p>"You can send in what you find once the survey leader has listed the park's habitats."</p>
    }
  </div>
}

view Latest(discoveries: [Discovery]) {
  <section>
    <h2>"Newest to the park"</h2>
    <ul class="latest">
      for discovery in discoveries key discovery.species.key {
        seen = discovery.sighting
        <li>
          <SpeciesName species={discovery.species}/>
          <small class="muted">
            "{locale.list(seen.finders)} · {seen.habitat} · {locale.date(seen.day)}"
          </small>
        </li>
      }
    </ul>
    <UncheckedKey among={discoveries.map(discovery => discovery.species)}/>
  </section>
}
