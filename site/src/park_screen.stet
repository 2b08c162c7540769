// The first screen: where to go next, and how each habitat is coming along.
import locale
import ../../share/chao2 { Counts, decimal }
import ../../src/habitats
import ../../src/progress { Discovery, Progress }
import ./curve { Curve, Legend }
import ./layout { Shell }
import ./species_parts { SpeciesName }
import ./suggestion_card { SuggestionCard }
import ../../src/account

view ParkScreen() at "/" in Shell {
  live park = await Server.progress.overview()
  live name = await Server.habitats.park_name()
  live is_leader = await Server.account.is_leader()
  live top = curve.top_for(@park.habitats.map(progress => progress.counts))

  <header>
    <hgroup>
      <h1>{@name}</h1>
      if @park.outings > 0 {
        outings = @park.outings.with_noun("outing", "outings")
        people = @park.volunteers.with_noun("person", "people")
        <p>"{@park.found.with_commas()} species found on {outings} by {people}"</p>
      }
    </hgroup>
  </header>
  if @park.habitats.is_empty() {
    <NoHabitats is_leader={@is_leader}/>
    return
  }

  if @park.suggested is some(suggested) {
    <SuggestionCard progress={suggested}/>
  } else {
    <p class="alert">"Every habitat is closed for now, so there's nowhere to suggest."</p>
  }
  <section>
    <header><h2>"Habitats, by what's left to find"</h2><Legend/></header>
    <div class="habitats">
      for progress in @park.habitats key progress.habitat.id {
        <HabitatCard progress={progress} top={@top}/>
      }
    </div>
  </section>
  if not @park.latest.is_empty() { <Latest discoveries={@park.latest}/> }
}

pub view NoHabitats(is_leader: Bool) {
  <div class="empty">
    <h2>"Everything is still to be found"</h2>
    if is_leader {
      <p>"Begin by listing the park's habitats. Volunteers can then send in what they find."</p>
      <a class="button primary" href="/setup">"List the habitats"</a>
    } else {
      <p>"You can send in what you find once the survey leader has listed the park's habitats."</p>
    }
  </div>
}

view HabitatCard(progress: Progress, top: Int) {
  live counts = progress.counts

  <article class="card stack habitat">
    <hgroup>
      <h3><a href="/habitats/{progress.habitat.id}">{progress.habitat.details.name}</a></h3>
      <p>
        if progress.last_day is some(day) {
          "{@counts.outings.with_noun("outing", "outings")}, last on {locale.date(day)}"
        } else {
          "No outings yet"
        }
      </p>
      <p class="row"><Cautions progress={progress}/></p>
    </hgroup>
    <Curve progress={progress} top={top}/>
    <dl>
      <div><dt>"Found"</dt><dd class="found">"{@counts.found}"</dd></div>
      <div><dt>"Seen once"</dt><dd>"{@counts.once}"</dd></div>
      <div><dt>"Seen twice"</dt><dd>"{@counts.twice}"</dd></div>
      <div><dt>"Unseen"</dt><dd class="unseen">{estimate(@counts, @counts.unseen())}</dd></div>
    </dl>
  </article>
}

pub view Cautions(progress: Progress) {
  if progress.habitat.details.is_closed { <span class="badge danger">"Closed"</span> }
  if progress.counts.is_rough() { <span class="badge">"Rough estimate"</span> }
  if not progress.counts.has_estimate() { <span class="badge">"No estimate yet"</span> }
}

pub fn estimate(counts: Counts, tenths: Int) -> Text {
  if counts.has_estimate() { decimal(tenths) } else { "?" }
}

view Latest(discoveries: [Discovery]) {
  <section>
    <h2>"Newest to the park"</h2>
    <ul class="latest">
      for discovery in discoveries key discovery.species.key {
        seen = discovery.sighting
        <li>
          <SpeciesName species={discovery.species}/>
          <small class="muted">"{seen.finder} · {seen.habitat} · {locale.date(seen.day)}"</small>
        </li>
      }
    </ul>
  </section>
}
