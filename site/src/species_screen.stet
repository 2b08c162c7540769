// One species: where it's been seen, and what else it's been called.
import calls
import icons { Icon }
import locale
import router
import ../../src/account
import ../../src/catalog { Alias, Listed, Presence, Sighting }
import ../../src/tidying
import ./label_dialog { LabelDialog }
import ./layout { Shell }
import ./merge_dialog { MergeDialog }
import ./species_parts { group_label }

view SpeciesScreen(name: Text) at "/species/{name}" in Shell {
  live profile = await Server.catalog.profile(name)
  live is_leader = await Server.account.is_leader()
  live species = @profile.listed.species

  <title>{@species.name}</title>
  <header>
    <hgroup>
      <h1>{@species.name}</h1>
      first = @profile.first
      <p>
        "{group_label(@species.group)} · first found by {locale.list(first.finders)} on {locale.date(first.day)}"
      </p>
    </hgroup>
    if @is_leader { <TidyButtons listed={@profile.listed}/> }
  </header>
  <div class="columns">
    <section>
      <h2>"Where it's been seen"</h2>
      <ul class="list presences">
        for presence in @profile.listed.presences { <PresenceRow presence={presence}/> }
      </ul>
    </section>
    <section>
      <h2>"Latest sightings"</h2>
      <ul class="list sightings">
        for sighting in @profile.latest { <SightingRow sighting={sighting}/> }
      </ul>
    </section>
  </div>
  if not @profile.listed.aliases.is_empty() {
    <section>
      <h2>"Names that count as {@species.name}"</h2>
      <ul class="list aliases">
        for alias in @profile.listed.aliases key alias.key {
          <AliasRow alias={alias} may_undo={@is_leader}/>
        }
      </ul>
    </section>
  }
}

view TidyButtons(listed: Listed) {
  var is_editing = false
  var is_merging = false

  <button on.click={@is_editing = true}><Icon name={icons.pencil}/>"Edit"</button>
  <button on.click={@is_merging = true}><Icon name={icons.merge}/>"Merge"</button>
  if @is_editing {
    <LabelDialog species={listed.species} on.close={@is_editing = false}/>
  }
  if @is_merging {
    <MergeDialog listed={listed} on.close={@is_merging = false}/>
  }
}

view PresenceRow(presence: Presence) {
  <li>
    <div>
      <a href="/habitats/{presence.habitat_id}">{presence.habitat}</a>
      <small>"On {presence.seen_on} of {presence.out_of.with_noun("outing", "outings")}"</small>
    </div>
    <meter aria-hidden="true" value={presence.seen_on} max={presence.out_of}></meter>
  </li>
}

view SightingRow(sighting: Sighting) {
  <li>
    <div><a href="/outings/{sighting.party}/all">{locale.date(sighting.day)}</a></div>
    <span class="muted">"{locale.list(sighting.finders)} · {sighting.habitat}"</span>
  </li>
}

view AliasRow(alias: Alias, may_undo: Bool) {
  live decision = calls.deciding_on(alias)

  <li>
    <div>{alias.name}<small>"Merged into {alias.merged_into}"</small></div>
    if may_undo {
      <button
        aria-label="Undo the merge of {alias.name}"
        on.click={
          species = await Server.tidying.undo_merge(@decision.seen)
          router.replace("/species/{species}")
        }
      >
        <Icon name={icons.undo_2}/>"Undo the merge"
      </button>
    }
  </li>
}
