// The species on a list or an outing, sorted by how much of a discovery each was.
import ../../src/logbook { Find, Novelty }
import ../../src/progress
import ./curve
import ./habitat_card { HabitatCard }
import ./species_parts { SpeciesName, UncheckedKey }

pub view FindsAndHabitat(finds: [Find], habitat_id: Str) {
  <div class="columns">
    <section class="wide" style.gap="2rem">
      <Finds all={finds}/><UncheckedKey among={finds.map(find => find.species)}/>
    </section>
    <section><h2>"The habitat now"</h2><HabitatNow id={habitat_id}/></section>
  </div>
}

view HabitatNow(id: Str) {
  live report = Server.progress.report(id)

  if @report?.progress is some(now) {
    <HabitatCard progress={now} top={curve.top_for([now.counts])}/>
  }
}

view Finds(all: [Find]) {
  for novelty in Novelty.all {
    finds = all.filter(find => find.novelty == novelty)
    if finds.is_empty() { continue }
    <section class={novelty.name}>
      <h2>"{heading(novelty)} ({finds.size})"</h2>
      <ul class="species-list">
        for find in finds key find.species.key { <FindItem find={find}/> }
      </ul>
    </section>
  }
}

table heading(novelty: Novelty) -> Str {
  :new_to_park    => "New to the park"
  :new_to_habitat => "New to this habitat"
  :known          => "Seen here before"
}

view FindItem(find: Find) {
  <li class.discovery={find.novelty is not :known}>
    <SpeciesName species={find.species}/>
    if not find.written_as.is_empty() {
      <small class="muted">"written as {find.written_as.join(", ")}"</small>
    }
  </li>
}
