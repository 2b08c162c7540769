// How far the survey has come in each habitat, and where to go next.
import time
import server/backend { User }
import ../share/chao2 { Counts }
import ./catalog { Sighting }
import ./checklists { Checklist }
import ./habitats { Habitat }
import ./logbook { Entry }
import ./naming { Species }
import ./state { State }
import ./suggestion { Candidate }
import ./tally

pub data Progress { habitat: Habitat, counts: Counts, curve: List<Int>, last_day: time.Date? }

pub data Discovery { species: Species, sighting: Sighting }

pub data Overview {
  found: Int,
  outings: Int,
  volunteers: Int,
  habitats: List<Progress>,  // The one with the most left to find comes first.
  suggested: Progress?,
  latest: List<Discovery>,
}

const latest_shown = 6

export query overview(_user: User, db: State) -> Overview {
  in_park = checklists.in_park(db)
  all = habitats.all(db)
    .map(habitat => progress(habitat, checklists.in_habitat(in_park, habitat.id)))
  candidates =
    all.map(it => Candidate { counts: it.counts, is_closed: it.habitat.details.is_closed })
  Overview {
    found: tally.of(in_park).counts().found,
    outings: in_park.size,
    volunteers: Set.of(in_park.map(checklist => checklist.author_id)).size,
    habitats: all.sorted_by(it => -it.counts.unseen()),
    suggested: suggestion.choose(candidates).map(at => all[at]),
    latest: latest_discoveries(db, in_park),
  }
}

fn progress(habitat: Habitat, in_habitat: [Checklist]) -> Progress {
  counted = tally.of(in_habitat)
  Progress {
    habitat,
    counts: counted.counts(),
    curve: counted.curve,
    last_day: in_habitat.last()?.day,
  }
}

// The species that were most recently new to the park.
fn latest_discoveries(db: State, in_park: [Checklist]) -> List<Discovery> {
  var latest = List<Discovery>()
  for i, firsts in reverse tally.discoveries(in_park) {
    for key in firsts {
      if latest.size == latest_shown { return latest }
      sighting = catalog.sighting(db, in_park[i])
      latest.push(Discovery { species: naming.species(db, key), sighting })
    }
  }

  latest
}

pub data Report {
  progress: Progress,
  entries: List<Entry>,  // There's one for each point of the curve.
  once: List<Species>,
  twice: List<Species>,
  often: List<Species>,
  elsewhere: List<Species>,  // These are the park's commonest species that haven't been seen here.
}

const elsewhere_shown = 12

export query report(_user: User, db: State, id: Text) -> Report {
  habitat = habitats.find(db, id)
  in_park = checklists.in_park(db)
  in_habitat = checklists.in_habitat(in_park, id)
  here = tally.of(in_habitat).outings_with
  Report {
    progress: progress(habitat, in_habitat),
    entries: logbook.entries_in(db, in_habitat),
    once: species_seen(db, here, outings => outings == 1),
    twice: species_seen(db, here, outings => outings == 2),
    often: species_seen(db, here, outings => outings > 2),
    elsewhere: missing_from(db, here, tally.of(in_park).outings_with),
  }
}

fn species_seen(db: State, totals: Map<Text, Int>, is_wanted: fn(Int) -> Bool) -> List<Species> {
  totals.keys().filter(key => is_wanted(totals[key])).sorted().map(key => naming.species(db, key))
}

fn missing_from(db: State, here: Map<Text, Int>, anywhere: Map<Text, Int>) -> List<Species> {
  missing = anywhere.keys().filter(key => not here.has(key)).sorted_by(key => -anywhere[key])
  missing.first_items(elsewhere_shown).map(key => naming.species(db, key))
}
