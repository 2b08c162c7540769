// How far the survey has come in each habitat, and where to go next.
import time
import server/backend { User }
import ../share/chao2 { Counts }
import ./catalog { Sighting }
import ./survey { Outing }
import ./habitats { Habitat }
import ./logbook { Entry }
import ./naming { Species }
import ./state { State }
import ./suggestion { Candidate }
import ./tally

pub data Progress { habitat: Habitat, counts: Counts, curve: List<Int>, last_day: time.Date? }

// survey.stet proves that these are all of the habitat's outings, each once, and no others.
spec fn outings_in(db: State, habitat_id: Text) -> [Outing] {
  survey.in_habitat(survey.in_park(db), habitat_id)
}

// Whether this is a saved habitat, with the counts and the curve of its own outings.
spec fn is_accurate(db: State, shown: Progress) -> Bool {
  habitats.is_saved(db, shown.habitat)
    and tally.are_counts_of(shown.counts, outings_in(db, shown.habitat.id))
    and tally.is_curve_of(shown.curve, outings_in(db, shown.habitat.id))
}

spec fn has_every_habitat(db: State, all: [Progress]) -> Bool {
  every id: Text {
    if db.habitats.row(id) is not none {
      any shown in all { shown.habitat.id == id }
    }
  }
}

// A habitat's id sorts after those of the ones that were listed before it.
spec fn are_as_listed(all: [Progress]) -> Bool {
  every j in 0..all.size {
    every i in 0..j { all[i].habitat.id < all[j].habitat.id }
  }
}

// Whether this is open, no open habitat is ahead of it, and none that's level was listed earlier.
spec fn is_best(chosen: Progress, all: [Progress]) -> Bool {
  not chosen.habitat.details.is_closed and every other in all {
    other.habitat.details.is_closed
      or (not suggestion.is_ahead(other.counts, chosen.counts)
        and (not (other.habitat.id < chosen.habitat.id)
          or suggestion.is_ahead(chosen.counts, other.counts)))
  }
}

pub data Discovery { species: Species, sighting: Sighting }

pub data Overview {
  found: Int,
  outings: Int,
  volunteers: Int,
  habitats: List<Progress>,  // The one with the most left to find comes first.
  suggested: Progress?,
  latest: List<Discovery>,
}

const latest_shown = 6

export query overview(_user: User, db: State) -> Overview {
  // Every habitat is shown once, with its own figures.
  claim succeeds and has_every_habitat(db, result.habitats)
  claim succeeds and result.habitats.all_distinct(shown => shown.habitat.id)
  claim succeeds and every shown in result.habitats { is_accurate(db, shown) }

  // The best of them is suggested, unless all are closed.
  claim succeeds
    and if result.suggested is some(chosen) {
      is_accurate(db, chosen) and is_best(chosen, result.habitats)
    } else {
      every shown in result.habitats { shown.habitat.details.is_closed }
    }

  // Nobody is sent to a habitat that a leader has closed or removed.
  claim if succeeds and result.suggested is some(chosen) {
    db.habitats.row(chosen.habitat.id)?.is_closed == false
  }

  claim succeeds and result.outings == survey.in_park(db).size
  claim succeeds and result.found == tally.found_on(survey.in_park(db)).size()

  in_park = survey.in_park(db)
  all = each_habitat(db, in_park)
  Overview {
    found: tally.of(in_park).counts().found,
    outings: in_park.size,
    volunteers: Set.of(in_park.flat_map(outing => outing.sender_ids)).size,
    habitats: all.sorted_by(it => -it.counts.unseen()),
    suggested: suggested(all),
    latest: latest_discoveries(db, in_park),
  }
}

fn each_habitat(db: State, in_park: [Outing]) -> List<Progress> {
  proved require identical(in_park, survey.in_park(db))
  claim has_every_habitat(db, result)
  claim are_as_listed(result)
  claim every shown in result { is_accurate(db, shown) }

  habitats.all(db).map(habitat => progress(habitat, survey.in_habitat(in_park, habitat.id)))
}

fn suggested(all: [Progress]) -> Progress? {
  proved require are_as_listed(all)
  claim if result is some(chosen) {
    (any shown in all { identical(shown, chosen) }) and is_best(chosen, all)
  } else {
    every shown in all { shown.habitat.details.is_closed }
  }

  candidates =
    all.map(it => Candidate { counts: it.counts, is_closed: it.habitat.details.is_closed })
  suggestion.choose(candidates).map(at => all[at])
}

fn progress(habitat: Habitat, in_habitat: [Outing]) -> Progress {
  claim result.habitat == habitat
  claim tally.are_counts_of(result.counts, in_habitat)
    and tally.is_curve_of(result.curve, in_habitat)

  counted = tally.of(in_habitat)
  Progress {
    habitat,
    counts: counted.counts(),
    curve: counted.curve,
    last_day: in_habitat.last()?.key.day,
  }
}

// The species that were most recently new to the park.
fn latest_discoveries(db: State, in_park: [Outing]) -> List<Discovery> {
  var latest = List<Discovery>()
  for i, firsts in reverse tally.discoveries(in_park) {
    for key in firsts {
      if latest.size == latest_shown { return latest }
      sighting = catalog.sighting(db, in_park[i], key)
      latest.push(Discovery { species: naming.species(db, key), sighting })
    }
  }

  latest
}

pub data HabitatReport {
  progress: Progress,
  entries: List<Entry>,  // There's one for each point of the curve.
  once: List<Species>,
  twice: List<Species>,
  often: List<Species>,
  elsewhere: List<Species>,  // These are the park's commonest species that haven't been seen here.
}

const elsewhere_shown = 12

spec fn has_species(listed: [Species], key: Text) -> Bool {
  any species in listed { species.key == key }
}

export query report(_user: User, db: State, id: Text) -> HabitatReport {
  claim succeeds == (db.habitats.row(id) is not none)
  claim if succeeds {
    result.progress.habitat.id == id and is_accurate(db, result.progress)
  }

  // Each species is in the list for the number of the habitat's outings that it was seen on.
  claim if succeeds {
    every key: Text {
      times = tally.times_seen(outings_in(db, id), key)
      has_species(result.once, key) == (times == 1)
        and has_species(result.twice, key) == (times == 2)
        and has_species(result.often, key) == (times > 2)
    }
  }

  // The lists agree with the numbers that go into the formula.
  claim if succeeds {
    result.once.size == result.progress.counts.once
      and result.twice.size == result.progress.counts.twice
  }

  habitat = habitats.find(db, id)
  in_park = survey.in_park(db)
  in_habitat = survey.in_habitat(in_park, id)
  here = tally.of(in_habitat).outings_with
  HabitatReport {
    progress: progress(habitat, in_habitat),
    entries: logbook.entries_in(db, in_habitat),
    once: species_seen(db, here, outings => outings == 1),
    twice: species_seen(db, here, outings => outings == 2),
    often: species_seen(db, here, outings => outings > 2),
    elsewhere: missing_from(db, here, tally.of(in_park).outings_with),
  }
}

fn species_seen(db: State, totals: Map<Text, Int>, is_wanted: fn(Int) -> Bool) -> List<Species> {
  claim every key: Text {
    has_species(result, key) == (totals.get(key) is some(outings) and is_wanted(outings))
  }

  claim result.size == totals.count((_, outings) => is_wanted(outings))

  keys = totals.keys().filter(key => is_wanted(totals[key]))
  prove keys.size == totals.count((_, outings) => is_wanted(outings))
  keys.sorted().map(key => naming.species(db, key))
}

fn missing_from(db: State, here: Map<Text, Int>, anywhere: Map<Text, Int>) -> List<Species> {
  missing = anywhere.keys().filter(key => not here.has(key)).sorted_by(key => -anywhere[key])
  missing.first_items(elsewhere_shown).map(key => naming.species(db, key))
}
