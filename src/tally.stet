// Counting species over a run of outings.
import ../share/chao2 { Counts }
import ./survey { Outing }

pub data Tally {
  outings_with: Map<Text, Int>,  // How many of the outings each species was seen on.
  curve: List<Int>,              // How many species had been found by the end of each outing.
}

// How many of the outings a species was seen on.
pub spec fn times_seen(outings: [Outing], species: Text) -> Int {
  outings.count(outing => outing.species.has(species))
}

// The species that were seen on any of the outings.
pub spec fn found_on(outings: [Outing]) -> SpecSet<Text> {
  claim every species: Text { result.has(species) == (times_seen(outings, species) > 0) }

  last = outings.last() else return SpecSet<Text>()
  found_on(outings[..outings.size - 1]).union(SpecSet.of(last.species.keys()))
}

// How many species were seen on just this many of the outings.
pub spec fn number_seen(outings: [Outing], times: Int) -> Int {
  found_on(outings).keys().count(species => times_seen(outings, species) == times)
}

// Whether each species counts once for each outing that has it, and is left out if none does.
pub spec fn is_tally_of(outings_with: Map<Text, Int>, outings: [Outing]) -> Bool {
  (every species: Text {
    (outings_with.get(species) else 0) == times_seen(outings, species)
  }) and every _, seen_on in outings_with { seen_on >= 1 }
}

// Whether these are the numbers that Chao2 asks for.
pub spec fn are_counts_of(counts: Counts, outings: [Outing]) -> Bool {
  counts.outings == outings.size
    and counts.found == found_on(outings).size()
    and counts.once == number_seen(outings, 1)
    and counts.twice == number_seen(outings, 2)
}

// Whether each point is the number of species that had been found by the end of that outing.
pub spec fn is_curve_of(curve: [Int], outings: [Outing]) -> Bool {
  curve.size == outings.size
    and every i in 0..curve.size { curve[i] == found_on(outings[..i + 1]).size() }
}

pub fn of(outings: [Outing]) -> Tally {
  claim is_tally_of(result.outings_with, outings)
  claim are_counts_of(result.counts(), outings)
  claim is_curve_of(result.curve, outings)

  // The curve never falls, and ends at the number found.
  claim every i in 1..result.curve.size { result.curve[i - 1] <= result.curve[i] }
  claim (result.curve.last() else 0) == result.counts().found

  var outings_with = Map<Text, Int>(), curve = List<Int>()
  for at, outing in outings {
    // The map is the tally of the outings so far, so its size is the curve's next point.
    invariant is_tally_of(outings_with, outings[..at])
    invariant curve.size == at

    add_outing(edit outings_with, outing.species)
    proof gives_the_counts(outings_with, outings[..at + 1], 1)
    curve.push(outings_with.size)
  }

  proof gives_the_counts(outings_with, outings, 1)
  proof gives_the_counts(outings_with, outings, 2)
  Tally { outings_with, curve }
}

fn add_outing(edit outings_with: Map<Text, Int>, seen: Set<Text>) {
  claim every species: Text {
    outings_with.get(species)
      == if seen.has(species) {
        some(((old outings_with).get(species) else 0) + 1)
      } else {
        (old outings_with).get(species)
      }
  }

  claim outings_with.size >= old outings_with.size

  for species in seen { outings_with.get_or_insert(species, 0) += 1 }
}

pub fn Tally.counts(self) -> Counts {
  Counts {
    outings: @curve.size,
    found: @outings_with.size,
    once: @outings_with.count((_, seen_on) => seen_on == 1),
    twice: @outings_with.count((_, seen_on) => seen_on == 2),
  }
}

// For each outing, the species that no earlier one had.
pub fn discoveries(outings: [Outing]) -> List<Set<Text>> {
  claim result.size == outings.size
  claim every i, firsts in result {
    every species: Text {
      firsts.has(species)
        == (outings[i].species.has(species) and times_seen(outings[..i], species) == 0)
    }
  }

  var known = Set<Text>(), firsts = List<Set<Text>>()
  for at, outing in outings {
    invariant every species: Text {
      known.has(species) == (times_seen(outings[..at], species) > 0)
    }

    invariant firsts.size == at

    firsts.push(outing.species.difference(known))
    known.add_all(outing.species)
  }

  firsts
}

// The map's keys are the species found, in another order, so they give the same counts.
proof fn gives_the_counts(outings_with: Map<Text, Int>, outings: [Outing], times: Int) {
  require is_tally_of(outings_with, outings)
  claim outings_with.size == found_on(outings).size()
  claim outings_with.count((_, seen_on) => seen_on == times) == number_seen(outings, times)

  (keys, found) = (outings_with.keys(), found_on(outings).keys())
  pigeonhole(keys, key => key, found)
  pigeonhole(found, key => key, keys)
  some_keys = keys.filter(species => times_seen(outings, species) == times)
  some_found = found.filter(species => times_seen(outings, species) == times)
  pigeonhole(some_keys, key => key, some_found)
  pigeonhole(some_found, key => key, some_keys)
  prove outings_with.count((_, seen_on) => seen_on == times)
    == keys.count(species => times_seen(outings, species) == times)
}
