// Counting species over a run of outings.
import ../share/chao2 { Counts }
import ./checklists { Checklist }

pub data Tally {
  outings_with: Map<Text, Int>,  // How many of the outings each species was seen on.
  curve: List<Int>,              // How many species had been found by the end of each outing.
}

pub fn of(checklists: [Checklist]) -> Tally {
  // A species counts once for each outing that has it, and it's left out if none does.
  claim every species: Text {
    (result.outings_with.get(species) else 0) == checklists.count(list => list.species.has(species))
  }

  claim every _, outings in result.outings_with { outings >= 1 }

  // The curve has a point for each outing, never falls, and ends at the number found.
  claim result.curve.size == checklists.size
  claim every i in 1..result.curve.size { result.curve[i - 1] <= result.curve[i] }
  claim (result.curve.last() else 0) == result.counts().found

  var outings_with = Map<Text, Int>(), curve = List<Int>()
  for checklist in checklists {
    for species in checklist.species { outings_with.get_or_insert(species, 0) += 1 }
    curve.push(outings_with.size)
  }

  Tally { outings_with, curve }
}

pub fn Tally.counts(self) -> Counts {
  Counts {
    outings: @curve.size,
    found: @outings_with.size,
    once: @outings_with.count((_, outings) => outings == 1),
    twice: @outings_with.count((_, outings) => outings == 2),
  }
}

// For each outing, the species that no earlier one had.
pub fn discoveries(checklists: [Checklist]) -> List<Set<Text>> {
  var known = Set<Text>(), firsts = List<Set<Text>>()
  for checklist in checklists {
    firsts.push(checklist.species.difference(known))
    known.add_all(checklist.species)
  }

  firsts
}
