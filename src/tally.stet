// Counting species over a run of outings.
import ../share/chao2 { Counts }
import ./checklists { Checklist }

// How many of the outings each species was seen on.
pub fn outings_by_species(checklists: [Checklist]) -> Map<Text, Int> {
  // A species counts once for each outing that has it, and it's left out if none does.
  claim every species: Text {
    (result.get(species) else 0) == checklists.count(list => list.species.has(species))
  }

  claim every _, outings in result { outings >= 1 }

  var totals = Map<Text, Int>()
  for checklist in checklists {
    for species in checklist.species { totals.get_or_insert(species, 0) += 1 }
  }

  totals
}

pub fn counts(checklists: [Checklist]) -> Counts {
  totals = outings_by_species(checklists)
  Counts {
    outings: checklists.size,
    found: totals.size,
    once: totals.count((_, outings) => outings == 1),
    twice: totals.count((_, outings) => outings == 2),
  }
}

// For each outing, the species that no earlier one had.
pub fn discoveries(checklists: [Checklist]) -> List<Set<Text>> {
  var known = Set<Text>(), firsts = List<Set<Text>>()
  for checklist in checklists {
    firsts.push(checklist.species.difference(known))
    known.add_all(checklist.species)
  }

  firsts
}

// How many species had been found by the end of each outing.
pub fn curve(checklists: [Checklist]) -> List<Int> {
  // It has a point for each outing, and never falls.
  claim result.size == checklists.size
  claim every i in 1..result.size { result[i - 1] <= result[i] }

  var known = Set<Text>(), heights = List<Int>()
  for checklist in checklists {
    known.add_all(checklist.species)
    heights.push(known.size)
  }

  heights
}
