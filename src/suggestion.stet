// Where the next outing should go.
import ../share/chao2 { Counts }

pub data Candidate { counts: Counts, is_closed: Bool = false }

// A habitat with fewer than two outings comes first, then the one with more unseen, and then the
// one with fewer outings.
pub spec fn is_ahead(one: Counts, other: Counts) -> Bool {
  if one.outings < 2 or other.outings < 2 { return one.outings < other.outings }
  one.unseen() > other.unseen() or (one.unseen() == other.unseen() and one.outings < other.outings)
}

// Returns the position of the habitat to go to. Of those that are level, the first is chosen.
pub fn choose(candidates: [Candidate]) -> Int? {
  // Somewhere is suggested unless everywhere is closed, and it's never a closed habitat.
  claim (result is none) == (every candidate in candidates { candidate.is_closed })
  claim if result is some(at) { 0 <= at < candidates.size and not candidates[at].is_closed }

  // No open habitat is ahead of it, and it's ahead of each one that was listed before it.
  claim if result is some(at) {
    every i, other in candidates {
      other.is_closed
        or (not is_ahead(other.counts, candidates[at].counts)
          and (i >= at or is_ahead(candidates[at].counts, other.counts)))
    }
  }

  var best: Int? = none
  for at, candidate in candidates {
    if candidate.is_closed { continue }
    if best is some(rival) and not is_better(candidate.counts, candidates[rival].counts) {
      continue
    }

    best = at
  }

  best
}

fn is_better(one: Counts, other: Counts) -> Bool {
  if one.has_estimate() and other.has_estimate() and one.unseen() != other.unseen() {
    one.unseen() > other.unseen()
  } else {
    one.outings < other.outings
  }
}
