// Where the next outing should go.
import ../share/chao2 { Counts }

pub data Candidate { counts: Counts, is_closed: Bool = false }

// Returns the position of the habitat to go to. Of those that are level, the first is chosen.
pub fn choose(candidates: [Candidate]) -> Int? {
  // Somewhere is suggested unless everywhere is closed, and it's never a closed habitat.
  claim (result is none) == (every candidate in candidates { candidate.is_closed })
  claim if result is some(at) { 0 <= at < candidates.size and not candidates[at].is_closed }

  // A habitat with fewer than two outings comes first. Otherwise no open one has more left to find.
  claim if result is some(at) {
    every other in candidates {
      other.is_closed
        or candidates[at].counts.outings < 2
        or (other.counts.outings >= 2 and other.counts.unseen() <= candidates[at].counts.unseen())
    }
  }

  var best: Int? = none
  for at, candidate in candidates {
    if candidate.is_closed { continue }
    if best is some(rival) and not is_better(candidate.counts, candidates[rival].counts) {
      continue
    }

    best = at
  }

  best
}

fn is_better(one: Counts, other: Counts) -> Bool {
  if one.has_estimate() and other.has_estimate() and one.unseen() != other.unseen() {
    one.unseen() > other.unseen()
  } else {
    one.outings < other.outings
  }
}
