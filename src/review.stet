// The new names that are waiting for a leader to check them.
import text_search
import server/backend { User }
import ./access
import ./catalog { Listed }
import ./survey
import ./lookalikes
import ./state { State }

pub data Unchecked { listed: Listed, lookalike: Listed? }

// `first` has the ones with a lookalike before the rest.
pub data Queue { first: List<Unchecked>, total: Int }

const most_shown = 30

export query queue(user: User, db: State) -> Queue {
  access.check_leader(user, "tidy the names")
  all = catalog.all(db, survey.in_park(db))
  offers = offers_for(all)
  var waiting = List<Unchecked>()
  for at, listed in all {
    if listed.species.group is not none { continue }
    waiting.push(Unchecked { listed, lookalike: offers[at].map(other => all[other]) })
  }

  waiting.sort_by(unchecked => unchecked.lookalike is none)
  Queue { first: waiting.first_items(most_shown), total: waiting.size }
}

// For each species, the position of the one that it's offered a merge with.
fn offers_for(all: [Listed]) -> List<Int?> {
  // Of equally alike names, `find` gives the first. So the commonest go first, and then by
  // alphabet.
  ranks =
    all.map(it => (-it.presences.sum(here => here.seen_on), text_search.fold(it.species.name)))
  ranked = List.filled_by(all.size, at => at).sorted_by(at => (ranks[at].0, ranks[at].1[..]))
  alike = lookalikes.find(ranked.map(at => Text(all[at].species.name)))

  var offers = List<Int?>.filled(all.size, none)
  for rank, at in ranked {
    other = alike[rank] else continue
    is_offered_back = alike[other] == rank and all[ranked[other]].species.group is none
    if not (is_offered_back and rank < other) { offers[at] = ranked[other] }
  }

  offers
}
