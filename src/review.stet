// The new names that are waiting for a leader to check them.
import server/backend { User }
import ./access
import ./catalog { Listed }
import ./checklists
import ./lookalikes
import ./state { State }

pub data Unchecked { listed: Listed, lookalike: Listed? }

// `first` has the ones with a lookalike before the rest.
pub data Queue { first: List<Unchecked>, total: Int }

const most_shown = 30

export query queue(user: User, db: State) -> Queue {
  access.check_leader(user, "tidy the names")
  all = catalog.all(db, checklists.in_park(db))
  alike = lookalikes.find(all.map(listed => Text(listed.species.name)))
  var waiting = List<Unchecked>()
  for at, listed in all {
    if listed.species.group is not none { continue }
    waiting.push(Unchecked { listed, lookalike: alike[at].map(other => all[other]) })
  }

  waiting.sort_by(unchecked => unchecked.lookalike is none)
  Queue { first: waiting.first_items(most_shown), total: waiting.size }
}
