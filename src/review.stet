// The new names that are waiting for a leader to check them.
import server/backend { User }
import ./access
import ./catalog { Listed }
import ./checklists
import ./lookalikes { Plain }
import ./state { State }

pub data Unchecked { listed: Listed, lookalike: Listed? }

// `first` has the ones with a lookalike before the rest.
pub data Queue { first: List<Unchecked>, total: Int }

const most_shown = 30

export query queue(user: User, db: State) -> Queue {
  access.check_leader(user, "tidy the names")
  all = catalog.all(db, checklists.in_park(db))
  names = all.map(listed => lookalikes.plain(listed.species.name))
  var waiting = List<Unchecked>()
  for at, listed in all {
    if listed.species.group is not none { continue }
    waiting.push(Unchecked { listed, lookalike: lookalike_of(names, at).map(other => all[other]) })
  }

  waiting.sort_by(unchecked => unchecked.lookalike is none)
  Queue { first: waiting.first_items(most_shown), total: waiting.size }
}

// Returns a position in `names`. A slip is likelier to be the same species than a short form is.
fn lookalike_of(names: [Plain], at: Int) -> Int? {
  var longer_form: Int? = none
  for other, name in names {
    if other == at { continue }
    if lookalikes.is_slip_for(names[at], name) { return other }
    if lookalikes.is_short_for(names[at], name) { longer_form = longer_form else other }
  }

  longer_form
}
