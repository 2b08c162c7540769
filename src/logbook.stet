// Everyone's outings and their lists, and what each one added to the survey.
import calls
import fields
import time
import server/backend { User }
import ./access
import ./account
import ./survey { Outing }
import ./habitats
import ./naming { Species }
import ./outings
import ./sharing { Outline }
import ./state { State }
import ./tally

// The logbook's line about one outing.
pub data Entry {
  party: Text,
  day: time.Date,
  habitat: Text,
  senders: List<Text>,
  species: Int,
  new_here: Int,
  shares_day: Bool,  // Whether the habitat has another outing on that day.
}

pub Entry is fields.Fields

// The newest comes first.
export query entries(_user: User, db: State) -> List<Entry> {
  in_park = survey.in_park(db)
  var all = List<Entry>()
  for habitat in habitats.all(db) {
    all.append(entries_in(db, survey.in_habitat(in_park, habitat.id)))
  }

  order = Set.of(in_park.map(outing => outing.key.party))
  all.sorted_by(entry => order.position(entry.party) else never).reversed()
}

pub fn entries_in(db: State, in_habitat: [Outing]) -> List<Entry> {
  firsts = tally.discoveries(in_habitat)
  List.filled_by(in_habitat.size, i => {
    outing = in_habitat[i]
    shares_day = [i - 1, i + 1].any(next => in_habitat.get(next)?.key.day == outing.key.day)
    Entry {
      party: outing.key.party,
      day: outing.key.day,
      habitat: habitats.name_of(db, outing.key.habitat_id),
      senders: account.names_of(db, outing.sender_ids),
      species: outing.species.size,
      new_here: firsts[i].size,
      shares_day,
    }
  })
}

pub type Novelty = new_to_park | new_to_habitat | known

// `written_as` has the merged names that the list has for this species.
pub data Find { species: Species, novelty: Novelty, written_as: List<Text> }

pub data ListReport {
  day: time.Date,
  habitat_id: Text,
  habitat: Text,
  author: Text,
  corrected_by: Text?,
  finds: List<Find>,
  editable: outings.Written?,  // This is none unless the user may change the list.
}

// One list's screen. Old pages call this by its name, which is from when a list was a whole outing.
export query report(user: User, db: State, id: Text) -> ListReport {
  list = access.list(db, user, id)
  history = history_of(db, list.outing(id).party)
  ListReport {
    day: list.day,
    habitat_id: list.habitat_id,
    habitat: habitats.name_of(db, list.habitat_id),
    author: account.name_of(db, list.author_id),
    corrected_by: list.corrected_by.map(leader_id => account.name_of(db, leader_id)),
    finds: finds(db, history, survey.species_on(db, list), list.names),
    editable: if access.may_change(user, list) {
      outings.written(db, user, id, list)
    } else {
      none
    },
  }
}

pub data Contribution { key id: Text, sender: Text, species: Int }

pub data OutingReport {
  outline: Outline,
  habitat: Text,
  lists: List<Contribution>,
  finds: List<Find>,
  others: List<Outline>,  // These have the same habitat and day.
}

// One outing's screen.
export query outing(user: User, db: State, party: Text) -> OutingReport {
  history = history_of(db, party)
  outing = history.outing
  OutingReport {
    outline: sharing.outline(db, outing),
    habitat: habitats.name_of(db, outing.key.habitat_id),
    lists: outing.list_ids.map(id => {
      list = access.list(db, user, id)
      species = Set.of(survey.species_on(db, list)).size
      Contribution { id, sender: account.name_of(db, list.author_id), species }
    }),
    finds: finds(db, history, outing.species.keys(), Set()),
    others: sharing.others_beside(db, outing.key),
  }
}

// An outing, and all those in the park that came before it.
data History { outing: Outing, earlier: List<Outing> }

fn history_of(db: State, party: Str) -> History {
  var all = survey.in_park(db)
  position = all.find_where(it => it.key.party == party)
    else fail calls.not_found("That outing's lists have all been moved or deleted.")
  outing = all.swap_remove(position)
  all.truncate(position)
  History { outing, earlier: all }
}

// `written` has one list's names as they were written. It's empty for a whole outing.
fn finds(db: State, history: History, species: [Text], written: Set<Text>) -> List<Find> {
  novelties(history, species.sorted()).map((key, novelty) => {
    merged = written.filter(name => name != key and naming.species_of(db, name) == key)
    Find {
      species: naming.species(db, key),
      novelty,
      written_as: merged.map(name => Text(naming.name(db, name).spelling)),
    }
  })
}

// How new each of these species was on the outing. They stay in this order.
fn novelties(history: History, species: [Text]) -> Map<Text, Novelty> {
  var found = Map.of(species, key => (key, Novelty.new_to_park))
  for earlier in history.earlier {
    is_here = earlier.key.habitat_id == history.outing.key.habitat_id
    for key in earlier.species {
      if edit found.get(key) is some(novelty) and novelty != :known {
        novelty = if is_here { :known } else { :new_to_habitat }
      }
    }
  }

  found
}
