// Everyone's outings, and what each one added to the survey.
import fields
import time
import server/backend { User }
import ./access
import ./account
import ./checklists { Checklist }
import ./habitats
import ./naming { Species }
import ./outings
import ./rows { SentList }
import ./state { State }
import ./tally

pub data Entry {
  party: Text,
  day: time.Date,
  habitat: Text,
  senders: List<Text>,
  species: Int,
  new_here: Int,
}

pub Entry is fields.Fields

// The newest comes first.
export query entries(_user: User, db: State) -> List<Entry> {
  in_park = checklists.in_park(db)
  var all = List<Entry>()
  for habitat in habitats.all(db) {
    all.append(entries_in(db, checklists.in_habitat(in_park, habitat.id)))
  }

  order = Set.of(in_park.map(checklist => checklist.outing.party))
  all.sorted_by(entry => order.position(entry.party) else never).reversed()
}

pub fn entries_in(db: State, in_habitat: [Checklist]) -> List<Entry> {
  firsts = tally.discoveries(in_habitat)
  List.filled_by(in_habitat.size, i => {
    checklist = in_habitat[i]
    Entry {
      party: checklist.outing.party,
      day: checklist.outing.day,
      habitat: habitats.name_of(db, checklist.outing.habitat_id),
      senders: account.names_of(db, checklist.sender_ids),
      species: checklist.species.size,
      new_here: firsts[i].size,
    }
  })
}

pub type Novelty = new_to_park | new_to_habitat | known

// `written_as` has the merged names that the list has for this species.
pub data Find { species: Species, novelty: Novelty, written_as: List<Text> }

pub data Report {
  day: time.Date,
  habitat_id: Text,
  habitat: Text,
  author: Text,
  corrected_by: Text?,
  finds: List<Find>,
  editable: outings.Written?,  // This is none unless the user may change the list.
}

export query report(user: User, db: State, id: Text) -> Report {
  list = access.list(db, user, id)
  Report {
    day: list.day,
    habitat_id: list.habitat_id,
    habitat: habitats.name_of(db, list.habitat_id),
    author: account.name_of(db, list.author_id),
    corrected_by: list.corrected_by.map(leader_id => account.name_of(db, leader_id)),
    finds: finds(db, id, list),
    editable: if access.may_change(user, list) {
      outings.written(db, user, id, list)
    } else {
      none
    },
  }
}

fn finds(db: State, id: Str, list: SentList) -> List<Find> {
  (in_park, outing) = (checklists.in_park(db), list.outing(id))
  position = in_park.find_where(it => it.outing == outing) else panic("every outing is listed")
  Set.of(checklists.species_on(db, list)).keys().sorted().map(key => {
    merged = list.names.filter(written => written != key and naming.species_of(db, written) == key)
    Find {
      species: naming.species(db, key),
      novelty: novelty(in_park[..position], list.habitat_id, key),
      written_as: merged.map(written => Text(naming.name(db, written).spelling)),
    }
  })
}

fn novelty(earlier: [Checklist], habitat_id: Str, key: Str) -> Novelty {
  if earlier.any(it => it.outing.habitat_id == habitat_id and it.species.has(key)) { return :known }
  if earlier.any(it => it.species.has(key)) { :new_to_habitat } else { :new_to_park }
}
