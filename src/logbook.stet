// Everyone's outings, and what each one added to the survey.
import calls
import fields
import time
import server/backend { User }
import ./access
import ./account
import ./checklists { Checklist }
import ./habitats
import ./naming { Species }
import ./outings
import ./rows { SentList }
import ./sharing { Outline }
import ./state { State }
import ./tally

pub data Entry {
  party: Text,
  day: time.Date,
  habitat: Text,
  senders: List<Text>,
  species: Int,
  new_here: Int,
  shares_day: Bool,  // Whether the habitat has another outing on that day.
}

pub Entry is fields.Fields

// The newest comes first.
export query entries(_user: User, db: State) -> List<Entry> {
  in_park = checklists.in_park(db)
  var all = List<Entry>()
  for habitat in habitats.all(db) {
    all.append(entries_in(db, checklists.in_habitat(in_park, habitat.id)))
  }

  order = Set.of(in_park.map(checklist => checklist.outing.party))
  all.sorted_by(entry => order.position(entry.party) else never).reversed()
}

pub fn entries_in(db: State, in_habitat: [Checklist]) -> List<Entry> {
  firsts = tally.discoveries(in_habitat)
  List.filled_by(in_habitat.size, i => {
    checklist = in_habitat[i]
    shares_day =
      [i - 1, i + 1].any(next => in_habitat.get(next)?.outing.day == checklist.outing.day)
    Entry {
      party: checklist.outing.party,
      day: checklist.outing.day,
      habitat: habitats.name_of(db, checklist.outing.habitat_id),
      senders: account.names_of(db, checklist.sender_ids),
      species: checklist.species.size,
      new_here: firsts[i].size,
      shares_day,
    }
  })
}

pub type Novelty = new_to_park | new_to_habitat | known

// `written_as` has the merged names that the list has for this species.
pub data Find { species: Species, novelty: Novelty, written_as: List<Text> }

pub data Report {
  day: time.Date,
  habitat_id: Text,
  habitat: Text,
  author: Text,
  corrected_by: Text?,
  finds: List<Find>,
  editable: outings.Written?,  // This is none unless the user may change the list.
}

export query report(user: User, db: State, id: Text) -> Report {
  list = access.list(db, user, id)
  Report {
    day: list.day,
    habitat_id: list.habitat_id,
    habitat: habitats.name_of(db, list.habitat_id),
    author: account.name_of(db, list.author_id),
    corrected_by: list.corrected_by.map(leader_id => account.name_of(db, leader_id)),
    finds: finds(db, id, list),
    editable: if access.may_change(user, list) {
      outings.written(db, user, id, list)
    } else {
      none
    },
  }
}

fn finds(db: State, id: Str, list: SentList) -> List<Find> {
  (in_park, outing) = (checklists.in_park(db), list.outing(id))
  position = in_park.find_where(it => it.outing == outing) else panic("every outing is listed")
  news = novelties(in_park[..position], list.habitat_id, checklists.species_on(db, list).sorted())
  news.map((key, novelty) => {
    merged = list.names.filter(written => written != key and naming.species_of(db, written) == key)
    Find {
      species: naming.species(db, key),
      novelty,
      written_as: merged.map(written => Text(naming.name(db, written).spelling)),
    }
  })
}

// How new each of these species is, after the earlier outings. They stay in this order.
fn novelties(earlier: [Checklist], habitat_id: Str, species: [Text]) -> Map<Text, Novelty> {
  var found = Map.of(species, key => (key, Novelty.new_to_park))
  for checklist in earlier {
    is_here = checklist.outing.habitat_id == habitat_id
    for key in checklist.species {
      if edit found.get(key) is some(novelty) and novelty != :known {
        novelty = if is_here { :known } else { :new_to_habitat }
      }
    }
  }

  found
}

pub data Contribution { key id: Text, sender: Text, species: Int }

pub data OutingReport {
  outline: Outline,
  habitat: Text,
  lists: List<Contribution>,
  finds: List<Find>,
  others: List<Outline>,  // These have the same habitat and day.
}

export query outing(user: User, db: State, party: Text) -> OutingReport {
  in_park = checklists.in_park(db)
  position = in_park.find_where(it => it.outing.party == party)
    else fail calls.not_found("That outing's lists have all been moved or deleted.")
  checklist = in_park[position]
  habitat_id = checklist.outing.habitat_id
  news = novelties(in_park[..position], habitat_id, checklist.species.keys().sorted())
  OutingReport {
    outline: sharing.outline(db, checklist),
    habitat: habitats.name_of(db, habitat_id),
    lists: checklist.list_ids.map(id => {
      list = access.list(db, user, id)
      species = Set.of(checklists.species_on(db, list)).size
      Contribution { id, sender: account.name_of(db, list.author_id), species }
    }),
    finds: news.map((key, novelty) => Find {
      species: naming.species(db, key),
      novelty,
      written_as: [],
    }),
    others: sharing.others_beside(db, checklist.outing),
  }
}
