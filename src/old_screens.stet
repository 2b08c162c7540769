// Proves what happens when a list and a merge cross, by making the calls in turn. Nothing runs
// this code: `stet prove` shows that its claims hold for any saved data and any arguments.
import calls { Seen }
import server/backend { Tx, User }
import ./catalog { Alias }
import ./checklists { Checklist }
import ./naming
import ./outings { Details }
import ./state { State }
import ./tidying

// A list that was written before a merge, and arrives after it, counts in its habitat as just the
// species that it meant, with `kept` in place of `dropped`.
pub fn late_list_follows_the_merge(
  edit db: State,
  edit tx: Tx,
  leader: User,
  dropped: Text,
  kept: Text,
  volunteer: User,
  sent: Details,
) -> Checklist? {
  claim if succeeds {
    result is some(counted) and every species: Text {
      is_meant = means(old db, sent, species) or (species == kept and means(old db, sent, dropped))
      counted.species.has(species) == (is_meant and species != dropped)
    }
  }

  tidying.merge(leader, edit db, dropped, kept)
  proof naming.keys_stay_the_same(old db, db)
  id = outings.send(volunteer, edit db, edit tx, sent)
  in_habitat = checklists.in_habitat(checklists.in_park(db), sent.habitat_id)
  counted = try in_habitat.first_where(it => it.list_ids.has(id))
  prove db.lists.row(id) is some(saved)
    and every key: Text { saved.names.has(key) == has_name(old db, sent, key) }
  prove checklists.is_saved(db, counted)
  prove every species: Text {
    counted.species.has(species) == any key: Text {
      has_name(old db, sent, key) and naming.counts_as(db, key) == species
    }
  }

  counted
}

spec fn means(db: State, sent: Details, species: Text) -> Bool {
  any key: Text {
    has_name(db, sent, key) and naming.counts_as(db, key) == species
  }
}

spec fn has_name(db: State, sent: Details, key: Text) -> Bool {
  any name in sent.names { outings.is_key_of(db, key, name) }
}

// Undoing a merge makes every name count as it did before, even if a list arrived meanwhile.
pub fn undo_restores_every_name(
  edit db: State,
  edit tx: Tx,
  leader: User,
  dropped: Seen<Alias>,
  kept: Text,
  volunteer: User,
  sent: Details,
) {
  proved require db.has_sound_merges()
  claim if succeeds {
    every key: Text { naming.counts_as(db, key) == naming.counts_as(old db, key) }
  }

  tidying.merge(leader, edit db, dropped.value.key, kept)
  _ = outings.send(volunteer, edit db, edit tx, sent)
  prove db.has_sound_merges()
  prove naming.can_be_undone(old db, db, dropped.value.key)
  prove naming.is_merge(old db, db, dropped.value.key, kept)
  _ = tidying.undo_merge(leader, edit db, dropped)
}
