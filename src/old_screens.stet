// Proves what happens when a list and a merge cross, by making the calls in turn. Nothing runs
// this code: `stet prove` shows that its claims hold for any saved data and any arguments.
import calls { Seen }
import server/backend { Tx, User }
import ./catalog { Alias }
import ./survey { Outing }
import ./naming
import ./outings { Details }
import ./sharing { Submission }
import ./state { State }
import ./tidying

// A list that was written before a merge, and arrives after it, brings its outing just the species
// that it meant, with `kept` in place of `dropped`. Returns its id, and that outing as it's
// counted.
pub fn late_list_follows_the_merge(
  edit db: State,
  edit tx: Tx,
  leader: User,
  dropped: Text,
  kept: Text,
  volunteer: User,
  submission: Submission,
) -> (Text, Outing)? {
  spec sent = submission.details()
  claim if succeeds {
    result is some((id, counted)) and every species: Text {
      is_meant = means(old db, sent, species) or (species == kept and means(old db, sent, dropped))
      is_from_others = any other in counted.list_ids {
        other != id and survey.has_species(db, other, species)
      }

      counted.species.has(species) == ((is_meant and species != dropped) or is_from_others)
    }
  }

  tidying.merge(leader, edit db, dropped, kept)
  proof naming.keys_stay_the_same(old db, db)
  id = sharing.send(volunteer, edit db, edit tx, submission).id
  in_habitat = survey.in_habitat(survey.in_park(db), submission.habitat_id)
  counted = try in_habitat.first_where(it => it.list_ids.has(id))
  prove db.lists.row(id) is some(saved)
    and every key: Text { saved.names.has(key) == has_name(old db, sent, key) }
  prove survey.is_saved(db, counted)
  prove every species: Text {
    survey.has_species(db, id, species) == any key: Text {
      has_name(old db, sent, key) and naming.counts_as(db, key) == species
    }
  }

  (id, counted)
}

spec fn means(db: State, sent: Details, species: Text) -> Bool {
  any key: Text {
    has_name(db, sent, key) and naming.counts_as(db, key) == species
  }
}

spec fn has_name(db: State, sent: Details, key: Text) -> Bool {
  any name in sent.names { outings.is_key_of(db, key, name) }
}

// Undoing a merge makes every name count as it did before, even if a list arrived meanwhile.
pub fn undo_restores_every_name(
  edit db: State,
  edit tx: Tx,
  leader: User,
  dropped: Seen<Alias>,
  kept: Text,
  volunteer: User,
  sent: Submission,
) {
  proved require db.has_sound_merges()
  claim if succeeds {
    every key: Text { naming.counts_as(db, key) == naming.counts_as(old db, key) }
  }

  tidying.merge(leader, edit db, dropped.value.key, kept)
  _ = sharing.send(volunteer, edit db, edit tx, sent)
  prove db.has_sound_merges()
  prove naming.can_be_undone(old db, db, dropped.value.key)
  prove naming.is_merge(old db, db, dropped.value.key, kept)
  _ = tidying.undo_merge(leader, edit db, dropped)
}
