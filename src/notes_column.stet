// The spreadsheet's "Field notes": whose notes go in each cell, and how they're worded.
import server/backend { User }
import server/private_rows { Private }
import ./access
import ./account
import ./indenting { indented, is_indented }
import ./roles { Role }
import ./rows { FieldNotes }
import ./state { State }
import ./survey { Outing }

// A list's notes, or none if they're blank or the user may not read them.
pub fn notes_to_show(db: State, user: User, list_id: Str) -> FieldNotes? {
  notes = try access.field_notes(db, user, list_id)
  if notes.is_blank() { none } else { notes }
}

pub fn is_empty(db: State, user: User) -> Bool {
  db.lists.all().keys().all(id => notes_to_show(db, user, id) is none)
}

// Whether these are just the lists among `all` that have the species and notes to show, in order.
spec fn are_noted(db: State, user: User, species: Text, ids: [Text], all: [Text]) -> Bool {
  ids == all.filter(
    id => survey.has_species(db, id, species) and notes_to_show(db, user, id) is not none
  )
}

// For each species, the outing's lists that have it and give a signed note, in the order of
// sending.
pub fn noted_lists(db: State, user: User, outing: Outing) -> Map<Text, List<Text>> {
  claim every key: Text {
    are_noted(db, user, key, result.get(key) else [], outing.list_ids)
  }

  // No note is on a row for another outing, or for a species that its list doesn't have.
  claim if survey.is_saved(db, outing) {
    every key, ids in result {
      every id in ids {
        db.outing_of(id) == outing.key and survey.has_species(db, id, key)
      }
    }
  }

  var noted = Map<Text, List<Text>>()
  for done, id in outing.list_ids {
    invariant every key: Text {
      are_noted(db, user, key, noted.get(key) else [], outing.list_ids[..done])
    }

    if notes_to_show(db, user, id) is none { continue }
    list = db.lists.get(id) else panic("an outing's lists exist")
    species = Set.of(survey.species_on(db, list))
    spec earlier = noted
    for key in species {
      invariant every other: Text {
        (noted.get(other) else [])
          == (earlier.get(other) else [])
            + if species.has(other) and not _rest.has(other) { [id] } else { [] }
      }

      noted.get_or_insert(key, []).push(id)
    }
  }

  noted
}

pub fn cell(db: State, user: User, list_ids: [Text]) -> Text {
  list_ids.filter_map(id => signed_note(db, user, id)).join("\n")
}

// A list's notes under its sender's name. Its later lines are indented, so that none can pass for
// someone else's note.
pub fn signed_note(db: State, user: User, list_id: Str) -> Text? {
  claim if result is some(text) { is_indented(text) }
  claim if db.lists.row(list_id) is not none {
    (result is none) == (notes_to_show(db, user, list_id) is none)
  }

  claim every notes: FieldNotes {
    if db.lists.row(list_id) is some(list)
        and db.field_notes.row(list_id) == Private(list.author_id, notes) {
      if (user.id == list.author_id or user.role >= Role.leader.rank()) and not notes.is_blank() {
        result == indented("{account.name_of(db, list.author_id)}: {notes}")
      } else {
        result is none
      }
    }
  }

  notes = try notes_to_show(db, user, list_id)
  sender = try db.lists.read(list_id, list => account.name_of(db, list.author_id))
  indented("{sender}: {notes}")
}
