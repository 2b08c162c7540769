// Which species each name stands for. A species is known by the key of the name that it goes by.
// Merging changes only the names, and never an outing's list, so it can be undone exactly.
import calls
import unicode
import ../share/groups { Group }
import ./rows { Name, Spelling }
import ./state { State }
import ./wording

// A species as the page is told of it.
pub data Species { key: Text, name: Spelling, group: Group? }

pub fn species(db: State, key: Str) -> Species {
  saved = name(db, key)
  Species { key, name: saved.spelling, group: saved.group }
}

// Tidies what someone has typed, or tells them why it won't do.
pub fn spelling_of(typed: Str) -> Spelling {
  tidied = wording.tidy(typed)
  start = unicode.first_graphemes(tidied, 30)
  if not has_letter(wording.key_of(tidied)) {
    fail calls.invalid("“{start}” isn't a name, since it has no letters.")
  }

  Spelling.of(tidied)
    else fail calls.invalid("“{start}…” is too long. A name can have 80 characters.")
}

fn has_letter(text: Str) -> Bool {
  for char in text.chars {
    if unicode.is_letter(char) { return true }
  }

  false
}

// Returns the name's key, and adds the name if nobody has used it before.
pub fn learn(edit db: State, spelling: Spelling) -> Text {
  key = wording.key_of(spelling)
  if not db.species_names.has(key) { db.species_names.insert(key, Name { spelling }) }
  key
}

pub fn name(db: State, key: Str) -> Name {
  db.species_names.get(key) else panic("no name is ever forgotten")
}

// The species that a name counts as.
pub spec fn counts_as(db: State, key: Text) -> Text {
  db.species_names.row(key)?.merged_through.last() else key
}

pub fn species_of(db: State, key: Str) -> Text {
  claim result == counts_as(db, key)

  db.species_names.get(key)?.merged_into() else key
}

// The keys of the names that have been merged into this species.
pub fn aliases_of(db: State, key: Str) -> List<Text> {
  db.species_names.all_with_key(it => it.merged_into, key).keys()
}

// From now on `dropped` and its aliases count as `kept`. Both have to be in use.
pub fn merge(edit db: State, dropped: Str, kept: Str) {
  require dropped != kept
  require db.is_in_use(dropped) and db.is_in_use(kept)

  for key in aliases_of(db, dropped) {
    _ = db.species_names.update(key, alias => { alias.merged_through.push(kept) })
  }

  _ = db.species_names.update(dropped, merged => { merged.merged_through.push(kept) })
}

// Makes a name a species of its own again, along with the names that had been merged into it.
pub fn separate(edit db: State, key: Str) {
  for alias_key in aliases_of(db, species_of(db, key)) {
    _ = db.species_names.update(alias_key, alias => {
      if alias.merged_through.find(key) is some(at) { alias.merged_through.truncate(at + 1) }
    })
  }

  _ = db.species_names.update(key, freed => { freed.merged_through.clear() })
}
