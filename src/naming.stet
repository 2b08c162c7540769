// Which species each name stands for. A species is known by the key of the name that it goes by.
// Merging changes only the names, and never a list, so it can be undone exactly.
part proofs/naming

import calls
import unicode
import ../share/groups { Group }
import ./rows { Name, Spelling }
import ./state { State }
import ../share/wording

// A species as the page is told of it.
pub data Species { key: Text, name: Spelling, group: Group? }

pub fn species(db: State, key: Str) -> Species {
  saved = name(db, key)
  Species { key, name: saved.spelling, group: saved.group }
}

// Tidies what someone has typed, or tells them why it won't do.
pub fn spelling_of(typed: Str) -> Spelling {
  tidied = wording.tidy(typed)
  start = unicode.first_graphemes(tidied, 30)
  if not has_letter(wording.key_of(tidied)) {
    fail calls.invalid("“{start}” isn't a name, since it has no letters.")
  }

  Spelling.of(tidied)
    else fail calls.invalid("“{start}…” is too long. A name can have 80 characters.")
}

fn has_letter(text: Str) -> Bool {
  for char in text.chars {
    if unicode.is_letter(char) { return true }
  }

  false
}

// The key that a name is saved under, or will be. That's its `wording.key_of`, unless an earlier
// release, which told more spellings apart, saved it under another.
pub fn key_for(db: State, spelling: Str) -> Text {
  claim is_saved_under(db, wording.key_of(spelling), result)
  claim every saved: Text {
    if is_saved_under(db, wording.key_of(spelling), saved) { saved == result }
  }

  key = wording.key_of(spelling)
  if db.species_names.has(key) { return key }
  db.species_names.all_with_key(it => it.spelled, key).keys().min() else key
}

pub spec fn is_saved_under(db: State, key: Text, saved: Text) -> Bool {
  opaque

  if db.species_names.row(key) is none and any other: Text { is_spelled(db, other, key) } {
    is_spelled(db, saved, key) and every other: Text {
      if is_spelled(db, other, key) { saved <= other }
    }
  } else {
    saved == key
  }
}

spec fn is_spelled(db: State, saved: Text, key: Text) -> Bool {
  db.species_names.row(saved) is some(name) and wording.key_of(name.spelling) == key
}

pub spec fn have_same_keys(before: State, after: State) -> Bool {
  every key: Text {
    every saved: Text {
      is_saved_under(after, key, saved) == is_saved_under(before, key, saved)
    }
  }
}

// Returns the name's key, and adds the name if nobody has used it before.
pub fn learn(edit db: State, spelling: Spelling) -> Text {
  claim every saved: Text {
    is_saved_under(old db, wording.key_of(spelling), saved) == (saved == result)
  }

  claim have_same_keys(old db, db)
  claim db.species_names.row(result) == ((old db).species_names.row(result) else Name { spelling })
  claim every other: Text {
    other == result or identical(db.species_names.row(other), (old db).species_names.row(other))
  }

  claim only_adds_names(old db, db) and differ_only_in_names(old db, db)
  claim if (old db).has_sound_merges() { db.has_sound_merges() }

  key = key_for(db, spelling)
  if not db.species_names.has(key) { db.species_names.insert(key, Name { spelling }) }
  proof keys_stay_the_same(old db, db)
  key
}

pub fn name(db: State, key: Str) -> Name {
  db.species_names.get(key) else panic("no name is ever forgotten")
}

// The species that a name counts as.
pub spec fn counts_as(db: State, key: Text) -> Text { db.merges_of(key).last() else key }

pub fn species_of(db: State, key: Str) -> Text {
  claim result == counts_as(db, key)

  db.species_names.get(key)?.merged_into() else key
}

// The keys of the names that have been merged into this species.
pub fn aliases_of(db: State, key: Str) -> List<Text> {
  claim every alias: Text { result.has(alias) == (db.merges_of(alias).last() == key) }
  claim result.all_distinct(alias => alias)

  db.species_names.all_with_key(it => it.merged_into, key).keys()
}

// The keys of all the names that count as these species, including their own.
pub fn names_of(db: State, species: [Text]) -> Set<Text> {
  var names = Set.of(species)
  for key in species {
    for alias in take aliases_of(db, key) { names.put(alias) }
  }

  names
}

// Whether every name that counted as `dropped` now counts as `kept`, and the rest as they did.
pub spec fn is_merge(before: State, after: State, dropped: Text, kept: Text) -> Bool {
  every key: Text {
    was = counts_as(before, key)
    counts_as(after, key) == if was == dropped { kept } else { was }
  }
}

// Whether `key` is this name, or was merged by way of it.
pub spec fn goes_through(db: State, key: Text, name: Text) -> Bool {
  key == name or db.merges_of(key).has(name)
}

// Whether undoing the merge of `dropped` would take back just the names that had counted as it.
pub spec fn can_be_undone(before: State, after: State, dropped: Text) -> Bool {
  every key: Text {
    goes_through(after, key, dropped) == (counts_as(before, key) == dropped)
  }
}

// Whether `freed` and the names that were merged by way of it now count as it, and the rest as they
// did.
pub spec fn is_separation(before: State, after: State, freed: Text) -> Bool {
  every key: Text {
    counts_as(after, key)
      == if goes_through(before, key, freed) { freed } else { counts_as(before, key) }
  }
}

pub spec fn differ_only_in_names(before: State, after: State) -> Bool {
  identical(after, State { ..before, species_names: after.species_names })
}

// Whether each name is as it was, and any new one is a species of its own, with no group.
pub spec fn only_adds_names(before: State, after: State) -> Bool {
  every key: Text {
    (was, now) = (before.species_names.row(key), after.species_names.row(key))
    identical(now, was) or (was is none and after.merges_of(key).is_empty() and now?.group is none)
  }
}

pub spec fn has_same_label(before: State, after: State, key: Text) -> Bool {
  (was, now) = (before.species_names.row(key), after.species_names.row(key))
  now?.spelling == was?.spelling and now?.group == was?.group
}

pub spec fn differ_only_in_merges(before: State, after: State) -> Bool {
  differ_only_in_names(before, after) and every key: Text { has_same_label(before, after, key) }
}

// From now on `dropped` and its aliases count as `kept`. Both have to be in use.
pub fn merge(edit db: State, dropped: Str, kept: Str) {
  require dropped != kept
  require db.is_in_use(dropped) and db.is_in_use(kept)
  claim is_merge(old db, db, dropped, kept) and differ_only_in_merges(old db, db)
  claim every key: Text { db.merges_of(key) == after_merge(old db, key, dropped, kept) }
  claim if (old db).has_sound_merges() {
    can_be_undone(old db, db, dropped) and db.has_sound_merges()
  }

  aliases = aliases_of(db, dropped)
  for done, key in aliases {
    invariant differ_only_in_merges(old db, db)
    invariant every other: Text {
      was = (old db).merges_of(other)
      db.merges_of(other) == if aliases[..done].has(other) { was + [kept] } else { was }
    }

    _ = db.species_names.update(key, alias => { alias.merged_through.push(kept) })
  }

  _ = db.species_names.update(dropped, merged => { merged.merged_through.push(kept) })
  proof merge_is_sound(old db, db, dropped, kept)
}

// Makes a name a species of its own again, along with the names that had been merged into it.
pub fn separate(edit db: State, freed: Str) {
  require db.species_names.has(freed)
  claim differ_only_in_merges(old db, db)
  claim every key: Text { db.merges_of(key) == after_separation(old db, key, freed) }
  claim if (old db).has_sound_merges() {
    is_separation(old db, db, freed) and db.has_sound_merges()
  }

  aliases = aliases_of(db, species_of(db, freed))
  for done, key in aliases {
    invariant differ_only_in_merges(old db, db)
    invariant every other: Text {
      was = (old db).merges_of(other)
      db.merges_of(other) == if aliases[..done].has(other) { up_to(was, freed) } else { was }
    }

    _ = db.species_names.update(key, alias => {
      if alias.merged_through.find(freed) is some(at) { alias.merged_through.truncate(at + 1) }
    })
  }

  _ = db.species_names.update(freed, name => { name.merged_through.clear() })
  proof separation_is_sound(old db, db, freed)
}
