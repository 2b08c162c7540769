// What a leader does to keep the species' names tidy.
import calls { Edit, Seen }
import server/backend { User }
import ../share/groups { Group }
import ./access
import ./catalog { Alias }
import ./survey
import ./naming
import ./roles { Role }
import ./rows { Name, Spelling }
import ./state { State }
import ../share/wording

// From now on the species `dropped` counts as `kept`, on every list.
export mutation merge(user: User, edit db: State, dropped: Text, kept: Text) {
  claim succeeds
    == (user.role >= Role.leader.rank()
      and dropped != kept
      and (old db).is_in_use(dropped)
      and (old db).is_in_use(kept))
  claim if succeeds { naming.is_merge(old db, db, dropped, kept) }
  claim if succeeds and (old db).has_sound_merges() {
    naming.can_be_undone(old db, db, dropped) and db.has_sound_merges()
  }

  claim naming.differ_only_in_merges(old db, db)

  access.check_leader(user, "merge names")
  if dropped == kept { fail calls.invalid("Choose two different names.") }
  check_in_use(db, dropped)
  check_in_use(db, kept)
  naming.merge(edit db, dropped, kept)
}

// Returns the species to show next. That's the one which the name counted as, unless it's now on no
// list, and so has no page. Then it's the freed name.
export mutation undo_merge(user: User, edit db: State, seen: Seen<Alias>) -> Text {
  claim succeeds
    == (user.role >= Role.leader.rank() and catalog.alias(old db, seen.value.key) == seen.value)
  claim if succeeds and (old db).has_sound_merges() {
    naming.is_separation(old db, db, seen.value.key)
  }

  claim naming.differ_only_in_merges(old db, db)

  access.check_leader(user, "undo a merge")
  alias =
    catalog.alias(db, seen.value.key) else fail calls.invalid("That name is no longer merged.")
  seen.check_unchanged(alias)
  species = naming.species_of(db, alias.key)
  naming.separate(edit db, alias.key)
  if is_found(db, species) { species } else { alias.key }
}

pub data Label { name: Spelling, group: Group? }

// Whether every name of this species now counts as `new_key`, while every other name is merged just
// as it was, and none of those on a list counts as `new_key`. So a rename never joins two species
// that have been found, or undoes another's merge.
spec fn is_renaming(before: State, after: State, old_key: Text, new_key: Text) -> Bool {
  every key: Text {
    (was, now) = (naming.counts_as(before, key), naming.counts_as(after, key))
    if was == old_key {
      now == new_key
    } else {
      after.merges_of(key) == before.merges_of(key)
        and if is_on_a_list(before, key) { now != new_key }
    }
  }
}

spec fn is_on_a_list(db: State, key: Text) -> Bool {
  any id: Text { db.lists.row(id) is some(list) and list.names.has(key) }
}

export mutation relabel(user: User, edit db: State, key: Text, change: Edit<Label>) -> Label {
  // The name and the group that were asked for are saved, and no other name's are touched.
  claim if succeeds {
    (old db).species_names.row(key) is some(was)
      and change.over(Label { name: was.spelling, group: was.group }) returns asked
      and result.name == wording.tidy(asked.name)
      and result.group == asked.group
  }

  claim if succeeds {
    renamed = naming.key_for(old db, result.name)
    db.species_names.row(renamed) == Name { spelling: result.name, group: result.group }
      and every other: Text { other == renamed or naming.has_same_label(old db, db, other) }
  }

  claim if succeeds and (old db).has_sound_merges() {
    is_renaming(old db, db, key, naming.key_for(old db, result.name)) and db.has_sound_merges()
  }

  claim naming.differ_only_in_names(old db, db)

  access.check_leader(user, "change a species' name or group")
  check_in_use(db, key)
  saved = naming.name(db, key)
  wanted = change.over(Label { name: saved.spelling, group: saved.group })
  spelling = naming.spelling_of(wanted.name)
  new_key = naming.learn(edit db, spelling)
  if new_key != key { rename(edit db, key, new_key) }
  spec renamed_db = db
  db.species_names.put(new_key, Name { spelling, group: wanted.group })

  // The label changes no merge. Without this step, the proof needs the longer search.
  prove every other: Text { db.merges_of(other) == renamed_db.merges_of(other) }
  Label { name: spelling, group: wanted.group }
}

// The old name is merged into the new one, so that lists which use it still count. The new one may
// be one of this species' own aliases, or an unmerged name that's left over from a deleted list.
fn rename(edit db: State, old_key: Str, new_key: Str) {
  claim if succeeds and (old db).has_sound_merges() {
    is_renaming(old db, db, old_key, new_key) and db.has_sound_merges()
  }

  claim if succeeds { db.is_in_use(new_key) }
  claim naming.differ_only_in_merges(old db, db)

  if naming.species_of(db, new_key) == old_key {
    naming.separate(edit db, new_key)
  } else {
    check_is_spare(db, new_key)
  }

  naming.merge(edit db, old_key, new_key)
}

// Taking another species' name would join the two if that's on a list, and would undo a merge if
// the name is one of its aliases.
fn check_is_spare(db: State, key: Str) {
  holder = naming.species_of(db, key)
  if is_found(db, holder) {
    other = naming.name(db, holder).spelling
    fail calls.invalid("{other} already has that name. If they're the same species, merge them.")
  }

  check_not_merged(db, naming.name(db, key))
}

fn is_found(db: State, species: Str) -> Bool {
  claim result or every key: Text {
    if is_on_a_list(db, key) { naming.counts_as(db, key) != species }
  }

  in_park = survey.in_park(db)

  prove every id: Text {
    if survey.has_species(db, id, species) {
      any it in in_park { it.species.has(species) }
    }
  }

  in_park.any(outing => outing.species.has(species))
}

// A leader who is looking at an old screen is told what has happened since, and decides again.
fn check_in_use(db: State, key: Str) {
  name = db.species_names.get(key) else fail calls.not_found("Nobody has used that name.")
  check_not_merged(db, name)
}

fn check_not_merged(db: State, name: Name) {
  if name.merged_into() is some(species) {
    other = naming.name(db, species).spelling
    fail calls.invalid("{name.spelling} has already been merged into {other}.")
  }
}
