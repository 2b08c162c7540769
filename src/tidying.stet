// What a leader does to keep the species' names tidy.
import calls { Edit, Seen }
import server/backend { User }
import ../share/groups { Group }
import ./access
import ./catalog { Alias }
import ./checklists
import ./naming
import ./rows { Name, Spelling }
import ./state { State }

// From now on the species `dropped` counts as `kept`, on every list.
export mutation merge(user: User, edit db: State, dropped: Text, kept: Text) {
  access.check_leader(user, "merge names")
  if dropped == kept { fail calls.invalid("Choose two different names.") }
  _ = (name_in_use(db, dropped), name_in_use(db, kept))
  naming.merge(edit db, dropped, kept)
}

export mutation undo_merge(user: User, edit db: State, seen: Seen<Alias>) {
  access.check_leader(user, "undo a merge")
  alias =
    catalog.alias(db, seen.value.key) else fail calls.invalid("That name is no longer merged.")
  seen.check_unchanged(alias)
  naming.separate(edit db, alias.key)
}

pub data Label { name: Spelling, group: Group? }

export mutation relabel(user: User, edit db: State, key: Text, change: Edit<Label>) -> Label {
  access.check_leader(user, "change a species' name or group")
  saved = name_in_use(db, key)
  wanted = change.over(Label { name: saved.spelling, group: saved.group })
  spelling = naming.spelling_of(wanted.name)
  new_key = naming.learn(edit db, spelling)
  if new_key != key { rename(edit db, key, new_key) }
  db.species_names.put(new_key, Name { spelling, group: wanted.group })
  Label { name: spelling, group: wanted.group }
}

// The old name is merged into the new one, so that lists which use it still count. The new one may
// be one of this species' own aliases, or be left over from a list that was deleted.
fn rename(edit db: State, old_key: Str, new_key: Str) {
  holder = naming.species_of(db, new_key)
  if holder != old_key and checklists.in_park(db).any(checklist => checklist.species.has(holder)) {
    other = naming.name(db, holder).spelling
    fail calls.invalid("{other} already has that name. If they're the same species, merge them.")
  }

  naming.separate(edit db, new_key)
  naming.merge(edit db, old_key, new_key)
}

// A leader who is looking at an old screen is told what has happened since, and decides again.
fn name_in_use(db: State, key: Str) -> Name {
  name = db.species_names.get(key) else fail calls.not_found("Nobody has used that name.")
  if name.merged_into() is some(species) {
    other = naming.name(db, species).spelling
    fail calls.invalid("{name.spelling} has already been merged into {other}.")
  }

  name
}
