// What learning, merging and undoing do to each name's row, and why that has the right effect.
part of naming

// Each name keeps its spelling, and any new one is saved where it was already being looked for.
pub proof fn keys_stay_the_same(before: State, after: State) {
  require every key: Text {
    (was, now) = (before.species_names.row(key), after.species_names.row(key))
    now?.spelling == was?.spelling
      or (was is none and is_spelled(after, key, key) and is_saved_under(before, key, key))
  }

  claim have_same_keys(before, after)
}

spec fn after_merge(before: State, key: Text, dropped: Text, kept: Text) -> [Text] {
  merges = before.merges_of(key)
  if counts_as(before, key) == dropped { merges + [kept] } else { merges }
}

spec fn after_separation(before: State, key: Text, freed: Text) -> [Text] {
  if key == freed { return [] }
  merges = before.merges_of(key)
  if counts_as(before, key) == counts_as(before, freed) { up_to(merges, freed) } else { merges }
}

spec fn up_to(merges: [Text], last: Text) -> [Text] {
  if merges.find(last) is some(at) { merges[..at + 1] } else { merges }
}

proof fn merge_is_sound(before: State, after: State, dropped: Text, kept: Text) {
  require dropped != kept and before.is_in_use(dropped) and before.is_in_use(kept)
  require differ_only_in_merges(before, after)
  require every key: Text {
    after.merges_of(key) == after_merge(before, key, dropped, kept)
  }

  claim is_merge(before, after, dropped, kept)
  claim if before.has_sound_merges() { can_be_undone(before, after, dropped) }
  claim if before.has_sound_merges() { after.has_sound_merges() }

  if not before.has_sound_merges() { return }
  prove every key: Text {
    if before.merges_of(key).has(dropped) { counts_as(before, key) == dropped }
  } by {
    leads_to_the_same(before, key, dropped)
  }

  prove every key: Text { after.is_soundly_merged(key) }
}

proof fn separation_is_sound(before: State, after: State, freed: Text) {
  require before.species_names.row(freed) is not none and differ_only_in_merges(before, after)
  require every key: Text { after.merges_of(key) == after_separation(before, key, freed) }
  claim if before.has_sound_merges() { is_separation(before, after, freed) }
  claim if before.has_sound_merges() { after.has_sound_merges() }

  if not before.has_sound_merges() { return }
  prove every key: Text {
    if before.merges_of(key).has(freed) { counts_as(before, key) == counts_as(before, freed) }
  } by {
    leads_to_the_same(before, key, freed)
  }

  prove every key: Text {
    key == freed or after.merges_of(key) == up_to(before.merges_of(key), freed)
  }

  prove after.merges_of(freed).is_empty()
}

// Each name on the way counts as the same species.
proof fn leads_to_the_same(db: State, key: Text, other: Text) {
  require db.has_sound_merges()
  decreases db.merges_of(key).size
  claim if db.merges_of(key).has(other) { counts_as(db, key) == counts_as(db, other) }

  if db.merges_of(key).first() is some(next) { leads_to_the_same(db, next, other) }
}
