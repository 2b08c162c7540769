// What the server saves, and the rules that it follows. Rows are held in memory, and each change is
// synced to a log on disk before the reply is sent.
import server/members
import server/private_rows { Private }
import server/saved_state
import server/store
import ./roles { Role }
import ./rows { FieldNotes, Habitat, Name, OutingKey, PlaceName, SentList, UserName }
import ../share/wording

pub type State {
  // By user id. Show these to others, and not email addresses.
  pub names: store.Table<Text, UserName> = store.Table(),

  // Who last sent each open invitation, by the invitee's id. Early releases didn't record that.
  pub inviters: store.Table<Text, Text> = store.Table(),
  pub park_name: PlaceName = "Our park",
  pub habitats: store.Table<Text, Habitat> = store.Table(),  // by id
  pub lists: store.Table<Text, SentList, store.InMemory, ListIndexes> = store.Table(),  // by id
  pub field_notes: store.Table<Text, Private<FieldNotes>> = store.Table(),  // by list id

  // By `naming.key_for` their spelling.
  pub species_names: store.Table<Text, Name, store.InMemory, NameIndexes> = store.Table(),
}

// The lists were first saved when each was a whole outing. The table keeps that name on disk, so
// that old data still opens.
pub State is store.Tables { lists as "outings" }

pub data ListIndexes {
  habitat: store.Index<Text>,
  author: store.Index<Text>,
  outing: store.Index<OutingKey>,
}

pub ListIndexes is store.Indexes<Text, SentList> {
  fn add_keys(edit self, id: Text, list: SentList) {
    @habitat.add(list.habitat_id)
    @author.add(list.author_id)
    @outing.add(list.outing(id))
  }
}

pub data NameIndexes { merged_into: store.Index<Text>, spelled: store.Index<Text> }

pub NameIndexes is store.Indexes<Text, Name> {
  fn add_keys(edit self, _key: Text, name: Name) {
    if name.merged_into() is some(species) { @merged_into.add(species) }
    @spelled.add(wording.key_of(name.spelling))
  }
}

pub spec fn State.outing_of(self, list_id: Text) -> OutingKey? {
  (try @lists.row(list_id)).outing(list_id)
}

// The ids of an outing's lists, in the order that they were sent.
pub fn State.lists_in(self, outing: OutingKey) -> List<Text> {
  claim every id: Text { result.has(id) == (@outing_of(id) == outing) }
  claim every j in 0..result.size {
    every i in 0..j { result[i] < result[j] }
  }

  @lists.all_with_key(it => it.outing, outing).keys()
}

// Whether this is the name that a species goes by, and not one that's been merged away.
pub fn State.is_in_use(self, key: Str) -> Bool {
  @species_names.get(key) is some(name) and name.merged_through.is_empty()
}

// The names that this one has been merged through, of which the last is the one that it counts as.
pub spec fn State.merges_of(self, key: Text) -> [Text] {
  if @species_names.row(key) is some(name) { name.merged_through } else { [] }
}

// A merged name leads to one that's in use, by way of the name that it was first merged into.
pub spec fn State.is_soundly_merged(self, key: Text) -> Bool {
  merges = @merges_of(key)
  species = merges.last() else return true
  @species_names.row(species) is not none
    and @merges_of(species).is_empty()
    and @species_names.row(merges[0]) is not none
    and merges[1..] == @merges_of(merges[0])
}

pub spec fn State.has_sound_merges(self) -> Bool {
  every key: Text { @is_soundly_merged(key) }
}

pub proof fn new_state_has_sound_merges() { claim State {}.has_sound_merges() }

fn State.follows_its_merges(self, key: Str) -> Bool {
  claim result == @is_soundly_merged(key)

  name = @species_names.get(key) else return true
  species = name.merged_into() else return true
  next = @species_names.get(name.merged_through[0]) else return false
  @is_in_use(species) and next.merged_through == name.merged_through[1..]
}

pub const database = saved_state.Database<State>.new()

// Users sign in with an email address that they've shown is theirs. Their session is in a cookie.
pub const store_options: saved_state.Options = saved_state.Options {
  members: members.Options {
    token_transport: :cookie,
    names: :confirmed_emails,
    // This lets one leader remove another who has left.
    top_role: Role.leader.rank(),
  },
}

pub State is saved_state.Stored {
  keeps_members = true
  keeps_jobs = true
  staff_role = Role.leader.rank()  // The lowest rank for an export that takes `Staff`.

  // This runs after every change, whichever mutation, job or sign-up made it. If a rule is broken,
  // nothing is saved.
  fn rules(before: State, after: State, edit tx: saved_state.Tx) {
    // A new table won't compile until it's listed here. Give it a rule, or write `name: _`.
    State { names, inviters, park_name, habitats, lists, field_notes, species_names } = after
    is_leader = tx.role >= Role.leader.rank()

    only_own_name = names.all_changes(before.names, (member_id, _, _) => member_id == tx.user_id)
    tx.guard_rule("only a leader can set someone else's name", only_own_name or is_leader)

    are_in_office = inviters.all().values().all(id => {
      tx.members.get(id) is some(sender)
        and sender.role >= Role.leader.rank()
        and not sender.disabled
    })

    tx.guard_rule("no invitation outlasts its sender's time as a leader", are_in_office)

    same_park =
      park_name == before.park_name and habitats.all_changes(before.habitats, (_, _, _) => false)
    kept_park = tx.keeps_rule("only a leader sets up the park", is_leader or same_park)
    proved require kept_park

    only_adds_names = species_names.all_changes(before.species_names, (_, old_name, new_name) => {
      old_name is none
        and new_name is some(name)
        and name.merged_through.is_empty()
        and name.group is none
    })

    kept_tidying =
      tx.keeps_rule("only a leader merges or tidies names", is_leader or only_adds_names)
    proved require kept_tidying

    names_stay = species_names.all_changes(before.species_names, (_, _, name) => name is not none)
    kept_names = tx.keeps_rule("no name is ever forgotten", names_stay)
    proved require kept_names

    is_author = lists.all_new_values(before.lists, list => list.author_id, id => id == tx.user_id)
    kept_authors = tx.keeps_rule("nobody sends a list in someone else's name", is_author)
    proved require kept_authors

    only_own_lists = lists.all_old_rows(before.lists, list => list.author_id == tx.user_id)
      and field_notes.all_old_rows(before.field_notes, notes => notes.owner == tx.user_id)
    kept_lists =
      tx.keeps_rule("only its author or a leader changes a list", is_leader or only_own_lists)
    proved require kept_lists

    has_happened =
      lists.all_new_values(before.lists, list => list.day, day => day <= rows.latest_day(tx.now))
    kept_days = tx.keeps_rule("no outing is dated in the future", has_happened)
    proved require kept_days

    // No change relies on the guards in `invariants` to keep the merges sound.
    if not tx.skips_proof {
      proved require if before.has_sound_merges() { after.has_sound_merges() }
    }
  }

  // How the rows agree with each other. A new release also tests these on the rows that it finds.
  fn invariants(before: State, after: State, edit checks: saved_state.Checks) {
    State { habitats, lists, field_notes, species_names, .. } = after

    habitats_exist = lists.all_new_values(
      before.lists,
      list => list.habitat_id,
      id => habitats.has(id),
    )
      and habitats.all_changes(before.habitats, (id, _, _) => {
        habitats.has(id) or lists.count_by(it => it.habitat, id) == 0
      })

    kept_habitats = checks.keeps_rule("every outing is in a habitat that exists", habitats_exist)
    proved require kept_habitats

    notes_are_authors = field_notes.all_changes(before.field_notes, (id, _, notes) => {
      notes?.owner == lists.get(id)?.author_id
    })

    kept_notes = checks.keeps_rule("field notes belong to their list's author", notes_are_authors)
    proved require kept_notes

    names_exist = lists.all_new_values(
      before.lists,
      list => list.names,
      keys => keys.all(key => species_names.has(key)),
    )
    kept_known = checks.keeps_rule("every name on a list is known", names_exist)
    proved require kept_known

    merges_lead_somewhere =
      species_names.all_changes(before.species_names, (key, _, _) => after.follows_its_merges(key))
    checks.guard_rule("a merged name leads to one that's in use", merges_lead_somewhere)

    none_left_behind = species_names.all_changes(before.species_names, (key, _, _) => {
      after.is_in_use(key) or species_names.count_by(it => it.merged_into, key) == 0
    })

    checks.guard_rule("a merged name takes its aliases with it", none_left_behind)

    // Those guards are enough to stop a server from starting on rows whose merges aren't sound.
    proved require if before.has_sound_merges() and checks.have_passed() {
      after.has_sound_merges()
    }
  }
}
