// What the server saves, and the rules that it follows. Rows are held in memory, and each change is
// synced to a log on disk before the reply is sent.
import server/members
import server/saved_state
import server/store
import ./roles { Role }
import ./rows { Habitat, Name, UserName }

pub type State {
  // By user id. Show these to others, and not email addresses.
  pub names: store.Table<Text, UserName> = store.Table(),
  pub habitats: store.Table<Text, Habitat> = store.Table(),  // by id

  // By `wording.key_of` their spelling.
  pub species_names: store.Table<Text, Name, store.InMemory, NameIndexes> = store.Table(),
}

pub State is store.Tables

pub data NameIndexes { merged_into: store.Index<Text> }

pub NameIndexes is store.Indexes<Text, Name> {
  fn add_keys(edit self, _key: Text, name: Name) {
    if name.merged_into() is some(species) { @merged_into.add(species) }
  }
}

// Whether this is the name that a species goes by, and not one that's been merged away.
pub fn State.is_in_use(self, key: Str) -> Bool {
  @species_names.get(key) is some(name) and name.merged_through.is_empty()
}

pub const database = saved_state.Database<State>.new()

// Users sign in with an email address that they've shown is theirs. Their session is in a cookie.
pub const store_options: saved_state.Options = saved_state.Options {
  members: members.Options {
    token_transport: :cookie,
    names: :confirmed_emails,
    // This lets one leader remove another who has left.
    top_role: Role.leader.rank(),
  },
}

pub State is saved_state.Stored {
  keeps_members = true
  keeps_jobs = true
  staff_role = Role.leader.rank()  // The lowest rank for an export that takes `Staff`.

  // This runs after every change, whichever mutation, job or sign-up made it. If a rule is broken,
  // nothing is saved.
  fn rules(before: State, after: State, edit tx: saved_state.Tx) {
    // A new table won't compile until it's listed here. Give it a rule, or write `name: _`.
    State { names, habitats, species_names } = after
    is_leader = tx.role >= Role.leader.rank()

    only_own_name = names.all_changes(before.names, (member_id, _, _) => member_id == tx.user_id)
    tx.guard_rule("only a leader can set someone else's name", only_own_name or is_leader)

    same_habitats = habitats.all_changes(before.habitats, (_, _, _) => false)
    kept_park = tx.keeps_rule("only a leader sets up the park", is_leader or same_habitats)
    proved require kept_park

    only_adds_names = species_names.all_changes(before.species_names, (_, old_name, new_name) => {
      old_name is none
        and new_name is some(name)
        and name.merged_through.is_empty()
        and name.group is none
    })

    kept_tidying =
      tx.keeps_rule("only a leader merges or tidies names", is_leader or only_adds_names)
    proved require kept_tidying

    names_stay = species_names.all_changes(before.species_names, (_, _, name) => name is not none)
    kept_names = tx.keeps_rule("no name is ever forgotten", names_stay)
    proved require kept_names
  }

  // How the rows agree with each other. A new release also tests these on the rows that it finds.
  fn invariants(before: State, after: State, edit checks: saved_state.Checks) {
    State { species_names, .. } = after

    merges_lead_somewhere = species_names.all_changes(before.species_names, (key, _, name) => {
      species = name?.merged_into() else return true
      after.is_in_use(species) and species_names.count_by(it => it.merged_into, key) == 0
    })

    checks.guard_rule("a merged name leads to one that's in use", merges_lead_somewhere)
  }
}
