// Finding a species by any of its names, which are compared as the server compares them.
import text_search
import ../../share/wording { key_of }
import ../../src/catalog { Listed }
import ../../src/naming { Species }

const most_offered = 30

// Which species each known name counts as.
pub type Directory { by_key: Map<Text, Species> }

pub fn Directory.new(known: [Listed]) -> Directory {
  var by_key = Map<Text, Species>()
  for listed in known {
    for key in keys_of(listed) { by_key[key] = listed.species }
  }

  Directory { by_key }
}

pub fn Directory.species_called(self, name: Str) -> Species? { copy @by_key.get(key_of(name)) }

// The key of the species' name. Two species that an earlier release told apart can share that, and
// the server then takes either's name for the same one.
pub fn Directory.counted_as(self, name: Str) -> Text? { key_of((try @species_called(name)).name) }

// A species that has just that name comes first.
pub fn search(known: [Listed], typed: Str) -> List<Listed> {
  wanted = key_of(typed)
  matches = known.filter(listed => keys_of(listed).any(key => text_search.contains(key, wanted)))
  matches.sorted_by(listed => not keys_of(listed).has(wanted)).first_items(most_offered).list()
}

fn keys_of(listed: Listed) -> List<Text> {
  [key_of(listed.species.name)] + listed.aliases.map(alias => key_of(alias.name))
}
