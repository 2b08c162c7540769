// The species that have been found, and where.
import calls
import time
import server/backend { User }
import ./account
import ./survey { Outing }
import ./habitats
import ./naming { Species }
import ./state { State }
import ./tally

// How many of a habitat's outings a species was seen on.
pub data Presence { key habitat_id: Text, habitat: Text, seen_on: Int, out_of: Int }

// A merged name. `merged_into` is the name that it was first merged into.
pub data Alias { key: Text, name: Text, merged_into: Text }

pub data Listed { species: Species, aliases: List<Alias>, presences: List<Presence> }

export query list(_user: User, db: State) -> List<Listed> { all(db, survey.in_park(db)) }

// They come in the order of their keys.
pub fn all(db: State, in_park: [Outing]) -> List<Listed> {
  var presences = Map<Text, List<Presence>>()
  for habitat in habitats.all(db) {
    in_habitat = survey.in_habitat(in_park, habitat.id)
    for key, seen_on in tally.of(in_habitat).outings_with {
      presence = Presence {
        habitat_id: habitat.id,
        habitat: habitat.details.name,
        seen_on,
        out_of: in_habitat.size,
      }

      presences.get_or_insert(key, []).push(presence)
    }
  }

  presences.keys().sorted().map(key => Listed {
    species: naming.species(db, key),
    aliases: naming.aliases_of(db, key).filter_map(alias_key => alias(db, alias_key)),
    presences: presences[key],
  })
}

// Returns none unless this name is merged.
pub fn alias(db: State, key: Str) -> Alias? {
  name = try db.species_names.get(key)
  merged_into = naming.name(db, try name.merged_through.first()).spelling
  Alias { key, name: name.spelling, merged_into }
}

// How these names are spelled, by key. A name that's no longer on any list isn't in `list`.
export query spellings(_user: User, db: State, keys: List<Text>) -> Map<Text, Text> {
  var found = Map<Text, Text>()
  for key in keys {
    if db.species_names.get(key) is some(name) { found[key] = name.spelling }
  }

  found
}

// `finders` has everyone on the outing who listed the species.
pub data Sighting { key party: Text, day: time.Date, habitat: Text, finders: List<Text> }

// `latest` has the newest first.
pub data Profile { listed: Listed, first: Sighting, latest: List<Sighting> }

const latest_shown = 8

// An old link to a merged name leads to the species that it counts as.
export query profile(_user: User, db: State, key: Text) -> Profile {
  species = naming.species_of(db, key)
  var outings = survey.in_park(db)
  listed = all(db, outings).first_where(it => it.species.key == species)
    else fail calls.not_found("That species isn't on anyone's list.")
  outings.retain(outing => outing.species.has(species))
  Profile {
    listed,
    first: sighting(db, outings[0], species),
    latest: outings.last_items(latest_shown)
      .map(outing => sighting(db, outing, species))
      .reversed(),
  }
}

pub fn sighting(db: State, outing: Outing, species: Str) -> Sighting {
  Sighting {
    party: outing.key.party,
    day: outing.key.day,
    habitat: habitats.name_of(db, outing.key.habitat_id),
    finders: survey.finders(db, outing, [Text(species)])[0],
  }
}
