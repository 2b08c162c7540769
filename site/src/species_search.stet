// Finding a species by any of its names. This only helps people to choose: it's the server that
// decides what a name counts as.
import text_search
import ../../src/catalog { Listed }

const most_offered = 30

pub fn goes_by(listed: Listed, name: Str) -> Bool {
  has_name(listed, known => text_search.equals_no_case(known, name))
}

pub fn search(known: [Listed], typed: Str) -> List<Listed> {
  matches =
    known.filter(listed => has_name(listed, name => text_search.contains(name, typed.trim())))
  matches.sorted_by(listed => not goes_by(listed, typed.trim())).first_items(most_offered).list()
}

fn has_name(listed: Listed, fits: fn(Str) -> Bool) -> Bool {
  fits(listed.species.name) or listed.aliases.any(alias => fits(alias.name))
}
