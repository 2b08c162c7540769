// A correction holds the names that it began with by their keys, and its form shows their
// spellings.
import ../../src/catalog { Listed }
import ../../src/outings { Line }

pub fn saved_keys(lines: [Line]) -> List<Text> {
  lines.filter_map(line => match line {
    :kept(key) | :taken_off(key) => some(key)
    :added(_) => none
  })
}

pub fn spellings_in(known: [Listed]) -> Map<Text, Text> {
  var spellings = Map<Text, Text>()
  for listed in known {
    spellings[listed.species.key] = listed.species.name
    for alias in listed.aliases { spellings[alias.key] = alias.name }
  }

  spellings
}

pub data Spellings { listed: Map<Text, Text>, unlisted: Map<Text, Text> }

// A key is its name in lower case, which will do while the spelling is on its way.
fn Spellings.of(self, key: Str) -> Text { @listed.get(key) else @unlisted.get(key) else key }

pub fn names_on(lines: [Line], spellings: Spellings) -> List<Text> {
  names = lines.filter_map(line => match line {
    :kept(key) => some(spellings.of(key))
    :taken_off(_) => none
    :added(name) => some(name)
  })

  Set.of(names).keys()
}

// The same correction, now that its form has these names.
pub fn with_names(lines: [Line], names: [Text], spellings: Spellings) -> List<Line> {
  keys = saved_keys(lines)
  (wanted, saved) = (Set.of(names), Set.of(keys.map(key => spellings.of(key))))
  keys.map(key => if wanted.has(spellings.of(key)) { Line.kept(key) } else { :taken_off(key) })
    + names.filter(name => not saved.has(name)).map(name => Line.added(name))
}

// What has happened to the saved list's names since this correction began.
pub view TheirChanges(mine: [Line], theirs: [Line], spellings: Spellings) {
  live before = Set.of(saved_keys(mine))
  live now = Set.of(saved_keys(theirs))
  live added = @now.filter(key => not @before.has(key))
  live taken_off = @before.filter(key => not @now.has(key))

  if @added.is_empty() and @taken_off.is_empty() { return }
  <aside class="card stack their-changes" role="status">
    <strong>"Someone else has changed this list since you began:"</strong>
    <ul>
      for key in @added { <li>"{spellings.of(key)} was added."</li> }
      for key in @taken_off { <li>"{spellings.of(key)} was taken off."</li> }
    </ul>
  </aside>
}
