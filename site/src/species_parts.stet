// How a species is shown, wherever it's named.
import icons { Icon }
import ../../share/groups { Group }
import ../../src/catalog { Listed }
import ../../src/naming { Species }

pub view GroupIcon(group: Group?) {
  match group {
    some(:plant) => <Icon name={icons.leaf}/>
    some(:fungus) => <Icon name={icons.umbrella}/>
    some(:bird) => <Icon name={icons.bird}/>
    some(:mammal) => <Icon name={icons.squirrel}/>
    some(:herptile) => <Icon name={icons.turtle}/>
    some(:fish) => <Icon name={icons.fish}/>
    some(:insect) => <Icon name={icons.bug}/>
    some(:other) => <Icon name={icons.snail}/>
    none => <Icon name={icons.circle_dashed}/>
  }
}

pub view SpeciesName(species: Species) {
  <a class="species" href="/species/{species.key}">
    <GroupIcon group={species.group}/>{species.name}
  </a>
}

// Says what the dashed circle means, if any of these has one.
pub view UncheckedKey(among: [Species]) {
  if among.all(species => species.group is not none) { return }
  <p class="muted unchecked-key">
    <GroupIcon group={none}/>"A dashed circle marks a name that a leader hasn't checked yet."
  </p>
}

pub fn group_label(group: Group?) -> Text { group?.label else "Not checked yet" }

pub fn outing_count(listed: Listed) -> Int { listed.presences.sum(presence => presence.seen_on) }
