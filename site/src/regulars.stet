// The tick boxes for a habitat's usual species.
import ../../share/wording { key_of }
import ../../src/catalog { Listed }
import ../../src/naming { Species }
import ./species_parts { GroupIcon }

const regulars_shown = 40

// The species that are most often seen in this habitat, in the order of their names.
pub view Regulars(found: Set<Text>, known: [Listed], habitat_id: Str, on.tick: (Species, Bool)) {
  live regulars = known
    .filter(listed => times_seen(listed, habitat_id) > 0)
    .sorted_by(listed => -times_seen(listed, habitat_id))
    .first_items(regulars_shown)
    .sorted_by(listed => listed.species.key[..])

  if @regulars.is_empty() { return }
  <div class="ticking" role="group" aria-labelledby="regulars">
    <p id="regulars">"Seen here before. Tick the ones that you found, and add any others below."</p>
    <div class="regulars">
      for listed in @regulars key listed.species.key {
        <label>
          <input
            type="checkbox"
            checked={found.has(key_of(listed.species.name))}
            on.change={on.tick((listed.species, checked))}
          />
          <span>{listed.species.name}</span>

          // An unchecked name's dashed circle would look like a second box.
          if listed.species.group is some(group) { <GroupIcon group={group}/> }
        </label>
      }
    </div>
  </div>
}

fn times_seen(listed: Listed, habitat_id: Str) -> Int {
  listed.presences.first_where(presence => presence.habitat_id == habitat_id)?.seen_on else 0
}
