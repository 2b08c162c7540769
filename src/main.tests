// Scenes run the real main on a simulated network, disk and clock.
import time
import server/rules
import server/scenarios
import ./rows { Name, SentList }
import ./account { joined }  // so that stet eval has it

// Starts the server and runs a scene.
pub fn play(scene: fn()) { scenarios.run(main, settings: scene_settings(), scene) }

fn scene_settings() -> List<Text> {
  [
    "ADMIN_EMAIL=leader@example.com",
    "ADMIN_PASSWORD=a-password",
    "SMTP={scenarios.mail_relay_address("smtp")}",
    "MAIL_FROM=app@example.com",
    "SITE_URL=https://app.example",
  ]
}

// The same, but once there's a habitat, a restart finds a list in it that an earlier release saved.
// That took these two spellings for two species.
pub fn play_with_split_name(scene: fn()) {
  scenarios.run(main_with_split_name, settings: scene_settings(), scene)
}

const split_name: List<Text> = ["Six-spot burnet", "Six\u{2013}spot burnet"]

fn main_with_split_name() -> u8 {
  save_split_name() catch e { panic("the old rows couldn't be saved: {e}") }
  main()
}

fn save_split_name() {
  with saved_state.Store = database.open(state.store_options) {
    database.change(rules.no_caller(), (db, tx) => {
      habitat_id = copy db.habitats.all().keys().first() else return
      for spelling in split_name {
        db.species_names.insert(spelling.lower_ascii(), Name { spelling })
      }

      names = Set.of(split_name.map(spelling => spelling.lower_ascii()))
      db.lists.insert(tx.new_id(), SentList {
        author_id: "",
        habitat_id,
        day: time.date(tx.now),
        names,
      })
    })
  }
}
