import test_tabs { css }
import server/scenarios { TestClient }
import ./account { joined, signed_in }
import ./main { play }

with scenarios

// Returns the new habitat's id.
pub fn add_habitat(leader: TestClient, name: Str) -> Text {
  leader.send(Server.habitats.add(Details { name }))
}

test "a leader lists the habitats, and can't list one twice" with test_tabs {
  play(() => {
    tab = signed_in("leader").open_tab("/setup")
    for name in ["Pond", " Old  wood ", "POND"] {
      tab.click("Add a habitat")
      tab.type("Name", name)
      tab.click("Save")
    }

    expect tab.is_visible("There's already a habitat called Pond.")
    tab.click("Cancel")
    expect tab.texts(css(".list strong")) == ["Pond", "Old wood"]
  })
}

test "a volunteer can't add a habitat" {
  play(() => {
    expect add_habitat(joined("ann"), "Pond") fails e
      and e.message == "Only a survey leader can add a habitat."
  })
}
