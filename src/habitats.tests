import test_tabs { css }
import server/scenarios
import ./account { signed_in }
import ./helpers { add_habitat, send_list }
import ./main { play }
import ./parks { park_with_pond, surveyed_park }

with scenarios

test "a leader lists the habitats, and can't list one twice" with test_tabs {
  play(() => {
    tab = signed_in("leader").open_tab("/setup")
    for name in ["Pond", " Old  wood ", "POND"] {
      tab.click("Add a habitat")
      tab.type("Name", name)
      tab.click("Save")
    }

    expect tab.is_visible("There's already a habitat called Pond.")
    tab.click("Cancel")
    expect tab.texts(css(".list strong")) == ["Pond", "Old wood"]
  })
}

test "a leader names the park and closes a habitat, which is then passed over" with test_tabs {
  play(() => {
    park = surveyed_park()
    tab = park.leader.open_tab("/setup")
    tab.type("Park name", "Mill Common")
    tab.click("Save name")
    tab.click("Edit Pond")
    tab.click("Closed for now, so don't suggest it")
    tab.click("Save")
    tab.click("Park")
    expect tab.texts(css("h1")) == ["Mill Common"] and tab.texts(css(".suggestion h2")) == ["Wood"]
    _ = send_list(park.ann, park.pond, "Coot")
  })
}

test "a habitat can be removed, unless a list has arrived for it" with test_tabs {
  play(() => {
    (leader, ann, pond) = park_with_pond()
    _ = add_habitat(leader, "Lawn")
    tab = leader.open_tab("/setup")
    tab.click("Remove Lawn")
    tab.click("Remove it")
    tab.click("Remove Pond")
    _ = send_list(ann, pond, "Coot")
    tab.click("Remove it")
    expect tab.has_text(css("body"), "Pond has outings, so it can't be removed.")
    expect tab.texts(css(".list strong")) == ["Pond"]
  })
}

test "a volunteer can't set up the park" with test_tabs {
  play(() => {
    (_, ann, id) = park_with_pond()
    expect ann.open_tab("/setup").is_visible("Only a survey leader can set up the park.")
    expect add_habitat(ann, "Wood") fails e
      and e.message == "Only a survey leader can add a habitat."

    pond = copy ann.send(Server.habitats.list())[0]
    change = Edit.of(pond.details, Details { name: "Lake" })
    expect ann.send(Server.habitats.update(id, change)) fails e and e.kind is :forbidden
    expect ann.send(Server.habitats.remove(Seen.of(pond))) fails e and e.kind is :forbidden
    expect ann.send(Server.habitats.name_park(Edit.of("Our park", "Mine"))) fails e
      and e.kind is :forbidden
  })
}
