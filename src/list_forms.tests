// Sending and correcting a list through the page.
import test_tabs { css }
import server/scenarios { wait }
import ./form_helpers { add_name }
import ./helpers { add_habitat, send_list }
import ./logbook
import ./main { play }
import ./parks { park_with_pond }

with scenarios

test "a mistake is explained, and the list stays" with test_tabs {
  set_time_limit(2m)
  play(() => {
    (_, ann, pond) = park_with_pond()
    tab = ann.open_tab("/send?habitat={pond}")
    tab.click("Send this list")
    expect tab.is_visible("Add at least one species.")
    add_name(tab, "Coot")
    tab.type("Day", "2027-04-01")
    tab.click("Send this list")
    expect tab.is_visible("That day hasn't come yet.") and tab.is_visible("1 name on your list")
  })
}

test "a list counts once, whatever the network does" with test_tabs {
  set_time_limit(2m)
  play(() => {
    (_, ann, pond) = park_with_pond()
    tab = ann.open_tab("/send?habitat={pond}")
    add_name(tab, "Coot")
    tab.set_network(each(:lost_request(1), :lost_reply(1), :repeat(5s)))
    tab.click("Send this list")
    wait(45s)
    expect ann.send(Server.logbook.entries()).size == 1
    expect tab.texts(css("h1")) == ["1 species in Pond"]
  })
}

test "a leader corrects a volunteer's list, and it says so" with test_tabs {
  set_time_limit(2m)
  play(() => {
    (leader, ann, pond) = park_with_pond()
    _ = add_habitat(leader, "Wood")
    tab = leader.open_tab("/outings/{send_list(ann, pond, "Coot, Dodo")}")
    tab.click("Correct")
    tab.click(css(".regulars label", text: "Dodo"))
    add_name(tab, "Teal")
    tab.type("Habitat", "Wood")
    tab.type("Day", "2027-02-02")
    tab.type("Field notes", "That was a teal.")
    tab.click("Save")
    expect ann.open_tab(tab.address()).is_visible("That was a teal.")
    expect tab.texts(css("h1")) == ["2 species in Wood"]
    expect tab.texts(css(".species-list li")) == ["Coot", "Teal"]
    expect tab.is_visible(
      "Tuesday, February 2, 2027 · sent by ann (ann@example.com) · corrected by Survey leader"
    )
  })
}

test "a correction that retypes a name in other capitals doesn't respell it" with test_tabs {
  set_time_limit(2m)
  play(() => {
    (_, ann, pond) = park_with_pond()
    id = send_list(ann, pond, "Coot, grey heron")
    tab = ann.open_tab("/outings/{id}/correct")
    tab.click("Remove: grey heron")
    tab.paste("Species found", "Grey Heron\n")
    tab.click("Save")
    expect tab.texts(css(".species-list li")) == ["Coot", "grey heron"]
  })
}
