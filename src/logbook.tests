import test_tabs { css }
import server/scenarios
import ./account { joined }
import ./main { play }
import ./outings { list_of, park_with_pond }
import ./progress { surveyed_park }

with scenarios

test "the logbook has the newest outing first, and what each one added" with test_tabs {
  play(() => {
    tab = surveyed_park().ann.open_tab("/outings")
    expect tab.texts(css("tbody td"))[..5] == ["Feb 20, 2027", "Pond", "bo", "3", "+2"]
    expect tab.texts(css("tbody td:nth-child(4)")) == ["3", "3", "5", "2", "7", "6", "5"]
    expect tab.texts(css("tbody td:nth-child(5)")) == ["+2", "+1", "+3", "+2", "+2", "+1", "+5"]
  })
}

test "an outing says what was new to the park, and what only to its habitat" with test_tabs {
  play(() => {
    tab = surveyed_park().ann.open_tab("/outings")
    tab.click("Feb 20, 2027")
    expect tab.texts(css("h1")) == ["3 species in Pond"]
    expect tab.texts(css(".new_to_park li")) == ["Teal"]
    expect tab.texts(css(".new_to_habitat li")) == ["Wren"]
    expect tab.texts(css(".known li")) == ["Coot"]
    expect tab.texts(css(".habitat dd")) == ["7", "5", "1", "3.3"]
  })
}

test "only its author and a leader see an outing's notes, or can delete it" with test_tabs {
  play(() => {
    (leader, ann, pond) = park_with_pond()
    sent = outings.Details { ..list_of(pond, "Bittern"), notes: "Nest by the sluice" }
    address = "/outings/{ann.send(Server.outings.send(sent))}"
    other = joined("bo").open_tab(address)
    expect other.is_visible("Bittern") and not other.is_visible("Delete")
    expect not other.received_text().contains("sluice")

    tab = each(ann, leader).open_tab(address)
    expect tab.is_visible("Nest by the sluice")
    tab.click("Delete")
    tab.click("Delete it")
    expect tab.is_visible("Nobody has sent a list yet.")
  })
}
