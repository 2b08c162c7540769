import test_tabs { css }
import server/scenarios
import ./account { joined }
import ./helpers { add_habitat, downloaded, join, may_1, rename_person, send_list }
import ./main { play }
import ./parks { park_with_pond, shared_walk, surveyed_park }
import ./tidying

with scenarios

test "the logbook has the newest outing first, and what each one added" with test_tabs {
  play(() => {
    tab = surveyed_park().ann.open_tab("/outings")
    expect tab.texts(css("tbody td"))[..5] == ["Feb 20, 2027", "Pond", "bo", "3", "+2"]
    expect tab.texts(css("tbody td:nth-child(4)")) == ["3", "3", "5", "2", "7", "6", "5"]
    expect tab.texts(css("tbody td:nth-child(5)")) == ["+2", "+1", "+3", "+2", "+2", "+1", "+5"]
  })
}

test "an outing says what was new to the park, and what only to its habitat" with test_tabs {
  play(() => {
    tab = surveyed_park().ann.open_tab("/outings")
    tab.click("Feb 20, 2027")
    expect tab.texts(css("h1")) == ["3 species in Pond"]
    expect tab.texts(css(".new_to_park li")) == ["Teal"]
    expect tab.texts(css(".new_to_habitat li")) == ["Wren"]
    expect tab.texts(css(".known li")) == ["Coot"]
    expect tab.texts(css(".habitat dd")) == ["7", "5", "1", "3.3"]
  })
}

test "only its author and a leader see a list's notes, or can delete it" with test_tabs {
  play(() => {
    (leader, ann, pond) = park_with_pond()
    id = send_list(ann, pond, "Bittern", notes: "Nest by the sluice")
    address = "/outings/{id}"
    other = joined("bo").open_tab(address)
    expect other.is_visible("Bittern") and not other.is_visible("Delete")
    expect not other.received_text().contains("sluice")

    tab = each(ann, leader).open_tab(address)
    expect tab.is_visible("Nest by the sluice")
    tab.click("Delete")
    tab.click("Delete it")
    expect tab.is_visible("Nobody has sent a list yet.")
  })
}

test "a shared outing has one row, which leads to all its species and each list" with test_tabs {
  play(() => {
    walk = shared_walk()
    _ = join(walk.ann, walk.pond, "Teal", walk.bos)
    tab = walk.cy.open_tab("/outings")
    expect tab.texts(css("tbody td"))
      == ["May 2, 2026", "Pond", "cy", "2", "+1", "May 1, 2026", "Pond", "ann and bo", "4", "+4"]
    tab.click("May 1, 2026")
    expect tab.is_visible("Friday, May 1, 2026 · an outing by ann and bo")
    expect tab.texts(css(".new_to_park li")) == ["Coot", "Jay", "Teal", "Wren"]
    expect tab.texts(css(".lists a")) == ["ann's list", "bo's list", "ann's list"]
    expect tab.texts(css(".lists span")) == ["3 species", "3 species", "1 species"]
    tab.click("bo's list")
    expect tab.texts(css(".new_to_park li")) == ["Coot", "Jay", "Teal"]
  })
}

test "a species is credited in the order of the lists that have it, under any name" with test_tabs {
  play(() => {
    ((leader, ann, pond), bo) = (park_with_pond(), joined("bo"))
    rename_person(ann, "Ann")
    rename_person(bo, "Bo")
    anns = send_list(ann, pond, "Coot", may_1, notes: "Early")
    bos = join(bo, pond, "Coot, Hern", anns, notes: "Calm")
    _ = join(ann, pond, "Heron", anns, notes: "Late")
    leader.send(Server.tidying.merge("hern", "heron"))
    expect downloaded(leader).map(row => (row[4], row[3], row[6]))
      == [("Coot", "Ann; Bo", "Ann: Early\nBo: Calm"), ("Heron", "Bo; Ann", "Bo: Calm\nAnn: Late")]

    tab = ann.open_tab("/outings")
    expect tab.texts(css("tbody td:nth-child(3)")) == ["Ann and Bo"]
    tab.visit("/species/heron")
    expect tab.is_visible("Not checked yet · first found by Bo and Ann on May 1, 2026")
    tab.visit("/outings/{bos}")
    expect tab.is_visible("written as Hern")
    tab.click("See the whole outing")
    expect tab.texts(css(".new_to_park li")) == ["Coot", "Heron"]
  })
}

test "Outings can be narrowed to those that share a habitat and day with another" with test_tabs {
  play(() => {
    walk = shared_walk()
    _ = send_list(walk.cy, add_habitat(walk.leader, "Wood"), "Oak", may_1)
    tab = walk.cy.open_tab("/outings")
    tab.click("Same habitat and day as another")
    expect tab.is_visible("No two outings share a habitat and day.")
    _ = send_list(joined("dee"), walk.pond, "Frog", may_1)
    tab.reload()
    expect tab.texts(css("tbody td:nth-child(3)")) == ["dee", "ann and bo"]
  })
}

test "filtering or searching by a sender finds the outings that they shared" with test_tabs {
  set_time_limit(2m)
  play(() => {
    walk = shared_walk()
    _ = send_list(walk.bo, walk.pond, "Frog", "2026-05-03")
    tab = walk.cy.open_tab("/outings")
    if each(true, false) {
      tab.type(css("input[type=search]"), "bo")
    } else {
      tab.click(css("button[popovertarget]", showing: "Sent by"))
      tab.click(css("[popover] label", showing: "bo"))
    }

    expect tab.texts(css("tbody td:nth-child(3)")) == ["bo", "ann and bo"]
  })
}

test "the logbook sorts by its senders' names" with test_tabs {
  play(() => {
    walk = shared_walk()
    _ = send_list(walk.bo, walk.pond, "Frog", "2026-05-03")
    tab = walk.cy.open_tab("/outings")
    tab.click(css("th button", showing: "Sent by"))
    expect tab.texts(css("tbody td:nth-child(3)")) == ["ann and bo", "bo", "cy"]
  })
}
