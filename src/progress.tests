import test_tabs { css, open_tab }
import server/scenarios { becomes_true }
import ./account { joined, sign_in_by_form, signed_in }
import ./helpers { add_habitat, send_list }
import ./main { play }
import ./parks { Park, surveyed_park }

with scenarios

test "README.md's example leads from signing in to a first estimate" with test_tabs {
  set_time_limit(2m)
  play(() => {
    tab = open_tab("/")
    sign_in_by_form(tab, "leader", "a-password")
    for button in ["List the habitats", "Add a habitat"] { tab.click(button) }
    tab.type("Name", "Pond")
    tab.click("Save")
    for (names, is_yesterdays) in [("Coot, Heron, Teal", true), ("Coot, Wren", false)] {
      tab.click("Send a list")
      tab.type("Habitat", "Pond")
      if is_yesterdays { tab.type("Day", "2027-02-28") }
      tab.type("Species found", names)
      tab.click("Send this list")
    }

    tab.click("Park")
    expect tab.texts(css(".habitat dd")) == ["4", "3", "1", "0.8"]
    tab.click("Pond")
    expect tab.texts(css(".fraction > :not(.sr-only)")) == ["1", "2", "3 × (3 − 1)", "2 × (1 + 1)"]
  })
}

test "the first screen has each habitat's counts, estimate and curve" with test_tabs {
  play(() => {
    tab = surveyed_park().ann.open_tab("/")
    expect tab.is_visible("15 species found on 7 outings by 2 people")
    expect tab.texts(css(".habitat h3")) == ["Pond", "Wood"]
    expect tab.texts(css(".habitat dd")) == ["7", "5", "1", "3.3", "9", "2", "3", "0.2"]
    expect tab.is_visible("3 outings, last on Feb 20, 2027")

    (first, last) = (".habitat:first-child", ".habitat:last-child")
    expect tab.attribute(css("{first} .line"), "points") == "0,0 1,2 2,5 3,7"
    expect tab.attribute(css("{last} .line"), "points") == "0,0 1,5 2,6 3,8 4,9"
    expect tab.attribute(css("{first} .ceiling"), "y1") == "10.3"
    expect tab.attribute(css("{last} .curve svg"), "viewBox") == "0 -12 4 12"
  })
}

test "it suggests the habitat with the most left to find, and says why" with test_tabs {
  play(() => {
    tab = surveyed_park().ann.open_tab("/")
    expect tab.texts(css(".suggestion h2")) == ["Pond"]
    expect tab.has_text(css(".reason"), "About 3.3 species are still unseen")
    expect tab.has_text(css(".reason"), "Of the 7 found so far, 5 have turned up")
    expect tab.count(css(".leaves .leaf-found")) == 7
      and tab.count(css(".leaves .leaf-unseen")) == 3
  })
}

test "the newest finds leave out what was known from another habitat" with test_tabs {
  play(() => {
    tab = surveyed_park().ann.open_tab("/")
    expect tab.texts(css(".latest .species"))
      == ["Teal", "Fox", "Grey heron", "Newt", "Frog", "Coot"]
    expect tab.texts(css(".latest small"))[1] == "bo · Wood · Feb 15, 2027"
  })
}

test "a new habitat is suggested until it has two outings, as an open screen shows" with test_tabs {
  play(() => {
    Park { leader, ann, bo, .. } = surveyed_park()
    lawn = add_habitat(leader, "Lawn")
    tab = ann.open_tab("/")
    expect tab.texts(css(".suggestion h2")) == ["Lawn"]
    expect tab.texts(css(".habitat:last-child dd")) == ["0", "0", "0", "?"]
    _ = send_list(bo, lawn, "Daisy")
    expect becomes_true(15s, () => tab.has_text(css(".reason"), "just one outing. A second"))
    _ = send_list(bo, lawn, "Daisy")
    expect becomes_true(15s, () => tab.texts(css(".suggestion h2")) == ["Pond"])
  })
}

test "an empty park tells each person what comes next" with test_tabs {
  play(() => {
    expect signed_in("leader").open_tab("/").is_visible("List the habitats")
    expect joined("ann").open_tab("/").has_text(css(".empty"), "once the survey leader has listed")
  })
}

test "a habitat's screen shows its working, and the species behind each count" with test_tabs {
  play(() => {
    tab = surveyed_park().ann.open_tab("/")
    tab.click("Pond")
    expect tab.texts(css(".stats dd")) == ["3", "7", "3.3", "10.3"]
    expect tab.has_text(css(".working"), "In 3 outings, 5 species turned up just once, and 1 just")
    expect tab.texts(css(".fraction > :not(.sr-only)")) == ["2", "3", "5 × (5 − 1)", "2 × (1 + 1)"]
    expect tab.texts(css(".formula strong")) == ["3.3"]
    expect tab.is_visible("So about 67% of what's here has been found.")
    expect tab.texts(css(".once li")) == ["Frog", "Grey heron", "Newt", "Teal", "Wren"]
    expect tab.texts(css(".twice li")) == ["Heron"] and tab.texts(css(".often li")) == ["Coot"]
    expect tab.texts(css(".elsewhere h2")) == ["Common elsewhere, and not yet found here (8)"]
    expect tab.texts(css(".elsewhere li"))
      == ["Oak", "Ash", "Ivy", "Yew", "Elm", "Owl", "Jay", "Fox"]
  })
}

test "the chart puts each outing at its height on the axes, and leads to it" with test_tabs {
  play(() => {
    park = surveyed_park()
    tab = park.ann.open_tab("/habitats/{park.pond}")
    expect tab.texts(css("text.y")) == ["0", "2", "4", "6", "8", "10", "12"]
    expect tab.texts(css("text.x")) == ["0", "1", "2", "3"]
    expect tab.attribute(css("text.y", text: "8"), "y") == "33.3%"

    // Five species is 7/12 of the way down.
    second = css(".curve circle:nth-of-type(2)")
    expect tab.attribute(second, "cx") == "66.7%" and tab.attribute(second, "cy") == "58.3%"
    expect tab.attribute(second, "data-tip") == "Feb 10, 2027, ann: 3 new, making 5"
    tab.click(second)
    expect tab.texts(css("h1")) == ["5 species in Pond"]
  })
}

test "a habitat with no outings, or one, has no estimate" with test_tabs {
  play(() => {
    leader = signed_in("leader")
    lawn = add_habitat(leader, "Lawn")
    tab = leader.open_tab("/habitats/{lawn}")
    expect tab.texts(css(".stats dd")) == ["0", "0", "?", "?"]
    _ = send_list(leader, lawn, "Daisy, Clover")
    tab.reload()
    expect tab.texts(css(".stats dd")) == ["1", "2", "?", "?"] and tab.count(css(".ceiling")) == 0
  })
}

test "a park with nothing left to find, or with nowhere open, says so" with test_tabs {
  play(() => {
    leader = signed_in("leader")
    lawn = add_habitat(leader, "Lawn")
    for _ in 0..2 { _ = send_list(leader, lawn, "Daisy") }
    tab = leader.open_tab("/")
    expect tab.has_text(css(".reason"), "No open habitat shows signs of more to find")
    expect tab.texts(css(".habitat .badge")) == ["Rough estimate"]

    for button in [
      "Edit the park",
      "Edit Lawn",
      "Closed for now, so don't suggest it",
      "Save",
      "Park",
    ] {
      tab.click(button)
    }

    expect tab.is_visible("Every habitat is closed for now, so there's nowhere to suggest.")
    expect tab.texts(css(".habitat .badge")) == ["Closed", "Rough estimate"]
  })
}
