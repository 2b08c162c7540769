import test_tabs { css }
import server/scenarios
import ./account { joined }
import ./helpers { may_1, send_list }
import ./main { play }
import ./parks { park_with_pond, surveyed_park }

with scenarios

test "the table has each species once, with its habitats and outings" with test_tabs {
  play(() => {
    tab = surveyed_park().ann.open_tab("/species")
    expect tab.is_visible("15 found in the park so far") and tab.count(css("tbody tr")) == 15
    expect tab.texts(css("tbody tr:nth-child(14) td"))
      == ["Wren", "Not checked yet", "Wood, Pond", "4"]
  })
}

test "a species' screen says where and when it was seen" with test_tabs {
  play(() => {
    tab = surveyed_park().ann.open_tab("/species")
    tab.click("Wren")
    expect tab.is_visible("Not checked yet · first found by ann on Jan 1, 2027")
    expect tab.texts(css(".presences small")) == ["On 3 of 4 outings", "On 1 of 3 outings"]
    expect tab.texts(css(".sightings span"))
      == ["bo · Pond", "bo · Wood", "bo · Wood", "ann · Wood"]
    bar = css(".presences li:first-child meter")
    expect tab.attribute(bar, "max") == "4" and tab.attribute(bar, "value") == "3"
    tab.visit("/species/dodo")
    expect tab.is_visible("That species isn't on anyone's list.")
  })
}

test "a species' screen has its first find, and just its eight latest sightings" with test_tabs {
  play(() => {
    (_, ann, pond) = park_with_pond()
    _ = send_list(joined("bo"), pond, "Coot", may_1)
    for day in 2..=10 {
      _ = send_list(ann, pond, "Coot", "2026-05-{day.zero_pad(2)}")
    }

    tab = ann.open_tab("/species/coot")
    expect tab.is_visible("Not checked yet · first found by bo on May 1, 2026")
    expect tab.texts(css(".sightings a")) == List.filled_by(8, i => "May {10 - i}, 2026")
  })
}

test "a name with odd characters still has a screen" with test_tabs {
  play(() => {
    (_, ann, pond) = park_with_pond()
    name = each("Small/Essex skipper?", "Carex sp. #2 (50%)", "Mésange bleue", "index.html")
    _ = send_list(ann, pond, name)
    tab = ann.open_tab("/species")
    tab.click(name)
    tab.reload()
    expect tab.texts(css("h1")) == [name]
  })
}

test "an unchecked name's circle is left off the forms, and has a key elsewhere" with test_tabs {
  set_time_limit(2m)
  play(() => {
    (leader, ann, pond) = park_with_pond()
    id = send_list(ann, pond, "Coot")
    (tab, is_checked) = (leader.open_tab("/tidy"), each(false, true))
    if is_checked { tab.click("File Coot under Birds") }
    for address in [
      "/",
      "/habitats/{pond}",
      "/outings/{id}",
      "/outings/{id}/all",
      "/species",
      "/tidy",
    ] {
      tab.visit(address)
      expect (address, tab.has_text(css("main"), "A dashed circle marks"))
        == (address, not is_checked)
    }

    for address in ["/send?habitat={pond}", "/outings/{id}/correct"] {
      tab.visit(address)
      expect tab.texts(css(".regulars label")) == ["Coot"]
      expect tab.count(css(".regulars svg")) == if is_checked { 1 } else { 0 }
    }
  })
}
