import test_tabs { BoundingBox, css }
import server/scenarios { wait }
import ./helpers { list_of, send_list }
import ./main { play }
import ./outings { Details }
import ./parks { park_with_pond, surveyed_park }
import ./people { invited }
import ./roles { Role }

with scenarios

test "the table has each species once, with its habitats and outings" with test_tabs {
  play(() => {
    tab = surveyed_park().ann.open_tab("/species")
    expect tab.is_visible("15 found in the park so far") and tab.count(css("tbody tr")) == 15
    expect tab.texts(css("tbody tr:nth-child(14) td"))
      == ["Wren", "Not checked yet", "Wood, Pond", "4"]
  })
}

test "a species' screen says where and when it was seen" with test_tabs {
  play(() => {
    tab = surveyed_park().ann.open_tab("/species")
    tab.click("Wren")
    expect tab.is_visible("Not checked yet · first found by ann on Jan 1, 2027")
    expect tab.texts(css(".presences small")) == ["On 3 of 4 outings", "On 1 of 3 outings"]
    expect tab.texts(css(".sightings span"))
      == ["bo · Pond", "bo · Wood", "bo · Wood", "ann · Wood"]
    bar = css(".presences li:first-child meter")
    expect tab.attribute(bar, "max") == "4" and tab.attribute(bar, "value") == "3"
    tab.visit("/species/dodo")
    expect tab.is_visible("That species isn't on anyone's list.")
  })
}

test "a name with odd characters still has a screen" with test_tabs {
  play(() => {
    (_, ann, pond) = park_with_pond()
    name = each("Small/Essex skipper?", "Carex sp. #2 (50%)", "Mésange bleue", "index.html")
    _ = send_list(ann, pond, name)
    tab = ann.open_tab("/species")
    tab.click(name)
    tab.reload()
    expect tab.texts(css("h1")) == [name]
  })
}

test "an unchecked name's circle is left off the forms, and has a key elsewhere" with test_tabs {
  set_time_limit(2m)
  play(() => {
    (leader, ann, pond) = park_with_pond()
    id = send_list(ann, pond, "Coot")
    (tab, is_checked) = (leader.open_tab("/tidy"), each(false, true))
    if is_checked { tab.click("File Coot under Birds") }
    for address in [
      "/",
      "/habitats/{pond}",
      "/outings/{id}",
      "/outings/{id}/all",
      "/species",
      "/tidy",
    ] {
      tab.visit(address)
      expect (address, tab.has_text(css("main"), "A dashed circle marks"))
        == (address, not is_checked)
    }

    for address in ["/send?habitat={pond}", "/outings/{id}/correct"] {
      tab.visit(address)
      expect tab.texts(css(".regulars label")) == ["Coot"]
      expect tab.count(css(".regulars svg")) == if is_checked { 1 } else { 0 }
    }
  })
}

// ## The download

const leaders_warning = "Includes everyone's field notes, which may say where nests are. Check them before you pass it on."

const volunteers_hint = "Includes only your own field notes."

fn around(box: BoundingBox) -> BoundingBox {
  BoundingBox {
    x: box.x - 20.0,
    y: box.y - 20.0,
    width: box.width + 40.0,
    height: box.height + 40.0,
  }
}

test "the download says whose notes it has, beside its button at any width" with test_tabs {
  set_time_limit(2m)
  play(() => {
    (leader, ann, _) = park_with_pond()
    (viewer, told, not_told) =
      each((leader, leaders_warning, volunteers_hint), (ann, volunteers_hint, leaders_warning))
    tab = viewer.open_tab("/species")
    for width in [320, 390, 768, 1280] {
      tab.resize(width, 800)
      expect tab.is_visible(told) and not tab.screen().contains(not_told)
      words = tab.bounding_box(css("p", text: told))
      expect around(tab.bounding_box("Download the records")).overlaps(words)
      expect not tab.overflows_horizontally(css("html"))
    }
  })
}

test "what the download says is true of the file, for any role and after any change of it"
    with test_tabs {
  set_time_limit(2m)
  (first, next) = (each(Role.all), each(Role.all))
  play(() => {
    (leader, ann, pond) = park_with_pond()
    _ = ann.send(Server.outings.send(Details { ..list_of(pond, "Coot"), notes: "A nest" }))
    (bo, id) = invited("bo", first)
    tab = bo.open_tab("/species")
    for role in [first, next] {
      leader.send(Server.people.set_role(id, role))
      wait(15s)
      has_anns = bo.get("/records.csv").body.contains("A nest")
      expect (tab.is_visible(leaders_warning), tab.is_visible(volunteers_hint))
        == (has_anns, not has_anns)
    }
  })
}
