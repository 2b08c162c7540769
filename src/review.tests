import test_tabs { css }
import server/scenarios
import ./main { play }
import ./outings { park_with_pond, send_list }

with scenarios

test "a leader works through the new names, lookalikes first" with test_tabs {
  set_time_limit(2m)
  play(() => {
    (leader, ann, pond) = park_with_pond()
    _ = (send_list(ann, pond, "Coot, Kestrel"), send_list(ann, pond, "Kestrel, Kestral"))
    tab = leader.open_tab("/")
    tab.click("Tidy names")
    expect tab.texts(css(".queue .species")) == ["Kestral", "Kestrel", "Coot"]
    expect tab.is_visible("3 names to check")

    // From either side, the more common name is the one that's offered to stay.
    tab.click(each("Same as Kestrel?", "Same as Kestral?"))
    tab.click("Merge them")
    expect tab.texts(css(".queue .species")) == ["Coot", "Kestrel"]

    for name in ["Coot", "Kestrel"] { tab.click("File {name} under Birds") }
    expect tab.is_visible("All tidy")
    expect ann.send(Server.catalog.list()).all(listed => listed.species.group == :bird)
  })
}

test "a volunteer isn't offered the queue, and can't open it" with test_tabs {
  play(() => {
    tab = park_with_pond().1.open_tab("/")
    expect not tab.is_visible("Tidy names")
    tab.visit("/tidy")
    expect tab.is_visible("Only a survey leader can tidy the names.")
  })
}
