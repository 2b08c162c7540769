// Choosing an outing on the send form.
import test_tabs { BrowserTab, css }
import server/scenarios { wait }
import ./account { joined }
import ./helpers { add_habitat, delete_list, list_of, may_1, may_2, redate, submission }
import ./main { play }
import ./parks { Walk, shared_walk }
import ./sharing { Choice }

with scenarios

const must_choose = "Choose an outing, or “A separate outing”."

// Returns Dee's tab, in which she has ticked Coot for May 1.
fn dees_form(walk: Walk) -> BrowserTab {
  tab = joined("dee").open_tab("/send?habitat={walk.pond}")
  tab.type("Day", may_1)
  tab.click(css(".regulars label", text: "Coot"))
  tab
}

fn choose(tab: BrowserTab, option: Str) { tab.click(css(".outing-choice label", showing: option)) }

fn chosen(tab: BrowserTab) -> List<Text> { tab.texts(css(".outing-choice label:has(:checked)")) }

test "a sender has to choose, if the day already has an outing" with test_tabs {
  set_time_limit(2m)
  play(() => {
    walk = shared_walk()
    tab = dees_form(walk)
    expect tab.texts(css(".outing-choice label"))
      == ["With ann and bo · 4 species", "A separate outing"]
    tab.click("Send this list")
    expect tab.is_visible(must_choose) and walk.parties() == ["ann bo", "cy"]

    is_joining = each(true, false)
    choose(tab, if is_joining { "With ann and bo" } else { "A separate outing" })
    tab.click("Send this list")
    expect walk.parties().join(", ")
      == if is_joining { "ann bo dee, cy" } else { "ann bo, dee, cy" }
    expect tab.is_visible("Thank you! Your list has been counted.")
  })
}

test "changing the habitat or the day asks afresh, even if it's changed back" with test_tabs {
  set_time_limit(2m)
  play(() => {
    walk = shared_walk()
    _ = add_habitat(walk.leader, "Wood")
    tab = dees_form(walk)
    choose(tab, each("With ann and bo", "A separate outing"))
    tab.type("Habitat", "Wood")
    expect tab.count(css(".outing-choice")) == 0
    tab.type("Habitat", "Pond")
    expect chosen(tab).is_empty()

    choose(tab, "With ann and bo")
    tab.type("Day", may_2)
    expect tab.texts(css(".outing-choice label")) == ["With cy · 2 species", "A separate outing"]
    tab.click("Send this list")
    expect tab.is_visible(must_choose)
    choose(tab, "With cy")
    tab.click("Send this list")
    expect walk.parties() == ["ann bo", "cy dee"]
  })
}

test "a slow or broken network doesn't let a sender skip the choice" with test_tabs {
  set_time_limit(2m)
  play(() => {
    walk = shared_walk()
    tab = dees_form(walk)
    if each(true, false) {
      tab.set_network(:late_request(3s), only: "on_day")
    } else {
      tab.set_network(:offline)
    }

    tab.type("Day", may_2)
    tab.click("Send this list")
    wait(each(1s, 10s, 1m))
    tab.set_network(:ok)
    wait(1m)
    tab.click("Send this list")
    expect tab.is_visible(must_choose) and walk.parties() == ["ann bo", "cy"]
  })
}

test "a half-made list keeps its choice" with test_tabs {
  set_time_limit(2m)
  play(() => {
    walk = shared_walk()
    (tab, is_joining) = (dees_form(walk), each(true, false))
    option: Text = if is_joining { "With ann and bo · 4 species" } else { "A separate outing" }
    choose(tab, option)
    wait(5s)
    tab.reload()
    expect chosen(tab) == [option]
    tab.click("Send this list")
    expect walk.parties().join(", ")
      == if is_joining { "ann bo dee, cy" } else { "ann bo, dee, cy" }
  })
}

// What becomes of the outing that Dee has chosen.
table Meanwhile | shown: Str             | parties: Str {
  ann_deletes   | "With bo · 3 species"  | "bo dee, cy"
  ann_redates   | "With bo · 3 species"  | "bo dee, ann, cy"
  bo_leaves     | "With ann · 3 species" | "ann dee, bo, cy"
  both_delete   | "A separate outing"    | "dee, cy"
}

test "a list joins what's left of the outing that was chosen, or its sender is told"
    with test_tabs {
  set_time_limit(5m)
  (meanwhile, pause) = (each(Meanwhile.all), each(0s, 15s))  // With a pause, the page hears of it.
  play(() => {
    walk = shared_walk()
    tab = dees_form(walk)
    choose(tab, "With ann and bo")
    match meanwhile {
      :ann_deletes => delete_list(walk.ann, walk.anns)
      :ann_redates => redate(walk.ann, walk.anns, may_2)
      :bo_leaves => walk.move(walk.bo, walk.bos, none)
      :both_delete => for id in [walk.anns, walk.bos] { delete_list(walk.leader, id) }
    }

    wait(pause)
    if pause > 0s { expect chosen(tab) == [Text(meanwhile.shown)] }
    tab.click("Send this list")
    expect walk.parties().join(", ") == meanwhile.parties
    expect tab.has_text(css("body"), "your list was saved as a separate outing")
      == (meanwhile == :both_delete)
  })
}

test "a choice goes by the order of sending, whatever order its lists are given in" {
  play(() => {
    walk = shared_walk()
    walk.move(walk.bo, walk.bos, none)
    choice = Choice.alongside([walk.bos, "", walk.anns])
    _ = walk.cy.send(Server.sharing.send(submission(list_of(walk.pond, "Frog", may_1), choice)))
    expect walk.parties() == ["ann cy", "bo", "cy"]
  })
}
