import tasks
import test_tabs { css }
import server/scenarios { TestClient, anonymous, kill, start, wait }
import ../share/chao2 { Counts }
import ./form_helpers { add_name }
import ./helpers {
  delete_list, first_alias, groups_of_species, list_of, rename_species, retyped, send_list,
}
import ./main { play, play_with_split_name }
import ./outings
import ./parks { park_with_pond, surveyed_park }
import ./people { invited }
import ./progress

with scenarios

fn names(viewer: TestClient) -> List<Text> {
  viewer.send(Server.catalog.list()).map(listed => listed.species.name)
}

fn pond_counts(viewer: TestClient) -> Counts {
  viewer.send(Server.progress.overview()).habitats[0].counts
}

test "only a leader can merge, undo a merge or rename" {
  play(() => {
    (leader, ann, pond) = park_with_pond()
    _ = send_list(ann, pond, "Hern, Heron")
    merging = Server.tidying.merge("hern", "heron")
    expect ann.send(merging) fails e and e.message == "Only a survey leader can merge names."
    expect anonymous().send(merging) fails e and e.kind is :signed_out
    leader.send(merging)

    undoing = Server.tidying.undo_merge(first_alias(ann, "heron"))
    expect ann.send(undoing) fails e and e.kind is :forbidden
    expect rename_species(ann, "Heron", "Stork") fails e and e.kind is :forbidden
    expect names(ann) == ["Heron"]
  })
}

test "old names follow a chain of merges after a restart, and count once on each list" {
  play(() => {
    (leader, ann, pond) = park_with_pond()
    id = send_list(ann, pond, "Grey heron, Hern, Heron")
    leader.send(Server.tidying.merge("hern", "heron"))
    leader.send(Server.tidying.merge("heron", "grey heron"))
    kill()
    start([])

    _ = send_list(ann, pond, "Hern, Heron")
    change = retyped(list_of(pond, "Grey heron, Hern, Heron"), list_of(pond, "Hern, Heron, Coot"))
    _ = ann.send(Server.outings.correct(id, change))
    expect names(ann) == ["Coot", "Grey heron"]
    expect first_alias(ann, "grey heron").value.merged_into == "Heron"
    expect pond_counts(ann) == Counts { outings: 2, found: 2, once: 1, twice: 1 }
  })
}

test "undoing a merge also separates the lists that were sent meanwhile" {
  play(() => {
    (leader, ann, pond) = park_with_pond()
    _ = send_list(ann, pond, "Coot, Moorhen, Teal")
    leader.send(Server.tidying.merge("moorhen", "coot"))
    _ = send_list(ann, pond, "Moorhen")
    undoing = Server.tidying.undo_merge(first_alias(leader, "coot"))
    _ = leader.send(undoing)
    expect ann.send(Server.catalog.list()).map(it => it.presences[0].seen_on) == [1, 2, 1]
    expect leader.send(undoing) fails e and e.message == "That name is no longer merged."

    // A late press of the old button mustn't undo a newer merge.
    leader.send(Server.tidying.merge("moorhen", "teal"))
    expect leader.send(undoing) fails e and e.code == "changed_elsewhere"
  })
}

test "two leaders merge opposite ways while a list arrives, and just one of them succeeds" {
  play(() => {
    (leader, ann, pond) = park_with_pond()
    (deputy, _) = invited("deputy", :leader)
    _ = send_list(ann, pond, "Hern, Heron")
    statuses = simulate(only: [], () => tasks.map_index(3, i => match i {
      0 => leader.post_call(Server.tidying.merge("hern", "heron")).status()
      1 => deputy.post_call(Server.tidying.merge("heron", "hern")).status()
      else => ann.post_call(Server.outings.send(list_of(pond, "Hern, Heron"))).status()
    }))

    expect statuses == [200, 400, 200] or statuses == [400, 200, 200]
    expect pond_counts(ann) == Counts { outings: 2, found: 1, once: 0, twice: 1 }
  })
}

test "a merge that makes no sense is refused, with the reason" {
  play(() => {
    (leader, ann, pond) = park_with_pond()
    _ = send_list(ann, pond, "Coot, Hern, Heron")
    leader.send(Server.tidying.merge("hern", "heron"))
    for (dropped, kept, reason) in [
      ("coot", "coot", "Choose two different names."),
      ("coot", "dodo", "Nobody has used that name."),
      ("coot", "hern", "Hern has already been merged into Heron."),
      ("hern", "coot", "Hern has already been merged into Heron."),
    ] {
      expect leader.send(Server.tidying.merge(dropped, kept)) fails e and e.message == reason
    }
  })
}

test "a renamed species keeps its old name's lists, and can take that name back" {
  play(() => {
    (leader, ann, pond) = park_with_pond()
    _ = send_list(ann, pond, "COOT, Heron")
    rename_species(leader, "COOT", "Coot")
    rename_species(leader, "Heron", "Grey heron")
    _ = send_list(ann, pond, "Heron")
    expect names(ann) == ["Coot", "Grey heron"]
    expect rename_species(leader, "Coot", each("heron", "Grey heron")) fails e
      and e.message.starts_with("Grey heron already has that name.")

    rename_species(leader, "Grey heron", "Heron")
    expect names(ann) == ["Coot", "Heron"]
    expect pond_counts(ann) == Counts { outings: 2, found: 2, once: 1, twice: 1 }
  })
}

test "a species can take a name that's left over from a deleted list, which keeps its aliases" {
  play(() => {
    (leader, ann, pond) = park_with_pond()
    (_, id) = (send_list(ann, pond, "Hern"), send_list(ann, pond, "Grey heron, Heron"))
    leader.send(Server.tidying.merge("heron", "grey heron"))
    delete_list(ann, id)
    expect rename_species(leader, "Hern", "Heron") fails e and e.message.contains("Grey heron")
    rename_species(leader, "Hern", "Grey heron")
    _ = send_list(ann, pond, "Heron")
    expect names(ann) == ["Grey heron"]
  })
}

test "a species can't take a name that's merged into another, even one that's on no list" {
  play(() => {
    (leader, ann, pond) = park_with_pond()
    (id, _) = (send_list(ann, pond, "Hern, Heron"), send_list(ann, pond, "Coot"))
    leader.send(Server.tidying.merge("hern", "heron"))
    delete_list(ann, id)
    expect rename_species(leader, "Coot", each("Hern", " HERN")) fails e
      and e.message == "Hern has already been merged into Heron."
    _ = send_list(ann, pond, "Hern", "2027-02-02")
    expect names(ann) == ["Coot", "Heron"] and pond_counts(ann).found == 2
  })
}

test "a rename can be taken back, and can use an unmerged name from a deleted list" {
  play(() => {
    (leader, ann, pond) = park_with_pond()
    (_, id) = (send_list(ann, pond, "Gray heron, Dodoo"), send_list(ann, pond, "Dodo"))
    delete_list(ann, id)
    rename_species(leader, "Gray heron", "Grey heron")
    rename_species(leader, "Grey heron", "Gray heron")
    rename_species(leader, "Dodoo", "Dodo")
    _ = send_list(ann, pond, each("Gray heron", "Grey heron"))
    expect names(ann) == ["Dodo", "Gray heron"]
    expect pond_counts(ann) == Counts { outings: 2, found: 2, once: 1, twice: 1 }
  })
}

test "the longest names can be merged, and that can be undone after a restart" {
  play(() => {
    (leader, ann, pond) = park_with_pond()
    _ = send_list(ann, pond, "{"\u{fdfa}".repeat(80)}, {"𠮷".repeat(80)}")
    keys = ann.send(Server.catalog.list()).map(listed => listed.species.key)
    kept = each(0, 1)
    leader.send(Server.tidying.merge(keys[1 - kept], keys[kept]))
    expect pond_counts(ann).found == 1
    kill()
    start([])
    _ = leader.send(Server.tidying.undo_merge(first_alias(leader, keys[kept])))
    expect pond_counts(ann).found == 2
  })
}

// ## Through the page

test "a list that's on its way while a name is merged follows the merge" with test_tabs {
  set_time_limit(2m)
  play(() => {
    (leader, ann, pond) = park_with_pond()
    _ = send_list(ann, pond, "Hern, Heron")
    tab = ann.open_tab("/send?habitat={pond}")
    for name in ["Hern", "Heron"] { tab.click(css(".regulars label", text: name)) }
    tab.set_network(:late_request(5s))
    tab.click("Send this list")
    leader.send(Server.tidying.merge("hern", "heron"))
    wait(30s)
    expect tab.texts(css("h1")) == ["1 species in Pond"]
    expect tab.texts(css(".known .species")) == ["Heron"] and tab.is_visible("written as Hern")

    tab.set_network(:ok)
    tab.click("Send a list")
    add_name(tab, "hern")
    expect tab.has_text(css(".multi-select"), "hern → Heron")
  })
}

test "a leader merges two names and undoes it, and a volunteer's estimate follows" with test_tabs {
  set_time_limit(2m)
  play(() => {
    park = surveyed_park()
    (tab, watching) = (park.leader.open_tab("/species/heron"), park.ann.open_tab("/"))
    tab.click("Merge")
    tab.type("The other name", "grey")
    tab.press("enter")
    tab.click("Grey heron on 1 outing")
    tab.click("Merge them")
    expect tab.texts(css("h1")) == ["Grey heron"] and tab.is_visible("On 2 of 3 outings")

    // 2/3 × (4 × 3) / (2 × 2) = 2
    wait(15s)
    expect watching.texts(css(".habitat:first-child dd")) == ["6", "4", "1", "2.0"]
    tab.click("Undo the merge of Heron")
    wait(15s)
    expect watching.texts(css(".habitat:first-child dd")) == ["7", "5", "1", "3.3"]
  })
}

test "two spellings that an earlier release split can be ticked, and merged" with test_tabs {
  set_time_limit(2m)
  play_with_split_name(() => {
    (leader, ann, pond) = park_with_pond()
    start([])
    expect pond_counts(ann).found == 2
    form = ann.open_tab("/send?habitat={pond}")
    for box in [".regulars label:first-child input", ".regulars label:last-child input"] {
      form.click(css(box))
      expect form.is_checked(css(box)) and form.is_visible("1 name on your list")
      form.click(css(box))
      expect form.is_visible("0 names on your list")
    }

    tab = leader.open_tab("/species/{each("six-spot", "six\u{2013}spot")} burnet")
    tab.click("Merge")
    tab.type("The other name", "six-spot")
    tab.press("enter")
    tab.click("Merge them")
    _ = send_list(ann, pond, "Six\u{2011}spot burnet")
    expect pond_counts(ann) == Counts { outings: 2, found: 1, once: 0, twice: 1 }
  })
}

test "a leader renames a species, and a volunteer isn't offered that" with test_tabs {
  play(() => {
    (leader, ann, pond) = park_with_pond()
    _ = send_list(ann, pond, "Hern")
    tab = leader.open_tab("/species/hern")
    tab.click("Edit")
    tab.type("Name", "Grey heron")
    tab.type("Group", "Birds")
    tab.click("Save")
    expect tab.texts(css("h1")) == ["Grey heron"] and not tab.is_visible("Save")

    other = ann.open_tab("/species/hern")
    expect other.is_visible("Birds · first found by ann on Feb 1, 2027")
    expect other.is_visible("Merged into Grey heron") and other.count(css("main button")) == 0
  })
}

test "a rename that would undo a merge says so in its dialog" with test_tabs {
  play(() => {
    (leader, ann, pond) = park_with_pond()
    (id, _) = (send_list(ann, pond, "Hern, Heron"), send_list(ann, pond, "Coot"))
    leader.send(Server.tidying.merge("hern", "heron"))
    delete_list(ann, id)
    tab = leader.open_tab("/species/coot")
    tab.click("Edit")
    tab.type("Name", "Hern")
    tab.type("Group", "Birds")
    tab.click("Save")
    expect tab.is_visible("Hern has already been merged into Heron.")
    expect groups_of_species(ann) == [("Coot", none)]
  })
}

test "undoing a rename leads to the freed name, unless the new one is on a list" with test_tabs {
  play(() => {
    (leader, ann, pond) = park_with_pond()
    _ = send_list(ann, pond, "Hern")
    rename_species(leader, "Hern", "Grey heron")
    is_listed = each(false, true)
    if is_listed { _ = send_list(ann, pond, "Grey heron") }
    tab = leader.open_tab("/species")
    tab.click("Grey heron")
    tab.click("Undo the merge of Hern")
    expect tab.texts(css("h1")) == [if is_listed { "Grey heron" } else { "Hern" }]
  })
}

// Hern was merged into Heron, and that into Egret. A page can be at any of their addresses.
const chain: List<Text> = ["Hern", "Heron", "Egret"]

test "any undo ends on the page's species if that's on a list, or else on the freed name"
    with test_tabs {
  set_time_limit(5m)
  (listed, address, freed) = (each(0..3), each(0..3), each(0..2))
  play(() => {
    (leader, ann, pond) = park_with_pond()
    _ = send_list(ann, pond, chain[listed])
    id = send_list(ann, pond, chain.join(","))
    delete_list(ann, id)
    leader.send(Server.tidying.merge("hern", "heron"))
    leader.send(Server.tidying.merge("heron", "egret"))

    tab = leader.open_tab("/species/{chain[address].lower_ascii()}")
    tab.set_network(each(:ok, :lost_reply(1)), only: "/_calls/tidying/undo_merge", optional: true)
    tab.click("Undo the merge of {chain[freed]}")
    wait(45s)
    expect tab.texts(css("h1")) == [chain[if listed > freed { 2 } else { freed }]]
  })
}
