import calls { Edit }
import tasks
import test_tabs { css }
import server/scenarios { TestClient, kill, start, wait }
import ../share/chao2 { Counts }
import ../share/wording
import ./account { joined }
import ./form_helpers { add_name }
import ./helpers {
  add_habitat, date, delete_list, downloaded, first_alias, join, list_of, may_1, may_2, redate,
  rename_person, roster, send_list, submission,
}
import ./main { play }
import ./outings
import ./logbook
import ./parks { Walk, figures_at_start, park_with_pond, shared_walk }
import ./people
import ./progress
import ./tidying
import ./catalog

with scenarios

// ## Counting

fn records_of(walk: Walk) -> List<Text> { downloaded(walk.cy).map(row => row.join(",")) }

fn expect_as_at_start(walk: Walk) {
  expect walk.figures() == figures_at_start
  expect walk.cy.send(Server.logbook.entries()).map(it => (it.senders.join(" "), it.species))
    == [("cy", 2), ("ann bo", 4)]
  expect walk.cy.send(Server.logbook.report(walk.bos)).finds.map(find => find.novelty)
    == [:new_to_park, :new_to_park, :new_to_park]
  expect walk.first_finders("teal") == "ann bo" and walk.first_finders("jay") == "bo"
  expect records_of(walk) == [
    "1,2026-05-01,Pond,ann; bo,Coot,,",
    "1,2026-05-01,Pond,bo,Jay,,",
    "1,2026-05-01,Pond,ann; bo,Teal,,",
    "1,2026-05-01,Pond,ann,Wren,,",
    "2,2026-05-02,Pond,cy,Coot,,",
    "2,2026-05-02,Pond,cy,Newt,,",
  ]
}

test "a shared outing counts once, even with a second list from Ann, and after a restart" {
  play(() => {
    walk = shared_walk()
    expect_as_at_start(walk)
    _ = join(walk.ann, walk.pond, "Teal", walk.anns)
    expect_as_at_start(walk)
    kill()
    start([])
    expect_as_at_start(walk)
    expect walk.leader.send(Server.people.list()).first_where(it => it.name == "ann")?.lists == 2
  })
}

test "two companions' names count once when they're merged, and credit both" {
  play(() => {
    walk = shared_walk()
    walk.leader.send(Server.tidying.merge("jay", "wren"))
    expect walk.figures() == "2 outings, 4 found, 3 once, 1 twice, 0.8 unseen, curve 3 4"
    expect records_of(walk).filter(row => row.contains("Wren"))
      == ["1,2026-05-01,Pond,ann; bo,Wren,,"]
    _ = walk.leader.send(Server.tidying.undo_merge(first_alias(walk.cy, "wren")))
    expect_as_at_start(walk)
  })
}

// Each row's species, with who sent it. The species' own screen has to name the same people.
fn credits(viewer: TestClient) -> List<Text> {
  downloaded(viewer).map(row => {
    (senders, species) = (row[3], row[4])
    profile = viewer.send(Server.catalog.profile(wording.key_of(species)))
    expect profile.first.finders.join("; ") == senders
    "{species}: {senders}"
  })
}

test "credit follows a chain of merges, and goes back with the names that an undo frees" {
  play(() => {
    (leader, ann, pond) = park_with_pond()
    anns = send_list(ann, pond, "Hern", may_1)
    _ = join(joined("bo"), pond, "Heron", anns)
    _ = join(joined("cy"), pond, "Herron", anns)
    leader.send(Server.tidying.merge("herron", "hern"))
    leader.send(Server.tidying.merge("hern", "heron"))
    expect credits(leader) == ["Heron: ann; bo; cy"]
    _ = leader.send(Server.tidying.undo_merge(first_alias(leader, "heron")))
    expect credits(leader) == ["Hern: ann; cy", "Heron: bo"]
  })
}

test "an account is credited once, however many of its lists and names have the species" {
  play(() => {
    ((leader, ann, pond), bo) = (park_with_pond(), joined("bo"))
    anns = send_list(ann, pond, "Hern, Heron", may_1)
    _ = join(bo, pond, "Heron", anns)
    _ = join(ann, pond, "Hern", anns)
    leader.send(Server.tidying.merge("hern", "heron"))
    expect credits(leader) == ["Heron: ann; bo"]
    rename_person(bo, "ann")
    expect credits(leader) == ["Heron: ann; ann"]
  })
}

test "the rest stay together when the first sender's account is cleared" {
  play(() => {
    walk = shared_walk()
    _ = join(joined("dee"), walk.pond, "Frog", walk.anns)
    ann_id = people.id_of(walk.leader, "ann")
    walk.leader.send(Server.people.set_disabled(ann_id, true))
    walk.leader.send(Server.outings.delete_all_by(ann_id, 1))
    expect walk.parties() == ["bo dee", "cy"] and walk.figures() == figures_at_start
    expect walk.first_finders("teal") == "bo"
  })
}

test "the same three lists are three outings if they come with no choice, as older ones did" {
  play(() => {
    (leader, ann, pond) = park_with_pond()
    _ = send_list(ann, pond, "Coot, Teal, Wren", may_1)
    _ = leader.send(
      Server.sharing.send(submission(list_of(pond, "Coot, Teal, Jay", may_1), :undecided))
    )
    _ = send_list(ann, pond, "Coot, Newt", may_2)
    now = ann.send(Server.progress.report(pond)).progress
    expect now.counts == Counts { outings: 3, found: 5, once: 3, twice: 1 }
      and now.curve == [3, 4, 5]
  })
}

test "two accounts that show the same name are both named" {
  play(() => {
    walk = shared_walk()
    rename_person(walk.bo, "ann")
    expect walk.parties() == ["ann ann", "cy"] and walk.first_finders("teal") == "ann ann"
  })
}

test "the limit of 500 names is for each list" {
  play(() => {
    ((leader, ann, pond), bo) = (park_with_pond(), joined("bo"))
    first = send_list(ann, pond, List.filled_by(500, i => "Moth {i}").join(","), may_1)
    _ = join(bo, pond, List.filled_by(500, i => "Fly {i}").join(","), first)
    counts = leader.send(Server.progress.report(pond)).progress.counts
    expect (counts.outings, counts.found, counts.has_estimate()) == (1, 1_000, false)
  })
}

test "the screens name everyone who listed a species, and count people and outings" with test_tabs {
  play(() => {
    walk = shared_walk()
    tab = walk.cy.open_tab("/")
    expect tab.is_visible("5 species found on 2 outings by 3 people")
    expect tab.texts(css(".latest small")).map(it => Text(it.cut_text(" · ").0))
      == ["cy", "ann and bo", "ann and bo", "ann", "bo"]
    tab.click("Coot")
    expect tab.is_visible("Not checked yet · first found by ann and bo on May 1, 2026")
    expect tab.texts(css(".presences small")) == ["On 2 of 2 outings"]
    expect tab.texts(css(".sightings span")) == ["cy · Pond", "ann and bo · Pond"]
  })
}

// ## Correcting a list

test "a list that's given another habitat or day leaves its outing, after a warning"
    with test_tabs {
  set_time_limit(2m)
  play(() => {
    walk = shared_walk()
    _ = add_habitat(walk.leader, "Wood")
    tab = walk.ann.open_tab("/outings/{walk.anns}/correct")
    add_name(tab, "Frog")
    expect tab.count(css(".leaving")) == 0
    tab.type("Habitat", "Wood")
    expect tab.has_text(css(".leaving"), "will leave the outing that it shares with bo,")
    tab.type("Habitat", "Pond")
    expect tab.count(css(".leaving")) == 0
    tab.type("Day", may_2)
    expect tab.has_text(css(".leaving"), "will leave the outing that it shares with bo,")
    tab.click("Save")
    expect walk.parties() == ["bo", "ann", "cy"]
  })
}

test "a list doesn't rejoin its outing when it's corrected back, or follow a companion's" {
  play(() => {
    walk = shared_walk()
    redate(walk.ann, walk.anns, may_2)
    expect walk.parties() == ["bo", "ann", "cy"] and walk.figures().ends_with("curve 3 4 5")
    if each(true, false) {
      redate(walk.ann, walk.anns, may_1)
    } else {
      redate(walk.bo, walk.bos, may_2)
    }

    expect walk.parties() == ["ann", "bo", "cy"]
  })
}

// ## Moving a list

test "its author or a leader makes a list separate, and moves it back" with test_tabs {
  play(() => {
    walk = shared_walk()
    tab = each(walk.bo, walk.leader).open_tab("/outings/{walk.bos}")
    expect tab.has_text(css(".placement"), "Shared with ann")
    for button in ["Make it separate", "Move it"] { tab.click(button) }
    expect walk.figures() == "3 outings, 5 found, 3 once, 1 twice, 1.0 unseen, curve 3 4 5"
    expect tab.texts(css(".known li")) == ["Coot", "Teal"]
      and not tab.is_visible("Make it separate")
    for button in ["Move to this outing: ann", "Move it"] { tab.click(button) }
    expect_as_at_start(walk)
  })
}

test "a list that has left can be moved back, and other corrections leave it there" {
  play(() => {
    walk = shared_walk()
    for day in [may_2, may_1] { redate(walk.ann, walk.anns, day) }
    walk.move(walk.ann, walk.anns, walk.bos)
    expect_as_at_start(walk)
    was = walk.ann.send(Server.outings.details(walk.anns))
    now = outings.Written { ..was, names: was.names + [outings.Line.added("Frog")], notes: "Wet" }
    _ = walk.ann.send(Server.outings.correct(walk.anns, Edit.of(was, now)))
    expect walk.figures() == "2 outings, 6 found, 5 once, 1 twice, 2.5 unseen, curve 5 6"
  })
}

test "when the first list leaves, the rest stay together, and go by their own earliest" {
  play(() => {
    walk = shared_walk()
    dee = joined("dee")
    apart = send_list(dee, walk.pond, "Frog", may_1)
    _ = join(walk.cy, walk.pond, "Toad", walk.anns)
    walk.move(walk.ann, walk.anns, none)
    expect walk.parties() == ["ann", "bo cy", "dee", "cy"]
    walk.move(walk.ann, walk.anns, apart)
    expect walk.parties() == ["ann dee", "bo cy", "cy"]
    expect dee.send(Server.logbook.entries()).map(it => it.senders[0]) == ["cy", "bo", "ann"]
  })
}

test "a move is refused if either outing gains or loses a list as it's asked about" with test_tabs {
  set_time_limit(2m)
  (is_own, is_gain, pause) = (each(true, false), each(true, false), each(0s, 15s))
  play(() => {
    walk = shared_walk()
    dees = send_list(joined("dee"), walk.pond, "Frog", may_1)
    tab = walk.bo.open_tab("/outings/{walk.bos}")
    tab.click("Move to this outing: dee")
    changed = if is_own { walk.anns } else { dees }
    if is_gain {
      _ = join(walk.cy, walk.pond, "Toad", changed)
    } else {
      delete_list(walk.leader, changed)
    }

    before = walk.parties()
    wait(pause)
    tab.click("Move it")
    subject = if is_own { "This list's outing" } else { "The other outing" }
    expect tab.has_text(
      css("body"),
      "{subject} has {if is_gain { "gained" } else { "lost" }} a list",
    )
    expect walk.parties() == before
  })
}

test "a move to another day's outing, or by a made-up roster, is refused" {
  play(() => {
    walk = shared_walk()
    own = roster(walk.leader, walk.bos)
    cys = Seen.of(walk.cy.send(Server.sharing.on_day(walk.pond, date(may_2)))[0].roster)
    unused = Seen.of(Roster {
      outing: OutingKey { ..own.value.outing, party: "x".repeat(each(1, 40_000)) },
      list_ids: [],
    })

    mistakes: List<(Seen<Roster>, Seen<Roster>, Text)> = [
      (own, cys, "don't have the same habitat and day"),
      (own, own, "Choose two different outings."),
      (own, unused, "The other outing has lost a list"),
      (cys, own, "This list is in another outing."),
    ]
    for (from, to, reason) in mistakes {
      expect walk.bo.send(Server.sharing.move(walk.bos, from, to)) fails e
        and e.message.contains(reason)
    }

    expect_as_at_start(walk)
  })
}

test "sharing an outing gives no right to a companion's list, notes or address" with test_tabs {
  play(() => {
    walk = shared_walk(anns_notes: "Nest by the sluice")
    (bo, id, was) = (walk.bo, walk.anns, walk.ann.send(Server.outings.details(walk.anns)))
    change = Edit.of(was, outings.Written { ..was, notes: "" })
    expect walk.move(bo, id, none) fails e and e.kind is :forbidden
    expect bo.send(Server.outings.details(id)) fails e and e.kind is :forbidden
    expect bo.send(Server.outings.correct(id, change)) fails e and e.kind is :forbidden
    expect bo.send(Server.outings.delete(id, Seen.of(was))) fails e and e.kind is :forbidden
    expect bo.send(Server.people.sender_email(id)) fails e and e.kind is :forbidden

    tab = bo.open_tab("/outings/{walk.bos}/correct")
    for link in ["Cancel", "See the whole outing", "ann's list"] { tab.click(link) }
    expect tab.count(css("main button")) == 0 and not tab.is_visible("Correct")
    expect not tab.received_text().contains("sluice") and not tab.received_text().contains("ann@")

    leaders = walk.leader.open_tab(tab.address())
    expect leaders.is_visible("Nest by the sluice")
      and leaders.has_text(css("main"), "ann@example.com")
  })
}

// ## Combining two outings

test "only a leader combines two outings, and only if they share a habitat and day" with test_tabs {
  play(() => {
    walk = shared_walk()
    walk.move(walk.bo, walk.bos, none)
    (anns, bos) = (roster(walk.leader, walk.anns), roster(walk.leader, walk.bos))
    cys = Seen.of(walk.cy.send(Server.sharing.on_day(walk.pond, date(may_2)))[0].roster)
    woods = roster(walk.leader, send_list(walk.bo, add_habitat(walk.leader, "Wood"), "Oak", may_1))
    expect walk.move(walk.ann, walk.bos, walk.anns) fails e and e.kind is :forbidden
    expect walk.ann.send(Server.sharing.combine(anns, bos)) fails e
      and e.message == "Only a survey leader can combine two outings."
    expect walk.ann.open_tab("/outings/{anns.value.outing.party}/all").count(css(".combining")) == 0
    for other in [cys, woods] {
      expect walk.leader.send(Server.sharing.combine(bos, other)) fails e
        and e.message == "Those outings don't have the same habitat and day."
    }

    tab = walk.leader.open_tab("/outings")
    tab.click("Same habitat and day as another")
    expect tab.texts(css("tbody td:nth-child(3)")) == ["bo", "ann"]
    tab.click(css("tbody tr:first-child a"))
    for button in ["Combine with this outing: ann", "Combine them"] { tab.click(button) }
    expect tab.texts(css(".lists a")) == ["ann's list", "bo's list"]
    expect walk.figures() == figures_at_start
  })
}

test "a combining is refused if either outing gains a list as it's asked about" with test_tabs {
  set_time_limit(2m)
  (is_own, pause) = (each(true, false), each(0s, 15s))
  play(() => {
    walk = shared_walk()
    dees = send_list(joined("dee"), walk.pond, "Frog", may_1)
    tab = walk.leader.open_tab("/outings/{roster(walk.leader, walk.anns).value.outing.party}/all")
    tab.click("Combine with this outing: dee")
    _ = join(walk.cy, walk.pond, "Toad", if is_own { walk.anns } else { dees })
    wait(pause)
    tab.click("Combine them")
    subject = if is_own { "This outing" } else { "The other outing" }
    expect tab.has_text(css("body"), "{subject} has gained a list since it was shown")
    expect walk.parties().size == 3

    tab.click(css(".combining button"))
    tab.click("Combine them")
    expect walk.parties() == ["ann bo dee cy", "cy"]
  })
}

test "a combining is refused if both outings have gone to another day since they were shown" {
  play(() => {
    walk = shared_walk()
    walk.move(walk.bo, walk.bos, none)
    combining =
      Server.sharing.combine(roster(walk.leader, walk.anns), roster(walk.leader, walk.bos))
    for id in [walk.anns, walk.bos] { redate(walk.leader, id, may_2) }
    expect walk.leader.send(combining) fails e and e.message.contains("has lost a list")
  })
}

test "a combining, a move and a new list cross, and each happens wholly or not at all" {
  set_time_limit(2m)
  play(() => {
    walk = shared_walk()
    dees = send_list(joined("dee"), walk.pond, "Frog", may_1)
    (first, second) = (roster(walk.leader, walk.anns), roster(walk.leader, dees))
    sent = submission(list_of(walk.pond, "Toad", may_1), :alongside([dees]))
    statuses = simulate(only: [], () => tasks.map_index(3, i => match i {
      0 => walk.leader.post_call(Server.sharing.combine(first, second)).status()
      1 => walk.bo.post_call(Server.sharing.separate(walk.bos, first)).status()
      else => walk.cy.post_call(Server.sharing.send(sent)).status()
    }))

    expect match statuses {
      [200, 400, 200] => walk.parties() == ["ann bo dee cy", "cy"]
      [400, 200, 200] => walk.parties() == ["ann", "bo", "dee cy", "cy"]
      else => false
    }
  })
}

test "two outings are combined wholly or not at all, even if the server crashes or its disk fails" {
  set_time_limit(2m)
  play(() => {
    walk = shared_walk()
    kept = roster(walk.leader, send_list(walk.cy, walk.pond, "Frog", may_1))
    combining = Server.sharing.combine(kept, roster(walk.leader, walk.anns))
    reply = simulate(() => walk.leader.post_call(combining))
    expect walk.parties() == ["ann bo cy", "cy"]
      or (walk.parties() == ["ann bo", "cy", "cy"] and reply.end != :status(200))
  })
}
