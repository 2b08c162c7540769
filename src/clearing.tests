// Cleaning up after a stranger who has sent junk.
import tasks
import test_tabs { css }
import server/scenarios { TestClient, wait }
import ../share/chao2 { Counts }
import ./account { joined, signed_in }
import ./helpers { rename_person, send_list }
import ./main { play }
import ./outings
import ./parks { park_with_pond }
import ./people { id_of, invited }
import ./progress
import ./tidying
import ./logbook

with scenarios

data SpoiledPark {
  leader: TestClient,
  ann: TestClient,
  pond: Text,
  anns: List<Text>,
  bos: List<Text>,
}

// Bo calls himself ann, and sends junk, of which the leader has merged one name into Coot.
fn spoiled_park() -> SpoiledPark {
  ((leader, ann, pond), bo) = (park_with_pond(), joined("bo"))
  rename_person(bo, "ann")
  anns = ["Coot, Teal", "Coot, Wren"].map(names => send_list(ann, pond, names))
  bos = ["Coot, Junk", "Trash", "Rubbish"].map(names => send_list(bo, pond, names))
  leader.send(Server.tidying.merge("trash", "coot"))
  SpoiledPark { leader, ann, pond, anns, bos }
}

test "only a leader sees which account sent a list, and how many each has sent" with test_tabs {
  play(() => {
    SpoiledPark { leader, ann, anns, bos, .. } = spoiled_park()
    (office, home) = (leader.open_tab("/people"), ann.open_tab("/outings"))
    expect office.texts(css(".people small")).sorted() == [
      "ann@example.com · volunteer · 2 lists",
      "bo@example.com · volunteer · 3 lists",
      "leader@example.com · leader · 0 lists",
    ]

    for id in anns + bos {
      for tab in [office, home] { tab.visit("/outings/{id}") }
      sender = if anns.has(id) { "ann" } else { "bo" }
      expect office.is_visible("Monday, February 1, 2027 · sent by ann ({sender}@example.com)")
      expect home.is_visible("Monday, February 1, 2027 · sent by ann")
      expect not home.received_text().contains("@example.com")
      expect ann.send(Server.people.sender_email(id)) fails e and e.kind is :forbidden
    }
  })
}

fn SpoiledPark.counts(self) -> Counts { @ann.send(Server.progress.report(@pond)).progress.counts }

const clear_bo = "Delete their lists: bo@example.com"

test "a leader disables an account and then deletes its lists, and the merges stay" with test_tabs {
  play(() => {
    park = spoiled_park()
    SpoiledPark { leader, ann, pond, .. } = park
    (tab, clearing) =
      (leader.open_tab("/people"), Server.outings.delete_all_by(id_of(leader, "bo"), 3))
    expect not tab.is_visible("Delete their lists")
    expect leader.send(clearing) fails e and e.message.starts_with("That account isn't disabled")

    tab.click("Disable bo@example.com")
    expect ann.send(clearing) fails e and e.kind is :forbidden
    for button in [clear_bo, "Cancel"] { tab.click(button) }
    expect park.counts() == Counts { outings: 5, found: 5, once: 4, twice: 0 }

    tab.click(clear_bo)
    expect tab.is_visible("Delete 3 lists from bo@example.com?")
    tab.click("Delete 3 lists")
    expect tab.is_visible("bo@example.com · volunteer · 0 lists")
      and not tab.is_visible("Delete their lists")
    tab.click("Park")
    expect park.counts().outings == 2 and tab.texts(css(".habitat dd")) == ["3", "2", "1", "0.3"]

    finds = ann.send(Server.logbook.report(send_list(ann, pond, "Trash"))).finds
    expect finds.map(find => find.species.name) == ["Coot"]
  })
}

test "a yes is refused if another list has arrived since the question" with test_tabs {
  play(() => {
    park = spoiled_park()
    ((deputy, _), bo_id) = (invited("deputy", :leader), id_of(park.leader, "bo"))
    deputy.send(Server.people.set_disabled(bo_id, true))
    tab = park.leader.open_tab("/people")
    tab.click(clear_bo)

    pause = each(0s, 15s)  // With a pause, the page hears of each change.
    deputy.send(Server.people.set_disabled(bo_id, false))
    _ = send_list(signed_in("bo"), park.pond, "Dross")
    wait(pause)
    deputy.send(Server.people.set_disabled(bo_id, true))
    wait(pause)

    tab.click("Delete 3 lists")
    expect tab.has_text(css("body"), "That account now has 4 lists, so none were deleted.")
    expect tab.is_visible("bo@example.com · volunteer · 4 lists") and park.counts().outings == 6
  })
}

test "an account's lists all go or all stay, even if the server crashes or its disk fails" {
  set_time_limit(2m)
  play(() => {
    park = spoiled_park()
    bo_id = id_of(park.leader, "bo")
    park.leader.send(Server.people.set_disabled(bo_id, true))
    reply = simulate(() => park.leader.post_call(Server.outings.delete_all_by(bo_id, 3)))
    left = park.ann.send(Server.logbook.entries()).map(entry => entry.party).sorted()
    expect left == park.anns or (left == park.anns + park.bos and reply.end != :status(200))
  })
}

test "two leaders clear an account as it's enabled, and at most one succeeds" {
  play(() => {
    park = spoiled_park()
    ((deputy, _), bo_id) = (invited("deputy", :leader), id_of(park.leader, "bo"))
    deputy.send(Server.people.set_disabled(bo_id, true))
    statuses = simulate(only: [], () => tasks.map_index(3, i => match i {
      0 => park.leader.post_call(Server.outings.delete_all_by(bo_id, 3)).status()
      1 => deputy.post_call(Server.outings.delete_all_by(bo_id, 3)).status()
      else => deputy.post_call(Server.people.set_disabled(bo_id, false)).status()
    }))

    expect match park.counts().outings {
      2 => statuses == [200, 400, 200] or statuses == [400, 200, 200]
      else => statuses == [400, 400, 200] and park.counts().outings == 5
    }
  })
}
