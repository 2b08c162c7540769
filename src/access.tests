import calls { Edit, Seen }
import server/access_test { Customer }
import server/request_search
import server/scenarios { TestClient, anonymous }
import server/two_worlds
import ./account { joined, signed_in }
import ./catalog
import ./habitats
import ./helpers {
  add_habitat, as_saved, delete_list, first_alias, list_of, rename_person, retyped, roster,
  send_list, submission,
}
import ./main { play }
import ./outings { Details, Line, Written }
import ./parks { park_with_pond }
import ./people { id_of, invitation_code, invited }
import ./sharing
import ./tidying { Label }
import ./reset
import ./logbook

// This fails if a volunteer can see or change what's another's, or use what's only for leaders. It
// finds each export by itself, so whatever is meant for everyone is listed here.
test "each route keeps users apart" with scenarios {
  set_time_limit(5m)
  access_test.run(play, set_up_users, [
    :shared("/_calls/account/join"),
    :shared("/_calls/reset/*"),
    :shared("/_calls/catalog/*"),
    :shared("/_calls/habitats/list"),
    :shared("/_calls/habitats/park_name"),
    :shared("/_calls/logbook/*"),
    :shared("/_calls/progress/*"),
    :shared("/_calls/sharing/on_day"),
    :shared("/_calls/sharing/placement"),
    :shared("/records.csv"),
    :shared_input("/_calls/outings/*", "habitat_id"),
    :shared_input("/_calls/sharing/*", "habitat_id"),
  ])
}

// The test above lets a `:shared` route send anything. This one plays a scene twice, changing only
// a secret, and fails if any route then sends an outsider something different.
test "only a leader can tell what a member's email address is" with scenarios {
  set_time_limit(5m)
  two_worlds.run(play, worlds => {
    (leader, (bo, _)) = (signed_in("leader"), invited("bo"))
    _ = worlds.secretly_either(
      owner: leader,
      outsiders: [bo, anonymous()],
      () => leader.post_call(Server.people.invite("Ann", "ann@example.com", :volunteer)),
      () => leader.post_call(Server.people.invite("Ann", "amy@example.com", :volunteer)),
    )

    // A right guess mustn't be answered differently from a wrong one.
    for outsider in [bo, anonymous()] {
      _ = outsider.post_call(Server.account.sign_in("ann@example.com", "a-password"))
      _ = outsider.post_call(Server.account.join("Ann", "ann@example.com", "a-password", none))
      _ = outsider.post_call(Server.reset.send_link("ann@example.com"))
    }

    try_other_writes([bo, anonymous()])
  })
}

// Joining and signing in are left to the test above, since here an outsider would be handed Ann's
// own code and password.
test "only a leader can tell which address a list came from" with scenarios {
  set_time_limit(5m)
  two_worlds.run(
    play,
    worlds => {
      (leader, (bo, _)) = (signed_in("leader"), invited("bo"))
      sending = Server.outings.send(list_of(add_habitat(leader, "Pond"), "Coot"))
      _ = worlds.secretly_either(
        owner: leader,
        outsiders: [bo, anonymous()],
        () => joined_as_ann("ann").post_call(sending),
        () => joined_as_ann("amy").post_call(sending),
      )
      try_other_writes([bo, anonymous()])
    },
    except: ["POST /_calls/account/join", "POST /_calls/account/sign_in"],
  )
}

fn joined_as_ann(address: Str) -> TestClient {
  member = joined(address)
  rename_person(member, "Ann")
  member
}

test "another volunteer can't tell what someone's field notes say" with scenarios {
  set_time_limit(5m)
  two_worlds.run(play, worlds => {
    (_, ann, pond) = park_with_pond()
    (bo, sent) = (joined("bo"), list_of(pond, "Bittern"))
    noted = Details { ..sent, notes: "Nest by the sluice" }
    _ = worlds.secretly_either(
      owner: ann,
      outsiders: [bo, anonymous()],
      () => ann.post_call(Server.outings.send(noted)),
      () => ann.post_call(Server.outings.send(sent)),
    )

    // Nor can they test a guess, by joining the outing and passing it off as what their screen
    // showed.
    id = bo.send(Server.logbook.entries())[0].party
    _ = bo.send(Server.sharing.send(submission(sent, :alongside([id]))))
    _ = bo.post_call(Server.sharing.separate(id, roster(bo, id)))
    _ = bo.post_call(Server.outings.correct(id, retyped(noted, noted)))
    _ = bo.post_call(Server.outings.delete(id, Seen.of(as_saved(noted))))
    try_other_writes([bo, anonymous()])
  })
}

// The tests above can't make up these requests by themselves.
fn try_other_writes(outsiders: [TestClient]) {
  leader = signed_in("leader")
  marsh = add_habitat(leader, "Marsh")
  rosters = List.filled_by(2, _ => roster(leader, send_list(leader, marsh, "Hern, Heron")))
  leader.send(Server.tidying.merge("hern", "heron"))
  alias = first_alias(leader, "heron")
  for i, outsider in outsiders {
    _ = outsider.post_call(Server.habitats.name_park(Edit.of("Our park", "Mine")))
    expect outsider.send(Server.outings.delete_all_by(id_of(leader, "bo"), 0)) fails e
      and e.kind is :forbidden | :signed_out
    expect outsider.send(Server.tidying.undo_merge(alias)) fails e
      and e.kind is :forbidden | :signed_out
    expect outsider.send(Server.sharing.combine(rosters[0], rosters[1])) fails e
      and e.kind is :forbidden | :signed_out
    outsider.send(Server.reset.set_password(invitation_code(leader, "guest-{i}"), "a-password"))
  }
}

// The search can't follow the ids in a roster's list, so it never gets these three to save.
// routes.tests generates runs in which they do.
test "no request panics or breaks a rule" (seed: request_search.Seed) with scenarios {
  set_time_limit(10m)
  request_search.run(play, seed, set_up_users, except: [
    "POST /_calls/sharing/move",
    "POST /_calls/sharing/separate",
    "POST /_calls/sharing/combine",
  ])
}

const members_only = """
  /records.csv /_calls/*
  except /_calls/account/join /_calls/account/sign_in /_calls/reset/* /_calls/session
  /_calls/sign_out
  """

// This is called for each of two users, on one server. If the test can't make an export work, it
// prints a line to add here, and a release waits for that.
fn set_up_users(name: Str) -> Customer {
  (user, signed_out, leader) = (joined(name), joined("old-{name}"), signed_in("leader"))
  expect signed_out.post("/_calls/sign_out", "").status() == 204
  (leaver, leaver_id) = invited("left-{name}", :leader)
  leader.send(Server.people.set_disabled(leaver_id, true))
  sent = list_of(add_habitat(leader, "Pond {name.size}"), "Coot, Heron, Hern {name.size}")
  junk_ids = disabled_senders(leader, sent, name)
  id = user.send(Server.outings.send(sent))
  was = user.send(Server.outings.details(id))
  lines: List<Line> = [
    :kept("coot"),
    :taken_off("heron"),
    :added("Heron"),
    :added("Hern {name.size}"),
  ]
  noted = Written { ..was, names: lines, notes: "Only {name} knows of the nest." }
  _ = user.send(Server.outings.correct(id, Edit.of(was, noted)))
  _ = leader.send(Server.people.sender_email(id))
  invite_guests(leader, user, name)
  tidy_up(leader, "hern {name.size}")
  share_outings(leader, user, sent)
  leader.send(Server.outings.delete_all_by(junk_ids[0], 1))
  Customer {
    people: [user],
    staff: [leader],  // They may see every user's data.
    staff_only: [
      "/_calls/people/*", "/_calls/habitats/add", "/_calls/habitats/update",
      "/_calls/habitats/remove", "/_calls/habitats/name_park", "/_calls/review/*",
      "/_calls/tidying/*", "/_calls/outings/delete_all_by", "/_calls/sharing/combine",
    ],
    refused: [(signed_out, members_only), (leaver, members_only)],
  }
}

// The tests above can't make up these requests, so this gives them one of each to copy.
fn tidy_up(leader: TestClient, key: Str) {
  // These are put back, so that a copy of each still works.
  _ = leader.send(Server.habitats.name_park(Edit.of("Our park", "Mill Common")))
  _ = leader.send(Server.habitats.name_park(Edit.of("Mill Common", "Our park")))
  (plain, grouped) = (Label { name: "Coot", group: none }, Label { name: "Coot", group: :bird })
  _ = leader.send(Server.tidying.relabel("coot", Edit.of(plain, grouped)))
  _ = leader.send(Server.tidying.relabel("coot", Edit.of(grouped, plain)))

  name = leader.send(Server.catalog.profile(key)).listed.species.name
  change = Edit.of(Label { name, group: none }, Label { name, group: :bird })
  _ = leader.send(Server.tidying.relabel(key, change))
  leader.send(Server.tidying.merge(key, "heron"))
  _ = leader.send(Server.tidying.undo_merge(Seen.of(catalog.Alias {
    key,
    name,
    merged_into: "Heron",
  })))

  leader.send(Server.tidying.merge(key, "heron"))
}

// Each of these only works once, so the tests above can't find one by themselves.
fn share_outings(leader: TestClient, user: TestClient, sent: Details) {
  first = user.send(Server.sharing.send(submission(sent, :undecided))).id
  second = user.send(Server.sharing.send(submission(sent, :alongside([first])))).id
  third = user.send(Server.sharing.send(submission(sent, :separate))).id
  leader.send(Server.sharing.combine(roster(user, first), roster(user, third)))
  user.send(Server.sharing.separate(third, roster(user, third)))
  for other in [third, first] {
    user.send(Server.sharing.move(second, roster(user, second), roster(user, other)))
  }

  delete_list(user, third)
}

// Clearing an account only works once, so there's one to clear and another for the search.
fn disabled_senders(leader: TestClient, sent: Details, name: Str) -> List<Text> {
  List.filled_by(2, i => {
    (stranger, id) = invited("junk-{i}-{name}")
    _ = stranger.send(Server.outings.send(sent))
    leader.send(Server.people.set_disabled(id, true))
    id
  })
}

// Withdrawing or accepting an invitation only works once, so this leaves one open for the search.
// That can't read mail, and learns the open one's id and code from requests that are refused.
fn invite_guests(leader: TestClient, user: TestClient, name: Str) {
  user.send(Server.reset.set_password(invitation_code(leader, "guest-{name}"), "a-password"))
  code = invitation_code(leader, "slow-{name}")
  withdrawal = Server.people.withdraw(id_of(leader, "slow-{name}"))
  expect user.send(withdrawal) fails e and e.kind is :forbidden
  expect user.send(Server.reset.set_password(code, "short")) fails e and e.kind is :invalid
}
