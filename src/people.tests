import test_tabs { open_tab }
import server/scenarios { TestClient, anonymous, checkpoint, kill, start }
import ./account { mailed_code, signed_in }
import ./main { play }
import ./people
import ./reset
import ./roles { Role }

// Returns someone whom the leader has invited, and their account's id.
pub fn invited(name: Str, role: Role = :volunteer) -> (TestClient, Text) {
  leader = signed_in("leader")
  accept(invitation_code(leader, name, role))
  (signed_in(name), id_of(leader, name))
}

pub fn invitation_code(leader: TestClient, name: Str, role: Role = :volunteer) -> Text {
  since = checkpoint()
  leader.send(Server.people.invite(name, "{name}@example.com", role))
  mailed_code(name, since)
}

fn accept(code: Str) {
  anonymous().send(Server.reset.set_password(code, "a-password"))
}

pub fn id_of(leader: TestClient, name: Str) -> Text {
  everyone = leader.send(Server.people.list())
  copy (everyone.first_where(it => it.email == "{name}@example.com") else panic("not listed")).id
}

test "a leader invites someone as a leader, demotes them, and disables them"
    with scenarios, test_tabs {
  play(() => {
    (office, since) = (signed_in("leader").open_tab("/account"), checkpoint())
    office.click("Account menu")
    office.click("People")
    office.type("Their name", "ann")
    office.type("Their email", "ann@example.com")
    office.type("Their role", "leader")
    office.click("Invite")
    anonymous().send(Server.reset.set_password(mailed_code("ann", since), "a-password"))

    ann = signed_in("ann")
    expect ann.send(Server.people.list()).size == 2
    office.click("Make ann@example.com volunteer")
    expect ann.send(Server.people.list()) fails e and e.kind is :forbidden
    office.click("Disable ann@example.com")
    expect ann.send(Server.people.list()) fails e and e.kind is :signed_out
  })
}

test "a volunteer can't invite anyone, or make themselves a leader" with scenarios {
  play(() => {
    ((ann, ann_id), (_, bo_id)) = (invited("ann"), invited("bo"))
    inviting = Server.people.invite("cy", "cy@example.com", :leader)
    expect ann.send(inviting) fails e and e.kind is :forbidden
    expect ann.send(Server.people.set_role(ann_id, :leader)) fails e and e.kind is :forbidden
    expect ann.send(Server.people.set_disabled(bo_id, true)) fails e and e.kind is :forbidden
  })
}

test "a leader can disable another, even the first, but not themselves" with scenarios {
  play(() => {
    ((ann, ann_id), first) = (invited("ann", :leader), signed_in("leader"))
    ann.send(Server.people.set_disabled(id_of(ann, "leader"), true))
    expect first.send(Server.people.list()) fails e and e.kind is :signed_out
    expect ann.send(Server.people.set_disabled(ann_id, true)) fails e and e.kind is :forbidden
  })
}

fn leaders(viewer: TestClient) -> List<Text> {
  everyone = viewer.send(Server.people.list())
  everyone.filter(it => it.role == :leader).map(it => it.name).sorted()
}

test "a removed leader's open invitations end, and no others do" with scenarios {
  play(() => {
    (leader, (rex, rex_id)) = (signed_in("leader"), invited("rex", :leader))
    sams = invitation_code(rex, "sam", :leader)
    accept(invitation_code(rex, "tia", :leader))
    umas = invitation_code(leader, "uma", :leader)
    if each(false, true) {
      kill()
      start([])
    }

    (removal, comeback) = each(
      (Server.people.set_role(rex_id, :volunteer), Server.people.set_role(rex_id, :leader)),
      (Server.people.set_disabled(rex_id, true), Server.people.set_disabled(rex_id, false)),
    )
    for change in [removal, comeback] {
      leader.send(change)
      expect accept(sams) fails e and e.code == "bad-link"
    }

    expect leaders(signed_in("tia")) == ["Survey leader", "rex", "tia", "uma"]
    accept(umas)
    accept(invitation_code(leader, "sam", :leader))
    expect leaders(signed_in("sam")) == ["Survey leader", "rex", "sam", "tia", "uma"]
  })
}
