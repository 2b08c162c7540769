import tasks
import test_tabs
import server/scenarios { TestClient, anonymous, checkpoint, kill, start }
import ./account { mailed_code, signed_in }
import ./main { play }
import ./people
import ./reset
import ./roles { Role }

// Returns someone whom the leader has invited, and their account's id.
pub fn invited(name: Str, role: Role = :volunteer) -> (TestClient, Text) {
  leader = signed_in("leader")
  accept(invitation_code(leader, name, role))
  (signed_in(name), id_of(leader, name))
}

pub fn invitation_code(leader: TestClient, name: Str, role: Role = :volunteer) -> Text {
  since = checkpoint()
  leader.send(Server.people.invite(name, "{name}@example.com", role))
  mailed_code(name, since)
}

fn accept(code: Str) {
  anonymous().send(Server.reset.set_password(code, "a-password"))
}

pub fn id_of(leader: TestClient, name: Str) -> Text {
  everyone = leader.send(Server.people.list())
  copy (everyone.first_where(it => it.email == "{name}@example.com") else panic("not listed")).id
}

test "a leader invites someone as a leader, demotes them, and disables them"
    with scenarios, test_tabs {
  play(() => {
    (office, since) = (signed_in("leader").open_tab("/account"), checkpoint())
    office.click("Account menu")
    office.click("People")
    office.type("Their name", "ann")
    office.type("Their email", "ann@example.com")
    office.type("Their role", "leader")
    office.click("Invite")
    anonymous().send(Server.reset.set_password(mailed_code("ann", since), "a-password"))

    ann = signed_in("ann")
    expect ann.send(Server.people.list()).size == 2
    office.click("Make ann@example.com volunteer")
    expect ann.send(Server.people.list()) fails e and e.kind is :forbidden
    office.click("Disable ann@example.com")
    expect ann.send(Server.people.list()) fails e and e.kind is :signed_out
  })
}

test "a volunteer can't invite anyone, or make themselves a leader" with scenarios {
  play(() => {
    ((ann, ann_id), (_, bo_id)) = (invited("ann"), invited("bo"))
    inviting = Server.people.invite("cy", "cy@example.com", :leader)
    expect ann.send(inviting) fails e and e.kind is :forbidden
    expect ann.send(Server.people.set_role(ann_id, :leader)) fails e and e.kind is :forbidden
    expect ann.send(Server.people.set_disabled(bo_id, true)) fails e and e.kind is :forbidden
  })
}

test "a leader can disable another, even the first, but not themselves" with scenarios {
  play(() => {
    ((ann, ann_id), first) = (invited("ann", :leader), signed_in("leader"))
    ann.send(Server.people.set_disabled(id_of(ann, "leader"), true))
    expect first.send(Server.people.list()) fails e and e.kind is :signed_out
    expect ann.send(Server.people.set_disabled(ann_id, true)) fails e and e.kind is :forbidden
  })
}

fn leaders(viewer: TestClient) -> List<Text> {
  everyone = viewer.send(Server.people.list())
  everyone.filter(it => it.role == :leader).map(it => it.name).sorted()
}

test "a removed leader's open invitations end, and no others do" with scenarios {
  play(() => {
    (leader, (rex, rex_id)) = (signed_in("leader"), invited("rex", :leader))
    sams = invitation_code(rex, "sam", :leader)
    accept(invitation_code(rex, "tia", :leader))
    umas = invitation_code(leader, "uma", :leader)
    if each(false, true) {
      kill()
      start([])
    }

    (removal, comeback) = each(
      (Server.people.set_role(rex_id, :volunteer), Server.people.set_role(rex_id, :leader)),
      (Server.people.set_disabled(rex_id, true), Server.people.set_disabled(rex_id, false)),
    )
    for change in [removal, comeback] {
      leader.send(change)
      expect accept(sams) fails e and e.code == "bad-link"
    }

    expect leaders(signed_in("tia")) == ["Survey leader", "rex", "tia", "uma"]
    accept(umas)
    accept(invitation_code(leader, "sam", :leader))
    expect leaders(signed_in("sam")) == ["Survey leader", "rex", "sam", "tia", "uma"]
  })
}

test "a leader who is removed while inviting someone leaves no invitation" with scenarios {
  play(() => {
    (leader, (rex, rex_id)) = (signed_in("leader"), invited("rex", :leader))
    removal =
      each(Server.people.set_role(rex_id, :volunteer), Server.people.set_disabled(rex_id, true))
    statuses = simulate(only: [], () => tasks.map_index(2, i => match i {
      0 => rex.post_call(Server.people.invite("sam", "sam@example.com", :leader)).status()
      else => leader.post_call(removal).status()
    }))

    expect statuses[0] is 200 | 401 | 403 and statuses[1] == 200
    expect leader.send(Server.people.list()).map(it => it.name).sorted() == ["Survey leader", "rex"]
  })
}

test "an invitation that's accepted as its sender is removed goes wholly or stays" with scenarios {
  play(() => {
    (leader, (rex, rex_id)) = (signed_in("leader"), invited("rex", :leader))
    accepting = Server.reset.set_password(invitation_code(rex, "sam", :leader), "a-password")
    statuses = simulate(only: [], () => tasks.map_index(2, i => match i {
      0 => anonymous().post_call(accepting).status()
      else => leader.post_call(Server.people.set_role(rex_id, :volunteer)).status()
    }))

    expect statuses == if leaders(leader).has("sam") { [200, 200] } else { [400, 200] }
  })
}

// ## Against a plain model

// With so few people, the steps often meet. Rex and Tia start as leaders.
type Who = rex | tia | sam | uma
type Deed = invite(Role) | withdraw | set_role(Role) | set_disabled(Bool)
type Step = act(actor: Who, target: Who, deed: Deed) | accept(Who) | restart
type Steps = List<Step> where it.size <= 16

data Link { sender: Text, code: Text }

// `link` is none once they've accepted.
data Account { role: Role, link: Link? = none, is_disabled: Bool = false }

fn Account.is_in_office(self) -> Bool { @role == :leader and @link is none and not @is_disabled }

// `ended` has the codes that must never work again.
data Model { accounts: Map<Text, Account> = Map(), ended: List<Text> = [] }

fn Model.drop(edit self, name: Str) {
  if @accounts.swap_remove(name)?.link is some(link) { @ended.push(link.code) }
}

// Does it on the server too, unless it makes no sense for this target.
fn Model.act(edit self, actor: Str, target: Str, deed: Deed) {
  (client, was) = (signed_in(actor), copy @accounts.get(target))
  match deed {
    :invite(role) => if was is none
        or (was is some(it) and it.link is not none and not it.is_disabled) {
      @drop(target)
      link = Link { sender: actor, code: invitation_code(client, target, role) }
      @accounts[target] = Account { role, link }
    }
    :withdraw => if was?.link is not none {
      client.send(Server.people.withdraw(id_of(client, target)))
      @drop(target)
    }
    :set_role(role) => if edit @accounts.get(target) is some(account) {
      client.send(Server.people.set_role(id_of(client, target), role))
      account.role = role
    }
    :set_disabled(is_disabled) => if edit @accounts.get(target) is some(account) {
      client.send(Server.people.set_disabled(id_of(client, target), is_disabled))
      account.is_disabled = is_disabled
    }
  }
}

fn Model.is_in_office(self, name: Str) -> Bool {
  name == "leader" or @accounts.get(name)?.is_in_office() == true
}

fn Model.take_step(edit self, step: Step) {
  match step {
    :act(actor, target, deed) => {
      is_able = actor != target and @is_in_office(actor.name)
      @act(if is_able { actor.name } else { "leader" }, target.name, deed)
    }
    :accept(who) => if edit @accounts.get(who.name) is some(account) and not account.is_disabled {
      if account.link.take() is some(link) { accept(link.code) }
    }
    :restart => {
      kill()
      start([])
    }
  }

  for name, account in copy @accounts {
    if account.link is some(link) and not @is_in_office(link.sender) { @drop(name) }
  }
}

const opening: List<Step> = [
  :act(:tia, :rex, :invite(:leader)),
  :accept(:rex),
  :act(:rex, :tia, :invite(:leader)),
  :accept(:tia),
  :act(:rex, :sam, :invite(:leader)),
]

test "an invitation lasts just as long as its last sender stays in office" (steps: Steps)
    with scenarios {
  set_time_limit(5m)
  play(() => {
    var model = Model {}
    for step in opening + steps {
      model.take_step(step)
      listed = signed_in("leader").send(Server.people.list()).filter(it => it.may_change)
      expect listed.map(it => (it.name, it.is_invited)).sorted()
        == model.accounts.map((name, it) => (name, it.link is not none)).sorted()
    }

    for code in model.ended { expect accept(code) fails e and e.code == "bad-link" }
    for who in Who.all { model.take_step(:accept(who)) }
  })
}
