// The calls that scenes make to the server. Those for accounts are in account.tests and
// people.tests, and parks.tests has parks to start from.
import calls { Edit, Seen }
import csv
import time
import server/scenarios { TestClient }
import ../share/groups { Group }
import ../share/wording
import ./account { UserName }
import ./catalog { Alias }
import ./habitats
import ./logbook
import ./outings { Details, Line, Written }
import ./rows { FieldNotes, Spelling }
import ./sharing { Choice, Roster, Submission }
import ./tidying { Label }

// Returns the new habitat's id.
pub fn add_habitat(leader: TestClient, name: Str) -> Text {
  leader.send(Server.habitats.add(habitats.Details { name }))
}

pub fn rename_person(member: TestClient, name: UserName) {
  _ = member.send(Server.account.rename(Edit.of(member.send(Server.account.my_name()), name)))
}

// ## Sending a list

pub const may_1 = "2026-05-01"
pub const may_2 = "2026-05-02"

pub fn date(text: Str) -> time.Date { time.Date.parse(text) else panic("that isn't a date") }

// `names` has commas between them. A scene starts on 2027-03-01.
pub fn list_of(habitat_id: Str, names: Str, day: Str = "2027-02-01") -> Details {
  Details { habitat_id, day: date(day), names: names.split(',').list().map(it => Text(it.trim())) }
}

pub fn submission(list: Details, choice: Choice) -> Submission {
  Details { habitat_id, day, names, notes } = list
  Submission { habitat_id, day, names, notes, choice }
}

// Returns the new list's id.
pub fn send_list(
  sender: TestClient,
  habitat_id: Str,
  names: Str,
  day: Str = "2027-02-01",
  notes: FieldNotes = "",
) -> Text {
  sender.send(Server.outings.send(Details { ..list_of(habitat_id, names, day), notes }))
}

// Unlike `send_list`, this can send a name that has a comma.
pub fn send_names(sender: TestClient, habitat_id: Str, names: [Text]) -> Text {
  sender.send(Server.outings.send(Details { ..list_of(habitat_id, ""), names: names.list() }))
}

// Adds a list for May 1 to the outing that has `other`, and returns its id.
pub fn join(
  sender: TestClient,
  habitat_id: Str,
  names: Str,
  other: Str,
  notes: FieldNotes = "",
) -> Text {
  list = Details { ..list_of(habitat_id, names, may_1), notes }
  sender.send(Server.sharing.send(submission(list, :alongside([Text(other)])))).id
}

// ## Reading a list back

// The list as its correction's form begins, once it has been saved.
pub fn as_saved(list: Details) -> Written {
  Details { habitat_id, day, names, notes } = list
  keys = names.map(name => wording.key_of(name)).sorted()
  Written { habitat_id, day, names: keys.map(key => Line.kept(key)), notes }
}

pub fn saved_list(viewer: TestClient, id: Str) -> Details {
  Written { habitat_id, day, names, notes } = viewer.send(Server.outings.details(id))
  keys = names.map(line => if line is :kept(key) { key } else { panic("that name isn't saved") })
  Details { habitat_id, day, names: viewer.send(Server.catalog.spellings(keys)).values(), notes }
}

pub fn species_on(viewer: TestClient, id: Str) -> List<Text> {
  viewer.send(Server.logbook.report(id)).finds.map(find => find.species.name)
}

// The outing that this list is in now.
pub fn roster(viewer: TestClient, id: Str) -> Seen<Roster> {
  Seen.of(viewer.send(Server.sharing.placement(id)).own)
}

// ## Changing a list

// A correction that enters each of its names afresh.
pub fn retyped(was: Details, now: Details) -> Edit<Written> {
  Edit.of(as_saved(was), Written {
    ..as_saved(now),
    names: now.names.map(name => Line.added(name)),
  })
}

pub fn correct_names(client: TestClient, id: Str, names: Str) {
  was = saved_list(client, id)
  _ = client.send(Server.outings.correct(id, retyped(was, list_of(was.habitat_id, names))))
}

pub fn redate(sender: TestClient, id: Str, day: Str) {
  was = sender.send(Server.outings.details(id))
  now = Written { ..was, day: date(day) }
  _ = sender.send(Server.outings.correct(id, Edit.of(was, now)))
}

pub fn reword(corrector: TestClient, id: Str, notes: FieldNotes) {
  was = corrector.send(Server.outings.details(id))
  _ = corrector.send(Server.outings.correct(id, Edit.of(was, Written { ..was, notes })))
}

pub fn delete_list(sender: TestClient, id: Str) {
  sender.send(Server.outings.delete(id, Seen.of(sender.send(Server.outings.details(id)))))
}

// ## Species

pub fn groups_of_species(viewer: TestClient) -> List<(Text, Group?)> {
  viewer.send(Server.catalog.list()).map(it => (it.species.name, it.species.group))
}

pub fn rename_species(leader: TestClient, was: Spelling, name: Spelling) {
  change = Edit.of(Label { name: was, group: none }, Label { name, group: none })
  _ = leader.send(Server.tidying.relabel(wording.key_of(was), change))
}

pub fn first_alias(viewer: TestClient, key: Str) -> Seen<Alias> {
  Seen.of(viewer.send(Server.catalog.profile(key)).listed.aliases[0])
}

// ## The spreadsheet

// The rows below the heading, as a spreadsheet reads them.
pub fn downloaded(viewer: TestClient) -> List<List<Text>> {
  reply = viewer.get("/records.csv")
  expect reply.status() == 200
  all = csv.rows(reply.body, ',')
  expect all[0] == ["Outing", "Day", "Habitat", "Sent by", "Species", "Group", "Field notes"]
  expect all.all(row => row.size == 7)
  all[1..]
}
