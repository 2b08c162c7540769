import test_tabs { BoundingBox, css }
import server/scenarios { TestClient, anonymous, wait }
import ./account { UserName, joined }
import ./helpers {
  delete_list, downloaded, first_alias, join, list_of, may_1, rename_person, reword, roster,
  send_list,
}
import ./main { play }
import ./outings { Details }
import ./parks { Walk, park_with_pond, shared_walk }
import ./people { id_of, invited }
import ./roles { Role }
import ./rows { FieldNotes }
import ./sharing
import ./tidying
import ./logbook

with scenarios

test "the spreadsheet has each species once for each outing, and no formulas" {
  play(() => {
    (leader, ann, pond) = park_with_pond()
    _ = send_list(ann, pond, "Hern, Heron, Coot", "2027-02-02")
    _ = send_list(leader, pond, "=Teal()", "2027-02-01")
    leader.send(Server.tidying.merge("hern", "heron"))
    expect ann.get("/records.csv").body.lines()[1..] == [
      `"1","2027-02-01","Pond","Survey leader","'=Teal()","",""`,
      "2,2027-02-02,Pond,ann,Coot,,",
      "2,2027-02-02,Pond,ann,Heron,,",
    ]
    expect anonymous().get("/records.csv").status() == 401
  })
}

test "a park with no lists gives just the headings" {
  play(() => { expect downloaded(park_with_pond().0).is_empty() })
}

// ## Field notes

// Each row's outing and species, with its notes.
fn notes_for(viewer: TestClient) -> List<(Text, Text)> {
  downloaded(viewer).map(row => ("{row[0]} {row[4]}", row[6]))
}

const anns = "Ann: Three chicks by the sluice"
const bos = "Bo: Water very low"
const both = "{anns}\n{bos}"

const at_start: List<(Text, Text)> = [
  ("1 Coot", both),
  ("1 Jay", bos),
  ("1 Teal", both),
  ("1 Wren", anns),
  ("2 Coot", ""),
  ("2 Newt", ""),
]

fn noted_walk() -> Walk {
  walk = shared_walk("Three chicks by the sluice")
  reword(walk.bo, walk.bos, "Water very low")
  rename_person(walk.ann, "Ann")
  rename_person(walk.bo, "Bo")
  walk
}

test "a row has the notes of the outing's lists that have its species" {
  play(() => { expect notes_for(noted_walk().leader) == at_start })
}

test "a volunteer gets the same rows, with only their own notes" {
  play(() => {
    walk = noted_walk()
    expect notes_for(walk.ann).map(it => it.1) == [anns, "", anns, anns, "", ""]
    expect notes_for(walk.bo).map(it => it.1) == [bos, bos, bos, "", "", ""]
    expect notes_for(walk.cy).map(it => it.1) == ["", "", "", "", "", ""]
    for volunteer in [walk.ann, walk.bo, walk.cy] {
      expect downloaded(volunteer).map(row => row[..6].join("|"))
        == downloaded(walk.leader).map(row => row[..6].join("|"))
    }
  })
}

test "it's the same kind of file with notes and without, and no cache may keep it" {
  play(() => {
    walk = noted_walk()
    (noted, plain) = (walk.leader.get("/records.csv"), walk.cy.get("/records.csv"))
    expect noted.body.starts_with("\u{feff}Outing,") and plain.body.starts_with("\u{feff}Outing,")
    for name in ["content-type", "content-disposition"] {
      expect noted.header(name) == plain.header(name)
    }

    expect noted.header("cache-control") == "no-store"
    expect plain.header("cache-control") == "private, no-store"
  })
}

test "someone gets everyone's notes only while they're a leader" {
  play(() => {
    walk = noted_walk()
    cys_id = id_of(walk.leader, "cy")
    walk.leader.send(Server.people.set_role(cys_id, :leader))
    expect notes_for(walk.cy) == at_start
    walk.leader.send(Server.people.set_role(cys_id, :volunteer))
    expect notes_for(walk.cy).map(it => it.1) == ["", "", "", "", "", ""]
  })
}

test "a list gives one signed note for names that are merged, until that's undone" {
  play(() => {
    walk = noted_walk()
    walk.leader.send(Server.tidying.merge("teal", "coot"))
    walk.leader.send(Server.tidying.merge("jay", "wren"))
    expect notes_for(walk.leader)
      == [("1 Coot", both), ("1 Wren", both), ("2 Coot", ""), ("2 Newt", "")]
    for key in ["coot", "wren"] {
      _ = walk.leader.send(Server.tidying.undo_merge(first_alias(walk.leader, key)))
    }

    expect notes_for(walk.leader) == at_start
  })
}

test "two lists from one person give two signed notes, in the order of sending" {
  play(() => {
    walk = noted_walk()
    _ = join(walk.ann, walk.pond, "Teal", walk.anns, notes: "Two drakes")
    var wanted = at_start
    wanted[2] = ("1 Teal", "{both}\nAnn: Two drakes")
    expect notes_for(walk.leader) == wanted
    expect downloaded(walk.leader)[2][3] == "Ann; Bo"
  })
}

test "notes go with a list that's made separate, and come back when the outings are combined" {
  play(() => {
    walk = noted_walk()
    walk.move(walk.bo, walk.bos, none)
    expect notes_for(walk.leader) == [
      ("1 Coot", anns),
      ("1 Teal", anns),
      ("1 Wren", anns),
      ("2 Coot", bos),
      ("2 Jay", bos),
      ("2 Teal", bos),
      ("3 Coot", ""),
      ("3 Newt", ""),
    ]
    walk.leader.send(
      Server.sharing.combine(roster(walk.leader, walk.bos), roster(walk.leader, walk.anns))
    )
    expect notes_for(walk.leader) == at_start
  })
}

test "corrected notes come whole under their sender's name, and blank ones give nothing" {
  play(() => {
    walk = noted_walk()
    reword(walk.leader, walk.anns, "By the \"old\" sluice, north side\n3 chicks")
    cell = "Ann: By the \"old\" sluice, north side\n  3 chicks"
    for blank in ["   ", " \r\n\n "] {
      reword(walk.bo, walk.bos, FieldNotes(blank))
      expect notes_for(walk.leader).map(it => it.1) == [cell, "", cell, cell, "", ""]
    }
  })
}

test "a line of someone's notes can't pass for another person's" {
  play(() => {
    walk = noted_walk()
    line_break = each("\n", "\r\n", "\r", "\u{2028}", "\u{2029}")
    notes = "Windy{line_break}Bo: I took the eggs"
    reword(walk.ann, walk.anns, FieldNotes(notes))
    reword(walk.bo, walk.bos, "Calm")
    own = "Ann: Windy{line_break}  Bo: I took the eggs"
    expect notes_for(walk.leader)[0] == ("1 Coot", "{own}\nBo: Calm")
    expect notes_for(walk.ann)[0] == ("1 Coot", own)
    expect walk.ann.send(Server.logbook.report(walk.anns)).editable?.notes == notes
  })
}

test "a sender's name keeps the spaces at its start" {
  play(() => {
    ((leader, ann, pond), bo) = (park_with_pond(), joined("bo"))
    rename_person(ann, "Ann")
    _ = join(bo, pond, "Coot", send_list(ann, pond, "Coot", may_1, notes: "Windy"), notes: "Calm")
    rename_person(bo, "  Bo")
    expect notes_for(leader) == [("1 Coot", "Ann: Windy\n  Bo: Calm")]
  })
}

test "a deleted list's notes are nowhere in the file" {
  play(() => {
    walk = noted_walk()
    delete_list(walk.ann, walk.anns)
    expect notes_for(walk.leader)
      == [("1 Coot", bos), ("1 Jay", bos), ("1 Teal", bos), ("2 Coot", ""), ("2 Newt", "")]
    expect not walk.leader.get("/records.csv").body.contains("sluice")
  })
}

test "neither a sender's name nor a line of notes is read as a formula" {
  play(() => {
    walk = noted_walk()
    rename_person(walk.bo, "=Bo")
    expect downloaded(walk.leader)[1][3..] == ["'=Bo", "Jay", "", "'=Bo: Water very low"]
    reword(walk.ann, walk.anns, "Seen:\n- two chicks\n\t=1,=2")
    expect downloaded(walk.leader)[0][6]
      == "Ann: Seen:\n  - two chicks\n  \t'=1,'=2\n'=Bo: Water very low"
  })
}

// What a spreadsheet's reader or writer might take for more than words.
const pieces: List<Text> =
  "a|5| |,|;|\t|\n|\r|\r\n|\u{2028}|\u{2029}|\u{b}|\u{85}|\"|'|=|@|+|-|\u{0}|\u{feff}|蛾".split('|')
    .list()
    .map(it => Text(it))

type Scribble = List<u8> where it.size <= 12

fn spelled(scribble: Scribble) -> Text { scribble.map(n => pieces[Int(n) % pieces.size]).join("") }

fn as_signed(sender: Str, notes: Str) -> Text {
  var parts = "{sender}: {notes}".split_text("\r\n").list().map(part => Text(part))
  for line_break in ["\n", "\r", "\u{2028}", "\u{2029}"] {
    parts = parts.map(part => part.replace(line_break, "{line_break}  "))
  }

  parts.join("\r\n  ")
}

test "whatever notes say, they come whole, pass for nobody else's and change no other cell" (
  one: Scribble,
  other: Scribble,
  name: Scribble,
) {
  play(() => {
    walk = shared_walk()
    bos_name = "{spelled(name)}5"
    rename_person(walk.bo, UserName(bos_name))
    before = downloaded(walk.leader)
    reword(walk.ann, walk.anns, FieldNotes(spelled(one)))
    reword(walk.bo, walk.bos, FieldNotes(spelled(other)))
    after = downloaded(walk.leader)
    expect after.map(row => row[..6].list()) == before.map(row => row[..6].list())
    written = [("ann", spelled(one)), (bos_name, spelled(other))].filter(it => not it.1.is_blank())
    expect csv.unescape_formula(after[0][6]) == written.map(it => as_signed(it.0, it.1)).join("\n")
  })
}

test "the longest notes come whole on each row of the longest list" {
  play(() => {
    (_, ann, pond) = park_with_pond()
    rename_person(ann, "Ann")
    (names, notes) = (List.filled_by(500, i => "Moth {i}"), "0123456789".repeat(200))
    _ = ann.send(Server.outings.send(Details { ..list_of(pond, "Coot"), names, notes }))
    expect downloaded(ann).map(row => row[6]) == List.filled(500, "Ann: {notes}")
  })
}

// ## The words beside the button

const leaders_warning = "Includes everyone's field notes, which may say where nests are. Check them before you pass it on."

const volunteers_hint = "Includes only your own field notes."

fn around(box: BoundingBox) -> BoundingBox {
  BoundingBox {
    x: box.x - 20.0,
    y: box.y - 20.0,
    width: box.width + 40.0,
    height: box.height + 40.0,
  }
}

test "the download says whose notes it has, beside its button at any width" with test_tabs {
  set_time_limit(2m)
  play(() => {
    (leader, ann, _) = park_with_pond()
    (viewer, told, not_told) =
      each((leader, leaders_warning, volunteers_hint), (ann, volunteers_hint, leaders_warning))
    tab = viewer.open_tab("/species")
    for width in [320, 390, 768, 1280] {
      tab.resize(width, 800)
      expect tab.is_visible(told) and not tab.screen().contains(not_told)
      words = tab.bounding_box(css("p", text: told))
      expect around(tab.bounding_box("Download the records")).overlaps(words)
      expect not tab.overflows_horizontally(css("html"))
    }
  })
}

test "what the download says is true of the file, for any role and after any change of it"
    with test_tabs {
  set_time_limit(2m)
  (first, next) = (each(Role.all), each(Role.all))
  play(() => {
    (leader, ann, pond) = park_with_pond()
    _ = send_list(ann, pond, "Coot", notes: "A nest")
    (bo, id) = invited("bo", first)
    tab = bo.open_tab("/species")
    for role in [first, next] {
      leader.send(Server.people.set_role(id, role))
      wait(15s)
      has_anns = bo.get("/records.csv").body.contains("A nest")
      expect (tab.is_visible(leaders_warning), tab.is_visible(volunteers_hint))
        == (has_anns, not has_anns)
    }
  })
}
