import test_tabs { BrowserTab, css }
import server/scenarios { TestClient, anonymous, kill, start, wait }
import ../share/chao2 { Counts }
import ./account { joined, signed_in }
import ./helpers {
  add_habitat, as_saved, correct_names, list_of, rename_species, retyped, saved_list, send_list,
  send_names, species_on,
}
import ./main { play }
import ./logbook
import ./catalog
import ./parks { park_with_pond }
import ./tidying
import ./progress

with scenarios

test "a name that's written twice is saved once" {
  play(() => {
    (_, ann, pond) = park_with_pond()
    id = send_list(ann, pond, "Grey  heron, Coot, GREY HERON")
    expect saved_list(ann, id) == list_of(pond, "Coot, Grey heron")
  })
}

test "a name is one species, whichever apostrophe a keyboard or a paste gave it" {
  play(() => {
    (_, ann, pond) = park_with_pond()
    _ = send_list(ann, pond, "Rosa 'Peace', Cetti's warbler, Moorhen")
    id = send_list(ann, pond, "Rosa \u{2018}Peace\u{2019}, Cetti\u{b4}s warbler, Moor\u{2}hen")
    expect ann.send(Server.logbook.report(id)).finds.map(find => find.novelty)
      == [:known, :known, :known]
  })
}

test "a name is one species, whichever hyphen it has" {
  play(() => {
    ((_, ann, pond), bo) = (park_with_pond(), joined("bo"))
    _ = send_list(ann, pond, "Six-spot burnet")
    _ = send_list(bo, pond, "Six\u{2011}spot burnet")
    _ = send_list(bo, pond, "Six\u{2013}spot burnet", "2027-02-02")
    expect ann.send(Server.progress.report(pond)).progress.counts
      == Counts { outings: 3, found: 1, once: 0, twice: 0 }
  })
}

test "a list with a mistake is refused, whether it's sent or corrected" {
  play(() => {
    (_, ann, pond) = park_with_pond()
    (good, id) = (list_of(pond, "Coot"), send_list(ann, pond, "Coot"))
    mistakes: List<(Details, Text)> = [
      (Details { ..good, names: [] }, "Add at least one species."),
      (Details { ..good, names: List.filled_by(501, i => "Moth {i}") }, "up to 500 species"),
      (list_of(pond, "Coot, 12"), "“12” isn't a name"),
      (list_of(pond, "Coot, \u{3164}"), "isn't a name"),
      (list_of(pond, "a".repeat(81)), "is too long"),
      (list_of("moon", "Coot"), "That habitat is no longer listed."),
      (list_of(pond, "Coot", "2027-03-02"), "That day hasn't come yet."),
      (list_of(pond, "Coot", "0027-02-01"), "Check the year."),
    ]
    for (bad, reason) in mistakes {
      expect ann.send(Server.outings.send(bad)) fails e and e.message.contains(reason)
      expect ann.send(Server.outings.correct(id, retyped(good, bad))) fails e
        and e.message.contains(reason)
    }

    _ = ann.send(Server.outings.send(Details {
      ..good,
      names: List.filled_by(500, i => "Moth {i}"),
    }))
  })
}

test "a correction can't keep a name that nobody has used, or keep too many" {
  play(() => {
    (_, ann, pond) = park_with_pond()
    moths = Details { ..list_of(pond, ""), names: List.filled_by(500, i => "Moth {i}") }
    (id, was) = (ann.send(Server.outings.send(moths)), as_saved(moths))
    _ = send_list(ann, pond, "Coot")
    (line, reason) = each(
      (Line.kept("dodo"), "Nobody has used that name."),
      (Line.kept("coot"), "A list can have up to 500 species."),
      (Line.added("Coot"), "A list can have up to 500 species."),
    )
    change = Edit.of(was, Written { ..was, names: was.names + [line] })
    expect ann.send(Server.outings.correct(id, change)) fails e and e.message == reason
  })
}

test "the longest name is accepted in any script" {
  play(() => {
    (_, ann, pond) = park_with_pond()
    for letter in ["a", "𠮷", "닭", "ΐ"] {
      name = letter.repeat(80)
      expect saved_list(ann, send_list(ann, pond, name)).names == [name]
    }
  })
}

test "a day is accepted once it has begun somewhere" {
  play(() => {
    (_, ann, pond) = park_with_pond()
    wait(1h)
    _ = send_list(ann, pond, "Coot", "2027-03-02")
    expect send_list(ann, pond, "Coot", "2027-03-03") fails e and e.field == "day"
  })
}

test "another volunteer can't open, correct or delete a list, and a leader can" {
  play(() => {
    (leader, ann, pond) = park_with_pond()
    (sent, id) = (list_of(pond, "Coot"), send_list(ann, pond, "Coot"))
    corrected = list_of(pond, "Moorhen")
    (bo, correction) = (joined("bo"), Server.outings.correct(id, retyped(sent, corrected)))
    expect bo.send(Server.outings.details(id)) fails e and e.kind is :forbidden
    expect bo.send(correction) fails e and e.kind is :forbidden
    expect bo.send(Server.outings.delete(id, Seen.of(as_saved(sent)))) fails e
      and e.kind is :forbidden
    expect anonymous().send(correction) fails e and e.kind is :signed_out

    expect leader.send(correction) == as_saved(corrected)
    expect saved_list(ann, id) == corrected
    leader.send(Server.outings.delete(id, Seen.of(as_saved(corrected))))
    expect ann.send(correction) fails e and e.message == "That list has been deleted."
  })
}

test "a screen that's behind can't overwrite or delete someone's correction" {
  play(() => {
    (leader, ann, pond) = park_with_pond()
    (sent, id) = (list_of(pond, "Coot"), send_list(ann, pond, "Coot"))
    _ = ann.send(Server.outings.correct(id, retyped(sent, list_of(pond, "Coot, Teal"))))
    expect leader.send(Server.outings.correct(id, retyped(sent, list_of(pond, "Moorhen")))) fails e
      and e.code == "changed_elsewhere"
    expect leader.send(Server.outings.delete(id, Seen.of(as_saved(sent)))) fails e
      and e.code == "changed_elsewhere"
  })
}

test "a list that's sent again after a restart is the same outing" {
  play(() => {
    (_, ann, pond) = park_with_pond()
    same_call = ann.with_header("idempotency-key", "first-list")
    id = send_list(same_call, pond, "Coot")
    kill()
    start([])
    expect send_list(same_call, pond, "Coot") == id
    expect saved_list(ann, id).names == ["Coot"]
  })
}

test "a list is saved whole and once, even if the server crashes or its disk fails" {
  set_time_limit(2m)
  play(() => {
    (_, ann, pond) = park_with_pond()
    same_call = ann.with_header("idempotency-key", "first-list")
    sending = Server.outings.send(list_of(pond, "Coot, Teal"))
    _ = simulate(() => same_call.post_call(sending))
    _ = same_call.send(sending)
    expect ann.send(Server.logbook.entries()).map(entry => entry.species) == [2]
  })
}

// ## Through the page
// The picker measures itself, so these run in Chromium and are given longer.

pub fn add_name(tab: BrowserTab, name: Str) {
  tab.type("Species found", name)
  tab.press("enter")
}

fn chips(tab: BrowserTab) -> List<Text> {
  tab.texts(css(".multi-select [role=button]:not(.chip-remove)"))
}

test "a volunteer ticks, picks, types and pastes a list" with test_tabs {
  set_time_limit(2m)
  play(() => {
    (leader, ann, pond) = park_with_pond()
    _ = send_list(leader, pond, "Coot, Teal")
    _ = send_list(leader, add_habitat(leader, "Wood"), "Tawny owl")
    tab = ann.open_tab("/")
    tab.click("Send a list from here")
    expect tab.value("Day") == "2027-03-01"
    expect tab.texts(css(".regulars label")) == ["Coot", "Teal"]

    for name in ["Coot", "Teal", "Teal"] { tab.click(css(".regulars label", text: name)) }
    tab.type("Species found", "owl")
    tab.click(css("[role=option]", text: "Tawny owl"))
    add_name(tab, "Smooth newt")
    tab.paste("Species found", "Frog\nToad, COOT\n")
    expect tab.has_text(css(".multi-select"), "Smooth newt (new name)")
    tab.click("Send this list")

    expect tab.texts(css("h1")) == ["5 species in Pond"]
    expect tab.texts(css(".new_to_park li")) == ["Frog", "Smooth newt", "Toad"]
    expect tab.texts(css(".new_to_habitat li")) == ["Tawny owl"]
  })
}

test "a pasted list loses its bullets, numbers and counts, on either form" with test_tabs {
  set_time_limit(2m)
  play(() => {
    (_, ann, pond) = park_with_pond()
    _ = send_list(ann, pond, "Coot")
    is_new = each(true, false)
    id = send_list(ann, pond, "Dodo")
    tab = ann.open_tab(if is_new { "/send?habitat={pond}" } else { "/outings/{id}/correct" })
    if not is_new { tab.click(css(".regulars label", text: "Dodo")) }
    lines: List<Text> = [
      "1. Coot", "12) Teal", "- Wren", "• Mallard x3", "* Jay ×12", "7-spot ladybird",
      "Carex sp. 2", "Salix x rubens",
    ]
    tab.paste("Species found", lines.join("\n"))
    expect tab.count(css(".multi-select .unseen")) == 7
    tab.click(if is_new { "Send this list" } else { "Save" })
    expect tab.texts(css(".known li")) == ["Coot"]
    expect tab.texts(css(".new_to_park li"))
      == ["7-spot ladybird", "Carex sp. 2", "Jay", "Mallard", "Salix x rubens", "Teal", "Wren"]
  })
}

// What may come before a name or after it, and whether that's dropped.
const openings: List<(Text, Bool)> = [
  ("", true), ("- ", true), ("\u{2013} ", true), ("* ", true), ("•\u{a0} ", true), ("7. ", true),
  ("120) ", true), ("3] ", true), ("-", false), ("7.", false), ("7 ", false), (". ", false),
  ("a) ", false), ("(7) ", false), ("1.2. ", false), ("+ ", false), ("** ", false),
]

const closings: List<(Text, Bool)> = [
  ("", true), (" x3", true), ("  ×120", true), ("x3", false), (" x", false), (" x 3", false),
  (" X3", false), (" 3", false), (" 3x", false), (" x3a", false), (" (x3)", false),
]

test "a name loses just an opening marker and a closing count, in any pairing" with test_tabs {
  set_time_limit(2m)
  play(() => {
    (_, ann, pond) = park_with_pond()
    var lines = List<Text>(), meant = List<Text>()
    for (opening, is_marker) in openings {
      for (closing, is_count) in closings {
        name = "Moth x2 - no. {lines.size}b"
        lines.push(opening + name + closing)
        start = if is_marker { name } else { opening + name }
        meant.push(if is_count { start } else { start + closing })
      }
    }

    tab = ann.open_tab("/send?habitat={pond}")
    tab.paste("Species found", lines.join("\n"))
    tab.click("Send this list")
    expect tab.texts(css(".species-list li")).sorted() == meant.sorted()
  })
}

type WayIn = enter | comma | paste | clicked_option | left_in_field

test "a marker goes however a name is entered, and saved names stay as they are" with test_tabs {
  set_time_limit(5m)
  play(() => {
    (_, ann, pond) = park_with_pond()
    _ = send_list(ann, pond, "1. Coot, Carex x2, Jay x9")
    tab = ann.open_tab("/outings/{send_list(ann, pond, "2. Teal, Wren")}/correct")
    tab.click(css(".regulars label", text: "Jay x9"))
    tab.type("Species found", "care")
    tab.click(css("[role=option]", showing: "Carex x2"))
    for line in ["- Wren", "- x3"] { add_name(tab, line) }
    way = each(WayIn.enter, :comma, :paste, :clicked_option, :left_in_field)
    if way != :paste { tab.type("Species found", "1. Coot") }
    match way {
      :enter => tab.press("enter")
      :comma => tab.press(",")
      :paste => tab.paste("Species found", "1. Coot\nCoot x3\n- x3\n")
      :clicked_option => tab.click(css("[role=option]:first-child"))
      :left_in_field => tab.focus("Field notes")
    }

    expect tab.is_visible("5 names on your list")
    tab.click("Save")
    expect tab.texts(css(".species-list li")).sorted()
      == ["2. Teal", "Carex x2", "Coot", "Jay x9", "Wren"]
  })
}

test "a new name that's part of a known one is added as it was typed" with test_tabs {
  set_time_limit(2m)
  play(() => {
    (_, ann, pond) = park_with_pond()
    _ = send_list(ann, pond, "Yellow rattle")
    tab = ann.open_tab("/send?habitat={pond}")
    for _ in 0..2 { add_name(tab, "Rat") }
    tab.type("Species found", "Mole")  // This is still in the field when the list is sent.
    tab.click("Send this list")
    expect tab.texts(css(".species-list li")) == ["Mole", "Rat"]
  })
}

test "a known name with a phone's apostrophe is ticked, and isn't marked as new" with test_tabs {
  set_time_limit(2m)
  play(() => {
    (_, ann, pond) = park_with_pond()
    _ = send_list(ann, pond, "Cetti's warbler")
    tab = ann.open_tab("/send?habitat={pond}")
    add_name(tab, "Cetti\u{2019}s warbler")
    expect tab.count(css(".multi-select small")) == 0
    expect tab.is_checked(css(".regulars input"))
    tab.click(css(".regulars label"))
    expect tab.is_visible("0 names on your list")
  })
}

const fillings: List<Text> = [
  "", "'", "\u{2019}", "\u{2bb}", " ", "  ", "\u{a0}", "\u{ad}", "\u{200b}", "e", "E", "é",
  "e\u{301}", "ß", "SS", "-",
]

fn spelled_with(filling: Int) -> Text { "Cetti{fillings[filling]}s" }

test "the form takes a name for the species that the server will" with test_tabs {
  set_time_limit(5m)
  (known, is_merged) = (each(0..fillings.size), each(false, true))
  play(() => {
    (leader, ann, pond) = park_with_pond()
    _ = send_list(ann, pond, spelled_with(known))
    var species = copy ann.send(Server.catalog.list())[0].species.key
    if is_merged {
      _ = send_list(ann, pond, "Warbler")
      leader.send(Server.tidying.merge(species, "warbler"))
      species = "warbler"
    }

    tab = ann.open_tab("/send?habitat={pond}")
    var marks = List<(Bool, Bool)>()
    for filling in 0..fillings.size {
      add_name(tab, spelled_with(filling))
      marks.push(
        (tab.count(css(".multi-select .unseen")) == 0, tab.is_checked(css(".regulars input")))
      )
      tab.click(css(".multi-select [aria-label^=Remove]"))
    }

    tab.close()
    for filling, (is_shown_as_known, is_ticked) in marks {
      report = ann.send(Server.logbook.report(send_list(ann, pond, spelled_with(filling))))
      is_known = report.finds[0].species.key == species
      expect (filling, is_shown_as_known, is_ticked) == (filling, is_known, is_known)
    }
  })
}

test "a mistake is explained, and the list stays" with test_tabs {
  set_time_limit(2m)
  play(() => {
    (_, ann, pond) = park_with_pond()
    tab = ann.open_tab("/send?habitat={pond}")
    tab.click("Send this list")
    expect tab.is_visible("Add at least one species.")
    add_name(tab, "Coot")
    tab.type("Day", "2027-04-01")
    tab.click("Send this list")
    expect tab.is_visible("That day hasn't come yet.") and tab.is_visible("1 name on your list")
  })
}

test "a half-made list lasts through a reload" with test_tabs {
  set_time_limit(2m)
  play(() => {
    (_, ann, pond) = park_with_pond()
    tab = ann.open_tab("/send?habitat={pond}")
    for name in ["Coot", "Teal"] { add_name(tab, name) }
    wait(5s)
    tab.reload()
    tab.click("Send this list")
    expect tab.texts(css(".species-list li")) == ["Coot", "Teal"]
  })
}

test "a list that couldn't be sent from the field is still there to send later" with test_tabs {
  set_time_limit(2m)
  play(() => {
    (_, ann, pond) = park_with_pond()
    tab = ann.open_tab("/send?habitat={pond}")
    tab.set_network(:offline)
    add_name(tab, "Coot")
    tab.click("Send this list")
    wait(1m)
    expect tab.has_text(css("body"), "can't be reached")
    tab.set_network(:ok)
    tab.click("Send this list")
    expect tab.texts(css("h1")) == ["1 species in Pond"]
  })
}

test "a list counts once, whatever the network does" with test_tabs {
  set_time_limit(2m)
  play(() => {
    (_, ann, pond) = park_with_pond()
    tab = ann.open_tab("/send?habitat={pond}")
    add_name(tab, "Coot")
    tab.set_network(each(:lost_request(1), :lost_reply(1), :repeat(5s)))
    tab.click("Send this list")
    wait(45s)
    expect ann.send(Server.logbook.entries()).size == 1
    expect tab.texts(css("h1")) == ["1 species in Pond"]
  })
}

test "a leader corrects a volunteer's list, and it says so" with test_tabs {
  set_time_limit(2m)
  play(() => {
    (leader, ann, pond) = park_with_pond()
    _ = add_habitat(leader, "Wood")
    tab = leader.open_tab("/outings/{send_list(ann, pond, "Coot, Dodo")}")
    tab.click("Correct")
    tab.click(css(".regulars label", text: "Dodo"))
    add_name(tab, "Teal")
    tab.type("Habitat", "Wood")
    tab.type("Day", "2027-02-02")
    tab.type("Field notes", "That was a teal.")
    tab.click("Save")
    expect ann.open_tab(tab.address()).is_visible("That was a teal.")
    expect tab.texts(css("h1")) == ["2 species in Wood"]
    expect tab.texts(css(".species-list li")) == ["Coot", "Teal"]
    expect tab.is_visible(
      "Tuesday, February 2, 2027 · sent by ann (ann@example.com) · corrected by Survey leader"
    )
  })
}

test "names that were added to a correction last through a reload" with test_tabs {
  set_time_limit(2m)
  play(() => {
    (_, ann, pond) = park_with_pond()
    tab = ann.open_tab("/outings/{send_list(ann, pond, "Coot")}/correct")
    add_name(tab, "Teal")
    wait(5s)
    tab.reload()
    tab.click("Save")
    expect tab.texts(css(".species-list li")) == ["Coot", "Teal"]
  })
}

type Interruption = reload | other_screen | closed_tab

test "each kind of edit to a list lasts through an interruption, on either form" with test_tabs {
  set_time_limit(5m)
  play(() => {
    (_, ann, pond) = park_with_pond()
    wood = add_habitat(signed_in("leader"), "Wood")
    _ = send_list(ann, wood, "Wren")
    id = send_list(ann, pond, "Dodo")
    is_new = each(true, false)
    address: Text = if is_new { "/send?habitat={pond}" } else { "/outings/{id}/correct" }
    var tab = ann.open_tab(address)
    if is_new { add_name(tab, "Dodo") }
    tab.click(css(".multi-select [aria-label^=Remove]"))
    tab.type("Habitat", "Wood")
    tab.type("Day", "2027-02-02")
    tab.click(css(".regulars label", text: "Wren"))
    add_name(tab, "Teal")
    tab.type("Field notes", "A nest")
    wait(5s)

    match each(Interruption.reload, :other_screen, :closed_tab) {
      :reload => tab.reload()
      :other_screen => {
        tab.click("Species")
        tab.back()
      }
      :closed_tab => {
        tab.close()
        tab = ann.open_tab(address)
      }
    }

    tab.click(if is_new { "Send this list" } else { "Save" })
    saved = saved_list(ann, tab.address().replace("/outings/", ""))
    expect saved == Details { ..list_of(wood, "Teal, Wren", "2027-02-02"), notes: "A nest" }
  })
}

test "a kept correction goes at Cancel, and asks before it replaces a newer one" with test_tabs {
  set_time_limit(2m)
  play(() => {
    (leader, ann, pond) = park_with_pond()
    id = send_list(ann, pond, "Coot")
    tab = ann.open_tab("/outings/{id}/correct")
    add_name(tab, "Dodo")
    wait(5s)
    tab.click("Cancel")
    tab.click("Correct")
    expect tab.is_visible("1 name on your list")

    add_name(tab, "Teal")
    wait(5s)
    tab.click("Species")
    newer = list_of(pond, "Moorhen")
    _ = leader.send(Server.outings.correct(id, retyped(list_of(pond, "Coot"), newer)))
    tab.back()
    tab.click("Save")
    expect tab.is_visible("Keep mine") and saved_list(ann, id) == newer
  })
}

// ## Names in quotes

test "a known name that's pasted in quotes is that species" with test_tabs {
  set_time_limit(2m)
  play(() => {
    (_, ann, pond) = park_with_pond()
    _ = send_names(ann, pond, ["Gull, Herring"])
    tab = ann.open_tab("/send?habitat={pond}")
    tab.paste("Species found", each(`"Gull, Herring"`, `1. "Gull, Herring" x3`))
    if each(true, false) { tab.press("enter") } else { tab.focus("Field notes") }
    expect chips(tab) == ["Gull, Herring"]
    tab.click("Send this list")
    tab.click("Park")
    expect tab.texts(css(".habitat dd")) == ["1", "0", "1", "0.0"]
  })
}

test "a pasted name loses only the quotes around it, and a saved one keeps them" with test_tabs {
  set_time_limit(2m)
  play(() => {
    ((_, ann, pond), bo) = (park_with_pond(), joined("bo"))
    id = send_names(bo, pond, [`"Wren"`])
    tab = ann.open_tab("/send?habitat={pond}")
    tab.paste("Species found", [`"Coot", " Teal "`, `Rosa "Peace"`, `""`, `"2. Jay"`].join("\n"))
    tab.click("Send this list")
    expect tab.texts(css(".species-list li")).sorted() == ["2. Jay", "Coot", `Rosa "Peace"`, "Teal"]

    other = bo.open_tab("/outings/{id}/correct")
    add_name(other, "Robin")
    other.click("Save")
    expect saved_list(bo, id).names == [`"Wren"`, "Robin"]
  })
}

// What may be put around a name, which stands at the _, and what's left of that.
const quotings: List<(Text, Text)> = [
  (`"_"`, `_`), (`" _ "`, `_`), (`"_, a; b"`, `_, a; b`), (`"- _ x3"`, `- _ x3`),
  (`"“_”"`, `“_”`), (`""_""`, `""_""`), (`"_" "a"`, `"_" "a"`), (`"_ 5" a"`, `"_ 5" a"`),
  (`"_`, `"_`), (`_"`, `_"`), (`"_" a`, `"_" a`), (`“_”`, `“_”`), (`“_"`, `“_"`), (`'_'`, `'_'`),
]

test "quotes go just if they're around all that a marker and a count leave" with test_tabs {
  set_time_limit(5m)
  (quoted, unquoted) = each(quotings)
  play(() => {
    (_, ann, pond) = park_with_pond()
    var lines = List<Text>(), meant = List<Text>()
    for (opening, is_marker) in openings {
      for (closing, is_count) in closings {
        name = "Moth {lines.size}b"
        lines.push(opening + quoted.replace("_", name) + closing)
        middle = (if is_marker and is_count { unquoted } else { quoted }).replace("_", name)
        start = if is_marker { middle } else { opening + middle }
        meant.push(if is_count { start } else { start + closing })
      }
    }

    tab = ann.open_tab("/send?habitat={pond}")
    tab.paste("Species found", lines.join("\n"))
    tab.click("Send this list")
    expect tab.texts(css(".species-list li")).sorted() == meant.sorted()
  })
}

test "quotes go once however a name is entered, and known names keep theirs" with test_tabs {
  set_time_limit(5m)
  play(() => {
    (_, ann, pond) = park_with_pond()
    _ = send_list(ann, pond, `"Coot", "Jay", "Teal"`)
    id = send_list(ann, pond, `"Wren"`)
    is_new = each(true, false)
    tab = ann.open_tab(if is_new { "/send?habitat={pond}" } else { "/outings/{id}/correct" })
    tab.click(css(".regulars label", text: `"Coot"`))
    if is_new { tab.click(css(".regulars label", text: `"Wren"`)) }
    tab.type("Species found", "ja")
    tab.click(css("[role=option]", showing: `"Jay"`))
    way = each(WayIn.all)
    for line in [`"Teal"`, `- "2. Gull, Herring x3" x4`, `" "`, `1. ""`] { way.put(tab, line) }

    // Opening a chip doesn't count as typing its name.
    for name in [`"Wren"`, "2. Gull, Herring x3"] {
      tab.click(css(".multi-select [role=button]:not(.chip-remove)", showing: name))
      tab.press("enter")
    }

    tab.click(if is_new { "Send this list" } else { "Save" })
    expect tab.texts(css(".species-list li")).sorted()
      == [`"Coot"`, `"Jay"`, `"Wren"`, "2. Gull, Herring x3", "Teal"]
  })
}

fn WayIn.put(self, tab: BrowserTab, line: Str) {
  if self != :paste { tab.type("Species found", line) }
  match self {
    :enter => tab.press("enter")
    :comma => tab.press(",")
    :paste => tab.paste("Species found", "{line}\n")
    :clicked_option => if tab.count(css("[role=option]")) > 0 {
      tab.click(css("[role=option]:first-child"))
    }
    :left_in_field => tab.focus("Field notes")
  }
}

// ## Enter in the empty field

// Returns Ann, the pond's id and that of the heath's list.
fn pond_and_heath() -> (TestClient, Text, Text) {
  (leader, ann, pond) = park_with_pond()
  _ = send_list(ann, pond, "Coot, Teal, Wren")
  (ann, pond, send_list(ann, add_habitat(leader, "Heath"), "Adder"))
}

test "Enter after a comma adds nothing and sends nothing" with test_tabs {
  set_time_limit(2m)
  play(() => {
    (ann, pond, _) = pond_and_heath()
    tab = ann.open_tab("/send?habitat={pond}")
    tab.type("Species found", "Coot, Teal,")
    for _ in 0..3 { tab.press("enter") }
    expect tab.address() == "/send?habitat={pond}" and tab.is_visible("2 names on your list")
    tab.click("Send this list")
    tab.click("Park")
    expect tab.texts(css(".habitat:first-child dd")) == ["3", "1", "2", "0.0"]
  })
}

test "Enter after a paste does nothing, and in an erased chip takes that name off" with test_tabs {
  set_time_limit(2m)
  play(() => {
    (ann, pond, _) = pond_and_heath()
    tab = ann.open_tab("/send?habitat={pond}")
    tab.paste("Species found", "Coot\nTael")
    tab.press("enter")
    expect tab.address() == "/send?habitat={pond}" and tab.is_visible("2 names on your list")
    tab.click("Tael (new name)")
    tab.type("Species found", "")
    tab.press("enter")
    expect tab.is_visible("1 name on your list")
    tab.click("Send this list")
    expect tab.texts(css(".species-list li")) == ["Coot"]
  })
}

test "Enter doesn't put back a name that a correction took off" with test_tabs {
  set_time_limit(2m)
  play(() => {
    (ann, _, id) = pond_and_heath()
    tab = ann.open_tab("/outings/{id}/correct")
    tab.click("Remove: Adder")
    tab.type("Species found", "Jay,")
    tab.press("enter")
    tab.click("Save")
    expect saved_list(ann, id).names == ["Jay"]
  })
}

// Adder is left out, so that there's always a suggestion that nobody has typed.
type Bird = coot | teal | wren

fn Bird.spelling(self) -> Text { ["Coot", "Teal", "Wren"][Int(self)] }

// Each of these leaves the field with no more than spaces in it.
type Gesture =
  | enter(Bird)
  | end_with_comma(Bird)
  | paste(Bird)
  | type_and_erase(Bird)
  | type_spaces
  | click_field
  | come_back
  | hover_suggestion
  | click_suggestion
  | arrow_and_enter(is_up: Bool)
  | arrow_and_escape
  | erase_last_chip(leaves_space: Bool)

// `chosen` is what the person means to have on their list.
fn Gesture.make(self, tab: BrowserTab, edit chosen: Set<Text>) {
  (field, adder) = ("Species found", css("[role=option]", text: "Adder"))
  match self {
    :enter(bird) => add_name(tab, bird.spelling())
    :end_with_comma(bird) => tab.type(field, "{bird.spelling()},")
    :paste(bird) => tab.paste(field, "{bird.spelling()}\n")
    :type_and_erase(bird) => for text in [bird.spelling(), ""] { tab.type(field, text) }
    :type_spaces => tab.type(field, "  ")
    :click_field => tab.click(field)
    :come_back => for target in ["Field notes", field] { tab.focus(target) }
    :hover_suggestion | :click_suggestion => if not chosen.has("Adder") {
      tab.click(field)
      tab.hover(adder)
      if self == :click_suggestion {
        tab.click(adder)
        chosen.add("Adder")
      }
    }
    :arrow_and_enter(is_up) => if chosen.size < 4 {
      tab.click(field)
      tab.press(if is_up { "up" } else { "down" })
      active = tab.attribute(field, "aria-activedescendant") else panic("an option is active")
      chosen.add(tab.texts(css("[id=\"{active}\"]"))[0])
      tab.press("enter")
    }
    :arrow_and_escape => for key in ["down", "down", "escape"] { tab.press(key) }
    :erase_last_chip(leaves_space) => if chosen.keys().last() is some(last) {
      tab.click(css(".multi-select [role=button]", text: last))
      tab.type(field, if leaves_space { " " } else { "" })
      tab.press("enter")
      chosen.swap_remove(last)
    }
  }

  if self is :enter(bird) | :end_with_comma(bird) | :paste(bird) { chosen.add(bird.spelling()) }
}

// Each gesture may be followed by an Enter in the empty field.
type Ending = none_yet | enter | shift_enter
type Gestures = List<(Gesture, Ending)> where it.size <= 8

test "whatever came before, Enter in the empty field leaves just the chosen names, unsent" (
  gestures: Gestures,
  is_new: Bool,
) with test_tabs {
  set_time_limit(5m)
  play(() => {
    (ann, pond, _) = pond_and_heath()
    id = send_list(ann, pond, "Coot")
    address: Text = if is_new { "/send?habitat={pond}" } else { "/outings/{id}/correct" }
    tab = ann.open_tab(address)
    if is_new { tab.click(css(".regulars label", text: "Coot")) }
    tab.focus("Species found")
    var chosen = Set.of([Text("Coot")])
    for (gesture, ending) in gestures {
      gesture.make(tab, edit chosen)
      if ending != :none_yet {
        tab.press(if ending == :enter { "enter" } else { "shift+enter" })
      }

      expect tab.address() == address
      expect chips(tab).sorted() == chosen.keys().sorted()
    }
  })
}

// ## Two people change one list

test "a clash says which names the other person added and took off" with test_tabs {
  set_time_limit(2m)
  play(() => {
    (leader, ann, pond) = park_with_pond()
    id = send_list(ann, pond, "Coot, Hern")
    tab = ann.open_tab("/outings/{id}/correct")
    add_name(tab, "Teal")
    correct_names(leader, id, "Coot, Moorhen")
    tab.click("Save")
    expect tab.texts(css(".their-changes li")) == ["Moorhen was added.", "Hern was taken off."]
    expect tab.has_text(css(".multi-select"), "Teal") and species_on(ann, id) == ["Coot", "Moorhen"]
  })
}

test "a leader's change to a name's capitals is no clash" with test_tabs {
  set_time_limit(2m)
  play(() => {
    (leader, ann, pond) = park_with_pond()
    id = send_list(ann, pond, "grey heron, Coot")
    tab = ann.open_tab("/outings/{id}/correct")
    add_name(tab, "Teal")
    rename_species(leader, "grey heron", "Grey heron")
    tab.click("Save")
    expect tab.address() == "/outings/{id}"
      and species_on(ann, id) == ["Coot", "Grey heron", "Teal"]
  })
}

test "a respelling doesn't stop a list from being deleted" {
  play(() => {
    (leader, ann, pond) = park_with_pond()
    id = send_list(ann, pond, "grey heron")
    seen = Seen.of(ann.send(Server.outings.details(id)))
    rename_species(leader, "grey heron", "Grey heron")
    ann.send(Server.outings.delete(id, seen))
    expect ann.send(Server.logbook.entries()).is_empty()
  })
}

test "Use theirs takes the other person's names, and the correction goes on from those"
    with test_tabs {
  set_time_limit(2m)
  play(() => {
    (leader, ann, pond) = park_with_pond()
    id = send_list(ann, pond, "Coot, Hern")
    tab = ann.open_tab("/outings/{id}/correct")
    add_name(tab, "Teal")
    correct_names(leader, id, "Coot, Moorhen")
    for button in ["Save", "Use theirs"] { tab.click(button) }
    add_name(tab, "Wren")
    expect tab.count(css(".their-changes")) == 0
    tab.click("Save")
    expect species_on(ann, id) == ["Coot", "Moorhen", "Wren"]
  })
}

// When the other person acts: while Ann is at her form, while her Save is on its way, or while
// she's away from it.
type Timing = form_open | saving | tab_closed

// What a leader does meanwhile to a list of Coot, grey heron and Hern.
type Meanwhile = respell | rename | merge | add | take_off | all_sorts

// Returns what Ann has to be told.
fn Meanwhile.happen(self, leader: TestClient, id: Str) -> List<Text> {
  match self {
    :respell => rename_species(leader, "grey heron", "Grey heron")
    :rename => rename_species(leader, "Hern", "Bittern")
    :merge => leader.send(Server.tidying.merge("hern", "grey heron"))
    :add => {
      correct_names(leader, id, "Coot, grey heron, Hern, Moorhen")
      return ["Moorhen was added."]
    }
    :take_off => {
      correct_names(leader, id, "Coot, grey heron")
      return ["Hern was taken off."]
    }
    :all_sorts => {
      correct_names(leader, id, "Coot, grey heron, Wren")
      correct_names(leader, id, "grey heron, Wren, Jay")
      rename_species(leader, "grey heron", "Grey heron")
      return ["Jay was added.", "Wren was added.", "Coot was taken off.", "Hern was taken off."]
    }
  }

  []
}

test "a correction is stopped just if names came or went meanwhile, and says which" with test_tabs {
  set_time_limit(5m)
  (meanwhile, timing) = (each(Meanwhile.all), each(Timing.all))
  play(() => {
    (leader, ann, pond) = park_with_pond()
    id = send_list(ann, pond, "Coot, grey heron, Hern")
    var tab = ann.open_tab("/outings/{id}/correct")
    tab.click(css(".regulars label", text: "Coot"))
    tab.paste("Species found", "Teal\n")
    wait(5s)
    if timing == :tab_closed { tab.close() }
    if timing == :saving {
      tab.set_network(:late_request(1s))
      tab.click("Save")
    }

    told = meanwhile.happen(leader, id)
    theirs = saved_list(ann, id)
    wait(15s)
    if timing == :tab_closed { tab = ann.open_tab("/outings/{id}/correct") }
    if timing == :saving { tab.set_network(:ok) } else { tab.click("Save") }

    expect tab.texts(css(".their-changes li")) == told
    if not told.is_empty() {
      expect saved_list(ann, id) == theirs
      tab.click("Keep mine")
      tab.click("Save")
    }

    expect tab.address() == "/outings/{id}"
    expect saved_list(ann, id).names.map(name => name.lower_ascii())
      == ["grey heron", "hern", "teal"]
  })
}
