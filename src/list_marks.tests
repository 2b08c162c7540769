// A name that's typed or pasted loses its marker, its count and its quotes.
import test_tabs { BrowserTab, css }
import server/scenarios
import ./account { joined }
import ./form_helpers { add_name, chips }
import ./helpers { saved_list, send_list, send_names }
import ./main { play }
import ./parks { park_with_pond }

with scenarios

type WayIn = enter | comma | paste | clicked_option | left_in_field

fn WayIn.put(self, tab: BrowserTab, line: Str) {
  if self != :paste { tab.type("Species found", line) }
  match self {
    :enter => tab.press("enter")
    :comma => tab.press(",")
    :paste => tab.paste("Species found", "{line}\n")
    :clicked_option => if tab.count(css("[role=option]")) > 0 {
      tab.click(css("[role=option]:first-child"))
    }
    :left_in_field => tab.focus("Field notes")
  }
}

// ## Markers and counts

test "a pasted list loses its bullets, numbers and counts, on either form" with test_tabs {
  set_time_limit(2m)
  play(() => {
    (_, ann, pond) = park_with_pond()
    _ = send_list(ann, pond, "Coot")
    is_new = each(true, false)
    id = send_list(ann, pond, "Dodo")
    tab = ann.open_tab(if is_new { "/send?habitat={pond}" } else { "/outings/{id}/correct" })
    if not is_new { tab.click(css(".regulars label", text: "Dodo")) }
    lines: List<Text> = [
      "1. Coot", "12) Teal", "- Wren", "• Mallard x3", "* Jay ×12", "7-spot ladybird",
      "Carex sp. 2", "Salix x rubens",
    ]
    tab.paste("Species found", lines.join("\n"))
    expect tab.count(css(".multi-select .unseen")) == 7
    tab.click(if is_new { "Send this list" } else { "Save" })
    expect tab.texts(css(".known li")) == ["Coot"]
    expect tab.texts(css(".new_to_park li"))
      == ["7-spot ladybird", "Carex sp. 2", "Jay", "Mallard", "Salix x rubens", "Teal", "Wren"]
  })
}

test "a tab parts a name from its count" with test_tabs {
  set_time_limit(2m)
  play(() => {
    (_, ann, pond) = park_with_pond()
    _ = send_list(ann, pond, "Coot")
    tab = ann.open_tab("/send?habitat={pond}")
    tab.paste("Species found", "Teal\tx3\n")
    expect chips(tab) == ["Teal (new name)", "x3 (new name)"]
  })
}

// What may come before a name or after it, and whether that's dropped.
const openings: List<(Text, Bool)> = [
  ("", true), ("- ", true), ("\u{2013} ", true), ("* ", true), ("•\u{a0} ", true), ("7. ", true),
  ("120) ", true), ("3] ", true), ("-", false), ("7.", false), ("7 ", false), (". ", false),
  ("a) ", false), ("(7) ", false), ("1.2. ", false), ("+ ", false), ("** ", false),
]

const closings: List<(Text, Bool)> = [
  ("", true), (" x3", true), ("  ×120", true), ("x3", false), (" x", false), (" x 3", false),
  (" X3", false), (" 3", false), (" 3x", false), (" x3a", false), (" (x3)", false),
]

test "a name loses just an opening marker and a closing count, in any pairing" with test_tabs {
  set_time_limit(2m)
  play(() => {
    (_, ann, pond) = park_with_pond()
    var lines = List<Text>(), meant = List<Text>()
    for (opening, is_marker) in openings {
      for (closing, is_count) in closings {
        name = "Moth x2 - no. {lines.size}b"
        lines.push(opening + name + closing)
        start = if is_marker { name } else { opening + name }
        meant.push(if is_count { start } else { start + closing })
      }
    }

    tab = ann.open_tab("/send?habitat={pond}")
    tab.paste("Species found", lines.join("\n"))
    tab.click("Send this list")
    expect tab.texts(css(".species-list li")).sorted() == meant.sorted()
  })
}

test "a marker goes however a name is entered, and saved names stay as they are" with test_tabs {
  set_time_limit(5m)
  play(() => {
    (_, ann, pond) = park_with_pond()
    _ = send_list(ann, pond, "1. Coot, Carex x2, Jay x9")
    tab = ann.open_tab("/outings/{send_list(ann, pond, "2. Teal, Wren")}/correct")
    tab.click(css(".regulars label", text: "Jay x9"))
    tab.type("Species found", "care")
    tab.click(css("[role=option]", showing: "Carex x2"))
    for line in ["- Wren", "- x3"] { add_name(tab, line) }
    way = each(WayIn.all)
    way.put(tab, if way == :paste { "1. Coot\nCoot x3\n- x3" } else { "1. Coot" })
    expect tab.is_visible("5 names on your list")
    tab.click("Save")
    expect tab.texts(css(".species-list li")).sorted()
      == ["2. Teal", "Carex x2", "Coot", "Jay x9", "Wren"]
  })
}

// ## Names in quotes

test "a known name that's pasted in quotes is that species" with test_tabs {
  set_time_limit(2m)
  play(() => {
    (_, ann, pond) = park_with_pond()
    _ = send_names(ann, pond, ["Gull, Herring"])
    tab = ann.open_tab("/send?habitat={pond}")
    tab.paste("Species found", each(`"Gull, Herring"`, `1. "Gull, Herring" x3`))
    if each(true, false) { tab.press("enter") } else { tab.focus("Field notes") }
    expect chips(tab) == ["Gull, Herring"]
    tab.click("Send this list")
    tab.click("Park")
    expect tab.texts(css(".habitat dd")) == ["1", "0", "1", "0.0"]
  })
}

test "a pasted name loses only the quotes around it, and a saved one keeps them" with test_tabs {
  set_time_limit(2m)
  play(() => {
    ((_, ann, pond), bo) = (park_with_pond(), joined("bo"))
    id = send_names(bo, pond, [`"Wren"`])
    tab = ann.open_tab("/send?habitat={pond}")
    tab.paste("Species found", [`"Coot", " Teal "`, `Rosa "Peace"`, `""`, `"2. Jay"`].join("\n"))
    tab.click("Send this list")
    expect tab.texts(css(".species-list li")).sorted() == ["2. Jay", "Coot", `Rosa "Peace"`, "Teal"]

    other = bo.open_tab("/outings/{id}/correct")
    add_name(other, "Robin")
    other.click("Save")
    expect saved_list(bo, id).names == [`"Wren"`, "Robin"]
  })
}

test "pasting a name that the list already has, with its quotes, adds nothing" with test_tabs {
  set_time_limit(2m)
  play(() => {
    (_, ann, pond) = park_with_pond()
    id = send_list(ann, pond, `"Wren"`)
    tab = ann.open_tab("/outings/{id}/correct")
    tab.paste("Species found", "\"Wren\"\n")
    expect chips(tab) == [`"Wren"`]
    tab.click("Save")
    expect tab.address() == "/outings/{id}" and saved_list(ann, id).names == [`"Wren"`]
  })
}

// What may be put around a name, which stands at the _, and what's left of that.
const quotings: List<(Text, Text)> = [
  (`"_"`, `_`), (`" _ "`, `_`), (`"_, a; b"`, `_, a; b`), (`"- _ x3"`, `- _ x3`),
  (`"“_”"`, `“_”`), (`""_""`, `""_""`), (`"_" "a"`, `"_" "a"`), (`"_ 5" a"`, `"_ 5" a"`),
  (`"_`, `"_`), (`_"`, `_"`), (`"_" a`, `"_" a`), (`“_”`, `“_”`), (`“_"`, `“_"`), (`'_'`, `'_'`),
]

test "quotes go just if they're around all that a marker and a count leave" with test_tabs {
  set_time_limit(5m)
  (quoted, unquoted) = each(quotings)
  play(() => {
    (_, ann, pond) = park_with_pond()
    var lines = List<Text>(), meant = List<Text>()
    for (opening, is_marker) in openings {
      for (closing, is_count) in closings {
        name = "Moth {lines.size}b"
        lines.push(opening + quoted.replace("_", name) + closing)
        middle = (if is_marker and is_count { unquoted } else { quoted }).replace("_", name)
        start = if is_marker { middle } else { opening + middle }
        meant.push(if is_count { start } else { start + closing })
      }
    }

    tab = ann.open_tab("/send?habitat={pond}")
    tab.paste("Species found", lines.join("\n"))
    tab.click("Send this list")
    expect tab.texts(css(".species-list li")).sorted() == meant.sorted()
  })
}

test "quotes go once however a name is entered, and known names keep theirs" with test_tabs {
  set_time_limit(5m)
  play(() => {
    (_, ann, pond) = park_with_pond()
    _ = send_list(ann, pond, `"Coot", "Jay", "Teal"`)
    id = send_list(ann, pond, `"Wren"`)
    is_new = each(true, false)
    tab = ann.open_tab(if is_new { "/send?habitat={pond}" } else { "/outings/{id}/correct" })
    tab.click(css(".regulars label", text: `"Coot"`))
    if is_new { tab.click(css(".regulars label", text: `"Wren"`)) }
    tab.type("Species found", "ja")
    tab.click(css("[role=option]", showing: `"Jay"`))
    way = each(WayIn.all)
    for line in [`"Teal"`, `- "2. Gull, Herring x3" x4`, `" "`, `1. ""`] { way.put(tab, line) }

    // Opening a chip doesn't count as typing its name.
    for name in [`"Wren"`, "2. Gull, Herring x3"] {
      tab.click(css(".multi-select [role=button]:not(.chip-remove)", showing: name))
      tab.press("enter")
    }

    tab.click(if is_new { "Send this list" } else { "Save" })
    expect tab.texts(css(".species-list li")).sorted()
      == [`"Coot"`, `"Jay"`, `"Wren"`, "2. Gull, Herring x3", "Teal"]
  })
}
