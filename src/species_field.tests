// Ticking, picking and typing names, and what Enter does.
import test_tabs { BrowserTab, css }
import server/scenarios { TestClient }
import ./catalog
import ./form_helpers { add_name, chips }
import ./helpers { add_habitat, saved_list, send_list }
import ./logbook
import ./main { play }
import ./parks { park_with_pond, wood_of_moths }
import ./tidying

with scenarios

const prompt = "Choose a name below, or type one"

test "a volunteer ticks, picks, types and pastes a list" with test_tabs {
  set_time_limit(2m)
  play(() => {
    (leader, ann, pond) = park_with_pond()
    _ = send_list(leader, pond, "Coot, Teal")
    _ = send_list(leader, add_habitat(leader, "Wood"), "Tawny owl")
    tab = ann.open_tab("/")
    tab.click("Send a list from here")
    expect tab.value("Day") == "2027-03-01"
    expect tab.texts(css(".regulars label")) == ["Coot", "Teal"]

    for name in ["Coot", "Teal", "Teal"] { tab.click(css(".regulars label", text: name)) }
    tab.type("Species found", "owl")
    tab.click(css("[role=option]", text: "Tawny owl"))
    add_name(tab, "Smooth newt")
    tab.paste("Species found", "Frog\nToad, COOT\n")
    expect tab.has_text(css(".multi-select"), "Smooth newt (new name)")
    tab.click("Send this list")

    expect tab.texts(css("h1")) == ["5 species in Pond"]
    expect tab.texts(css(".new_to_park li")) == ["Frog", "Smooth newt", "Toad"]
    expect tab.texts(css(".new_to_habitat li")) == ["Tawny owl"]
  })
}

test "the boxes are the habitat's 40 commonest species, in the order of their names"
    with test_tabs {
  set_time_limit(2m)
  play(() => {
    (leader, wood) = wood_of_moths()
    expect leader.open_tab("/send?habitat={wood}").texts(css(".regulars label"))
      == List.filled_by(39, i => "Moth {10 + i}") + [Text("Moth 50")]
  })
}

test "half a name that's left in the field is added, even if its box is then ticked"
    with test_tabs {
  set_time_limit(2m)
  play(() => {
    (_, ann, pond) = park_with_pond()
    _ = send_list(ann, pond, "Coot")
    tab = ann.open_tab("/send?habitat={pond}")
    tab.type("Species found", "Co")
    tab.click(css(".regulars label", text: "Coot"))
    expect chips(tab) == ["Co (new name)", "Coot"]
  })
}

test "the suggestions begin with what was typed, or with a prompt if nothing was" with test_tabs {
  set_time_limit(2m)
  play(() => {
    (_, ann, pond) = park_with_pond()
    _ = send_list(ann, pond, "Coot, Coot x2, Teal")
    tab = ann.open_tab("/send?habitat={pond}")
    add_name(tab, "Teal")
    cases: List<(Text, List<Text>)> = [
      ("1. co x3", ["Add “co”", "Coot", "Add “Coot x2”"]),
      ("COOT", ["Coot", "Add “Coot x2”"]),
      ("TEAL", ["Add “TEAL”"]),
      ("Teal", []),
      ("- x3", []),
      (" ", [prompt, "Coot", "Add “Coot x2”"]),
    ]
    for (typed, suggested) in cases {
      tab.type("Species found", typed)
      expect (typed, tab.texts(css("[role=option]"))) == (typed, suggested)
    }
  })
}

test "a click on the prompt adds nothing and sends nothing" with test_tabs {
  set_time_limit(2m)
  play(() => {
    (_, ann, pond) = park_with_pond()
    _ = send_list(ann, pond, `"Wren"`)
    tab = ann.open_tab("/send?habitat={pond}")
    tab.click("Species found")
    tab.click(css("[role=option]", text: prompt))
    expect tab.address() == "/send?habitat={pond}" and tab.is_visible("0 names on your list")
  })
}

test "a new name that's part of a known one is added as it was typed" with test_tabs {
  set_time_limit(2m)
  play(() => {
    (_, ann, pond) = park_with_pond()
    _ = send_list(ann, pond, "Yellow rattle")
    tab = ann.open_tab("/send?habitat={pond}")
    for _ in 0..2 { add_name(tab, "Rat") }
    tab.type("Species found", "Mole")  // This is still in the field when the list is sent.
    tab.click("Send this list")
    expect tab.texts(css(".species-list li")) == ["Mole", "Rat"]
  })
}

test "a known name with a phone's apostrophe is ticked, and isn't marked as new" with test_tabs {
  set_time_limit(2m)
  play(() => {
    (_, ann, pond) = park_with_pond()
    _ = send_list(ann, pond, "Cetti's warbler")
    tab = ann.open_tab("/send?habitat={pond}")
    add_name(tab, "Cetti\u{2019}s warbler")
    expect tab.count(css(".multi-select small")) == 0
    expect tab.is_checked(css(".regulars input"))
    tab.click(css(".regulars label"))
    expect tab.is_visible("0 names on your list")
  })
}

const fillings: List<Text> = [
  "", "'", "\u{2019}", "\u{2bb}", " ", "  ", "\u{a0}", "\u{ad}", "\u{200b}", "e", "E", "é",
  "e\u{301}", "ß", "SS", "-",
]

fn spelled_with(filling: Int) -> Text { "Cetti{fillings[filling]}s" }

test "the form takes a name for the species that the server will" with test_tabs {
  set_time_limit(5m)
  (known, is_merged) = (each(0..fillings.size), each(false, true))
  play(() => {
    (leader, ann, pond) = park_with_pond()
    _ = send_list(ann, pond, spelled_with(known))
    var species = copy ann.send(Server.catalog.list())[0].species.key
    if is_merged {
      _ = send_list(ann, pond, "Warbler")
      leader.send(Server.tidying.merge(species, "warbler"))
      species = "warbler"
    }

    tab = ann.open_tab("/send?habitat={pond}")
    var marks = List<(Bool, Bool)>()
    for filling in 0..fillings.size {
      add_name(tab, spelled_with(filling))
      marks.push(
        (tab.count(css(".multi-select .unseen")) == 0, tab.is_checked(css(".regulars input")))
      )
      tab.click(css(".multi-select [aria-label^=Remove]"))
    }

    tab.close()
    for filling, (is_shown_as_known, is_ticked) in marks {
      report = ann.send(Server.logbook.report(send_list(ann, pond, spelled_with(filling))))
      is_known = report.finds[0].species.key == species
      expect (filling, is_shown_as_known, is_ticked) == (filling, is_known, is_known)
    }
  })
}

// ## Enter in the empty field

// Returns Ann, the pond's id and that of the heath's list.
fn pond_and_heath() -> (TestClient, Text, Text) {
  (leader, ann, pond) = park_with_pond()
  _ = send_list(ann, pond, "Coot, Teal, Wren")
  (ann, pond, send_list(ann, add_habitat(leader, "Heath"), "Adder"))
}

test "Enter after a comma adds nothing and sends nothing" with test_tabs {
  set_time_limit(2m)
  play(() => {
    (ann, pond, _) = pond_and_heath()
    tab = ann.open_tab("/send?habitat={pond}")
    tab.type("Species found", "Coot, Teal,")
    for _ in 0..3 { tab.press("enter") }
    expect tab.address() == "/send?habitat={pond}" and tab.is_visible("2 names on your list")
    tab.click("Send this list")
    tab.click("Park")
    expect tab.texts(css(".habitat:first-child dd")) == ["3", "1", "2", "0.0"]
  })
}

test "Enter after a paste does nothing, and in an erased chip takes that name off" with test_tabs {
  set_time_limit(2m)
  play(() => {
    (ann, pond, _) = pond_and_heath()
    tab = ann.open_tab("/send?habitat={pond}")
    tab.paste("Species found", "Coot\nTael")
    tab.press("enter")
    expect tab.address() == "/send?habitat={pond}" and tab.is_visible("2 names on your list")
    tab.click("Tael (new name)")
    tab.type("Species found", "")
    tab.press("enter")
    expect tab.is_visible("1 name on your list")
    tab.click("Send this list")
    expect tab.texts(css(".species-list li")) == ["Coot"]
  })
}

test "Enter doesn't put back a name that a correction took off" with test_tabs {
  set_time_limit(2m)
  play(() => {
    (ann, _, id) = pond_and_heath()
    tab = ann.open_tab("/outings/{id}/correct")
    tab.click("Remove: Adder")
    tab.type("Species found", "Jay,")
    tab.press("enter")
    tab.click("Save")
    expect saved_list(ann, id).names == ["Jay"]
  })
}

// Adder is left out, so that there's always a suggestion that nobody has typed.
type Bird = coot | teal | wren

fn Bird.spelling(self) -> Text { ["Coot", "Teal", "Wren"][Int(self)] }

// Each of these leaves the field with no more than spaces in it.
type Gesture =
  | enter(Bird)
  | end_with_comma(Bird)
  | paste(Bird)
  | type_and_erase(Bird)
  | type_spaces
  | click_field
  | come_back
  | hover_suggestion
  | click_suggestion
  | arrow_and_enter(is_up: Bool)
  | arrow_and_escape
  | erase_last_chip(leaves_space: Bool)

// `chosen` is what the person means to have on their list.
fn Gesture.make(self, tab: BrowserTab, edit chosen: Set<Text>) {
  (field, adder) = ("Species found", css("[role=option]", text: "Adder"))
  match self {
    :enter(bird) => add_name(tab, bird.spelling())
    :end_with_comma(bird) => tab.type(field, "{bird.spelling()},")
    :paste(bird) => tab.paste(field, "{bird.spelling()}\n")
    :type_and_erase(bird) => for text in [bird.spelling(), ""] { tab.type(field, text) }
    :type_spaces => tab.type(field, "  ")
    :click_field => tab.click(field)
    :come_back => for target in ["Field notes", field] { tab.focus(target) }
    :hover_suggestion | :click_suggestion => if not chosen.has("Adder") {
      tab.click(field)
      tab.hover(adder)
      if self == :click_suggestion {
        tab.click(adder)
        chosen.add("Adder")
      }
    }
    :arrow_and_enter(is_up) => if chosen.size < 4 {
      tab.click(field)
      tab.press(if is_up { "up" } else { "down" })
      active = tab.attribute(field, "aria-activedescendant") else panic("an option is active")
      chosen.add(tab.texts(css("[id=\"{active}\"]"))[0])
      tab.press("enter")
    }
    :arrow_and_escape => for key in ["down", "down", "escape"] { tab.press(key) }
    :erase_last_chip(leaves_space) => if chosen.keys().last() is some(last) {
      tab.click(css(".multi-select [role=button]", text: last))
      tab.type(field, if leaves_space { " " } else { "" })
      tab.press("enter")
      chosen.swap_remove(last)
    }
  }

  if self is :enter(bird) | :end_with_comma(bird) | :paste(bird) { chosen.add(bird.spelling()) }
}

// Each gesture may be followed by an Enter in the empty field.
type Ending = none_yet | enter | shift_enter
type Gestures = List<(Gesture, Ending)> where it.size <= 8

test "whatever came before, Enter in the empty field leaves just the chosen names, unsent" (
  gestures: Gestures,
  is_new: Bool,
) with test_tabs {
  set_time_limit(5m)
  play(() => {
    (ann, pond, _) = pond_and_heath()
    id = send_list(ann, pond, "Coot")
    address: Text = if is_new { "/send?habitat={pond}" } else { "/outings/{id}/correct" }
    tab = ann.open_tab(address)
    if is_new { tab.click(css(".regulars label", text: "Coot")) }
    tab.focus("Species found")
    var chosen = Set.of([Text("Coot")])
    for (gesture, ending) in gestures {
      gesture.make(tab, edit chosen)
      if ending != :none_yet {
        tab.press(if ending == :enter { "enter" } else { "shift+enter" })
      }

      expect tab.address() == address
      expect chips(tab).sorted() == chosen.keys().sorted()
    }
  })
}
