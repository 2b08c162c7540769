// Two people change one list at the same time.
import test_tabs { css }
import server/scenarios { TestClient, wait }
import ./form_helpers { add_name }
import ./helpers { correct_names, rename_species, saved_list, send_list, species_on }
import ./main { play }
import ./parks { park_with_pond }
import ./tidying

with scenarios

test "a clash says which names the other person added and took off" with test_tabs {
  set_time_limit(2m)
  play(() => {
    (leader, ann, pond) = park_with_pond()
    id = send_list(ann, pond, "Coot, Hern")
    tab = ann.open_tab("/outings/{id}/correct")
    add_name(tab, "Teal")
    correct_names(leader, id, "Coot, Moorhen")
    tab.click("Save")
    expect tab.texts(css(".their-changes li")) == ["Moorhen was added.", "Hern was taken off."]
    expect tab.has_text(css(".multi-select"), "Teal") and species_on(ann, id) == ["Coot", "Moorhen"]
  })
}

test "a leader's change to a name's capitals is no clash" with test_tabs {
  set_time_limit(2m)
  play(() => {
    (leader, ann, pond) = park_with_pond()
    id = send_list(ann, pond, "grey heron, Coot")
    tab = ann.open_tab("/outings/{id}/correct")
    add_name(tab, "Teal")
    rename_species(leader, "grey heron", "Grey heron")
    tab.click("Save")
    expect tab.address() == "/outings/{id}"
      and species_on(ann, id) == ["Coot", "Grey heron", "Teal"]
  })
}

test "Use theirs takes the other person's names, and the correction goes on from those"
    with test_tabs {
  set_time_limit(2m)
  play(() => {
    (leader, ann, pond) = park_with_pond()
    id = send_list(ann, pond, "Coot, Hern")
    tab = ann.open_tab("/outings/{id}/correct")
    add_name(tab, "Teal")
    correct_names(leader, id, "Coot, Moorhen")
    for button in ["Save", "Use theirs"] { tab.click(button) }
    add_name(tab, "Wren")
    expect tab.count(css(".their-changes")) == 0
    tab.click("Save")
    expect species_on(ann, id) == ["Coot", "Moorhen", "Wren"]
  })
}

// When the other person acts: while Ann is at her form, while her Save is on its way, or while
// she's away from it.
type Timing = form_open | saving | tab_closed

// What a leader does meanwhile to a list of Coot, grey heron and Hern.
type Meanwhile = respell | rename | merge | add | take_off | all_sorts

// Returns what Ann has to be told.
fn Meanwhile.happen(self, leader: TestClient, id: Str) -> List<Text> {
  match self {
    :respell => rename_species(leader, "grey heron", "Grey heron")
    :rename => rename_species(leader, "Hern", "Bittern")
    :merge => leader.send(Server.tidying.merge("hern", "grey heron"))
    :add => {
      correct_names(leader, id, "Coot, grey heron, Hern, Moorhen")
      return ["Moorhen was added."]
    }
    :take_off => {
      correct_names(leader, id, "Coot, grey heron")
      return ["Hern was taken off."]
    }
    :all_sorts => {
      correct_names(leader, id, "Coot, grey heron, Wren")
      correct_names(leader, id, "grey heron, Wren, Jay")
      rename_species(leader, "grey heron", "Grey heron")
      return ["Jay was added.", "Wren was added.", "Coot was taken off.", "Hern was taken off."]
    }
  }

  []
}

test "a correction is stopped just if names came or went meanwhile, and says which" with test_tabs {
  set_time_limit(5m)
  (meanwhile, timing) = (each(Meanwhile.all), each(Timing.all))
  play(() => {
    (leader, ann, pond) = park_with_pond()
    id = send_list(ann, pond, "Coot, grey heron, Hern")
    var tab = ann.open_tab("/outings/{id}/correct")
    tab.click(css(".regulars label", text: "Coot"))
    tab.paste("Species found", "Teal\n")
    wait(5s)
    if timing == :tab_closed { tab.close() }
    if timing == :saving {
      tab.set_network(:late_request(1s))
      tab.click("Save")
    }

    told = meanwhile.happen(leader, id)
    theirs = saved_list(ann, id)
    wait(15s)
    if timing == :tab_closed { tab = ann.open_tab("/outings/{id}/correct") }
    if timing == :saving { tab.set_network(:ok) } else { tab.click("Save") }

    expect tab.texts(css(".their-changes li")) == told
    if not told.is_empty() {
      expect saved_list(ann, id) == theirs
      tab.click("Keep mine")
      tab.click("Save")
    }

    expect tab.address() == "/outings/{id}"
    expect saved_list(ann, id).names.map(name => name.lower_ascii())
      == ["grey heron", "hern", "teal"]
  })
}
