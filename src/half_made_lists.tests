// A list or a correction that hasn't been saved yet is kept on the device.
import test_tabs { css }
import server/scenarios { wait }
import ./account { signed_in }
import ./form_helpers { add_name }
import ./helpers { add_habitat, list_of, retyped, saved_list, send_list }
import ./main { play }
import ./outings { Details }
import ./parks { park_with_pond }

with scenarios

test "a half-made list lasts through a reload" with test_tabs {
  set_time_limit(2m)
  play(() => {
    (_, ann, pond) = park_with_pond()
    tab = ann.open_tab("/send?habitat={pond}")
    for name in ["Coot", "Teal"] { add_name(tab, name) }
    wait(5s)
    tab.reload()
    tab.click("Send this list")
    expect tab.texts(css(".species-list li")) == ["Coot", "Teal"]
  })
}

test "a list that couldn't be sent from the field is still there to send later" with test_tabs {
  set_time_limit(2m)
  play(() => {
    (_, ann, pond) = park_with_pond()
    tab = ann.open_tab("/send?habitat={pond}")
    tab.set_network(:offline)
    add_name(tab, "Coot")
    tab.click("Send this list")
    wait(1m)
    expect tab.has_text(css("body"), "can't be reached")
    tab.set_network(:ok)
    tab.click("Send this list")
    expect tab.texts(css("h1")) == ["1 species in Pond"]
  })
}

test "names that were added to a correction last through a reload" with test_tabs {
  set_time_limit(2m)
  play(() => {
    (_, ann, pond) = park_with_pond()
    tab = ann.open_tab("/outings/{send_list(ann, pond, "Coot")}/correct")
    add_name(tab, "Teal")
    wait(5s)
    tab.reload()
    tab.click("Save")
    expect tab.texts(css(".species-list li")) == ["Coot", "Teal"]
  })
}

type Interruption = reload | other_screen | closed_tab

test "each kind of edit to a list lasts through an interruption, on either form" with test_tabs {
  set_time_limit(5m)
  play(() => {
    (_, ann, pond) = park_with_pond()
    wood = add_habitat(signed_in("leader"), "Wood")
    _ = send_list(ann, wood, "Wren")
    id = send_list(ann, pond, "Dodo")
    is_new = each(true, false)
    address: Text = if is_new { "/send?habitat={pond}" } else { "/outings/{id}/correct" }
    var tab = ann.open_tab(address)
    if is_new { add_name(tab, "Dodo") }
    tab.click(css(".multi-select [aria-label^=Remove]"))
    tab.type("Habitat", "Wood")
    tab.type("Day", "2027-02-02")
    tab.click(css(".regulars label", text: "Wren"))
    add_name(tab, "Teal")
    tab.type("Field notes", "A nest")
    wait(5s)

    match each(Interruption.reload, :other_screen, :closed_tab) {
      :reload => tab.reload()
      :other_screen => {
        tab.click("Species")
        tab.back()
      }
      :closed_tab => {
        tab.close()
        tab = ann.open_tab(address)
      }
    }

    tab.click(if is_new { "Send this list" } else { "Save" })
    saved = saved_list(ann, tab.address().replace("/outings/", ""))
    expect saved == Details { ..list_of(wood, "Teal, Wren", "2027-02-02"), notes: "A nest" }
  })
}

test "a kept correction goes at Cancel, and asks before it replaces a newer one" with test_tabs {
  set_time_limit(2m)
  play(() => {
    (leader, ann, pond) = park_with_pond()
    id = send_list(ann, pond, "Coot")
    tab = ann.open_tab("/outings/{id}/correct")
    add_name(tab, "Dodo")
    wait(5s)
    tab.click("Cancel")
    tab.click("Correct")
    expect tab.is_visible("1 name on your list")

    add_name(tab, "Teal")
    wait(5s)
    tab.click("Species")
    newer = list_of(pond, "Moorhen")
    _ = leader.send(Server.outings.correct(id, retyped(list_of(pond, "Coot"), newer)))
    tab.back()
    tab.click("Save")
    expect tab.is_visible("Keep mine") and saved_list(ann, id) == newer
  })
}
