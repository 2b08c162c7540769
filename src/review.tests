import calls { Edit }
import test_tabs { css }
import server/scenarios { TestClient }
import ../share/groups { Group }
import ./helpers { first_alias, groups_of_species, join, may_1, send_list }
import ./main { play }
import ./parks { park_with_pond, wood_of_moths }
import ./tidying { Label }

with scenarios

test "a leader works through the new names, lookalikes first" with test_tabs {
  set_time_limit(2m)
  play(() => {
    (leader, ann, pond) = park_with_pond()
    _ = (send_list(ann, pond, "Coot, Kestrel"), send_list(ann, pond, "Kestrel, Kestral"))
    tab = leader.open_tab("/")
    tab.click("Tidy names")
    expect tab.texts(css(".queue .species")) == ["Kestral", "Coot", "Kestrel"]
    expect tab.is_visible("3 names to check")

    // The more common name is the one that's offered, and the one that stays.
    expect tab.texts(css(".lookalike")) == ["Same as Kestrel?"]
    tab.click("Same as Kestrel?")
    tab.click("Merge them")
    expect tab.texts(css(".queue .species")) == ["Coot", "Kestrel"]

    for name in ["Coot", "Kestrel"] { tab.click("File {name} under Birds") }
    expect tab.is_visible("All tidy")
    expect ann.send(Server.catalog.list()).all(listed => listed.species.group == :bird)
  })
}

fn offers(leader: TestClient) -> List<Text> {
  leader.send(Server.review.queue()).first.filter_map(it => {
    "{it.listed.species.name} → {(try it.lookalike).species.name}"
  })
}

test "of equally alike names, the one on most outings is offered, and offers nothing"
    with test_tabs {
  play(() => {
    (leader, ann, pond) = park_with_pond()
    for names in ["Grey heron, Gray heron, Heron", "Grey heron, Gray heron", "Grey heron"] {
      _ = send_list(ann, pond, names)
    }

    tab = leader.open_tab("/tidy")
    expect tab.texts(css(".queue .species")) == ["Gray heron", "Heron", "Grey heron"]
    expect tab.texts(css(".lookalike")) == ["Same as Grey heron?", "Same as Grey heron?"]
  })
}

test "a tie goes to the first in the alphabet, and a shared outing counts once" {
  play(() => {
    (leader, ann, pond) = park_with_pond()
    first = send_list(ann, pond, "Grey heron, Gray heron, Heron, Bébé moth, Bubé moth", may_1)
    _ = join(leader, pond, "Grey heron", first)
    expect offers(leader)
      == ["Bubé moth → Bébé moth", "Grey heron → Gray heron", "Heron → Gray heron"]
  })
}

test "a name still offers a rarer one that has been checked, or that offers a third" {
  play(() => {
    (leader, ann, pond) = park_with_pond()
    for names in ["Kestral, Kestrel, Robin, Bush robin, Bush robyn", "Kestral, Robin"] {
      _ = send_list(ann, pond, names)
    }

    was = Label { name: "Kestrel", group: none }
    _ = leader.send(Server.tidying.relabel("kestrel", Edit.of(was, Label { ..was, group: :bird })))
    expect offers(leader) == ["Bush robyn → Bush robin", "Kestral → Kestrel", "Robin → Bush robin"]
  })
}

test "a merged name keeps its group to itself, and has it again after an undo" with test_tabs {
  play(() => {
    (leader, ann, pond) = park_with_pond()
    _ = send_list(ann, pond, "Hern, Heron")
    tab = leader.open_tab("/tidy")
    tab.click("File Hern under Birds")
    leader.send(Server.tidying.merge("hern", "heron"))
    tab.reload()
    expect groups_of_species(ann) == [("Heron", none)]
      and tab.texts(css(".queue .species")) == ["Heron"]
    _ = leader.send(Server.tidying.undo_merge(first_alias(leader, "heron")))
    expect groups_of_species(ann) == [("Hern", some(Group.bird)), ("Heron", none)]
  })
}

test "the queue counts every name that's waiting, and shows 30" with test_tabs {
  play(() => {
    tab = wood_of_moths().0.open_tab("/tidy")
    expect tab.is_visible("41 names to check") and tab.count(css(".queue .species")) == 30
    expect tab.is_visible("The rest will appear as you go.")
  })
}

test "a volunteer isn't offered the queue, and can't open it" with test_tabs {
  play(() => {
    tab = park_with_pond().1.open_tab("/")
    expect not tab.is_visible("Tidy names")
    tab.visit("/tidy")
    expect tab.is_visible("Only a survey leader can tidy the names.")
  })
}
