// The server's rules for sending, correcting and deleting a list.
import server/scenarios { anonymous, kill, start, wait }
import ../share/chao2 { Counts }
import ./account { joined }
import ./helpers { as_saved, list_of, rename_species, retyped, saved_list, send_list }
import ./main { play }
import ./logbook
import ./parks { park_with_pond }
import ./progress

with scenarios

test "a name that's written twice is saved once" {
  play(() => {
    (_, ann, pond) = park_with_pond()
    id = send_list(ann, pond, "Grey  heron, Coot, GREY HERON")
    expect saved_list(ann, id) == list_of(pond, "Coot, Grey heron")
  })
}

test "a name is one species, whichever apostrophe a keyboard or a paste gave it" {
  play(() => {
    (_, ann, pond) = park_with_pond()
    _ = send_list(ann, pond, "Rosa 'Peace', Cetti's warbler, Moorhen")
    id = send_list(ann, pond, "Rosa \u{2018}Peace\u{2019}, Cetti\u{b4}s warbler, Moor\u{2}hen")
    expect ann.send(Server.logbook.report(id)).finds.map(find => find.novelty)
      == [:known, :known, :known]
  })
}

test "a name is one species, whichever hyphen it has" {
  play(() => {
    ((_, ann, pond), bo) = (park_with_pond(), joined("bo"))
    _ = send_list(ann, pond, "Six-spot burnet")
    _ = send_list(bo, pond, "Six\u{2011}spot burnet")
    _ = send_list(bo, pond, "Six\u{2013}spot burnet", "2027-02-02")
    expect ann.send(Server.progress.report(pond)).progress.counts
      == Counts { outings: 3, found: 1, once: 0, twice: 0 }
  })
}

test "a list with a mistake is refused, whether it's sent or corrected" {
  play(() => {
    (_, ann, pond) = park_with_pond()
    (good, id) = (list_of(pond, "Coot"), send_list(ann, pond, "Coot"))
    mistakes: List<(Details, Text)> = [
      (Details { ..good, names: [] }, "Add at least one species."),
      (Details { ..good, names: List.filled_by(501, i => "Moth {i}") }, "up to 500 species"),
      (list_of(pond, "Coot, 12"), "“12” isn't a name"),
      (list_of(pond, "Coot, \u{3164}"), "isn't a name"),
      (list_of(pond, "a".repeat(81)), "is too long"),
      (list_of("moon", "Coot"), "That habitat is no longer listed."),
      (list_of(pond, "Coot", "2027-03-02"), "That day hasn't come yet."),
      (list_of(pond, "Coot", "0027-02-01"), "Check the year."),
    ]
    for (bad, reason) in mistakes {
      expect ann.send(Server.outings.send(bad)) fails e and e.message.contains(reason)
      expect ann.send(Server.outings.correct(id, retyped(good, bad))) fails e
        and e.message.contains(reason)
    }

    _ = ann.send(Server.outings.send(Details {
      ..good,
      names: List.filled_by(500, i => "Moth {i}"),
    }))
  })
}

test "a correction can't keep a name that nobody has used, or keep too many" {
  play(() => {
    (_, ann, pond) = park_with_pond()
    moths = Details { ..list_of(pond, ""), names: List.filled_by(500, i => "Moth {i}") }
    (id, was) = (ann.send(Server.outings.send(moths)), as_saved(moths))
    _ = send_list(ann, pond, "Coot")
    (line, reason) = each(
      (Line.kept("dodo"), "Nobody has used that name."),
      (Line.kept("coot"), "A list can have up to 500 species."),
      (Line.added("Coot"), "A list can have up to 500 species."),
    )
    change = Edit.of(was, Written { ..was, names: was.names + [line] })
    expect ann.send(Server.outings.correct(id, change)) fails e and e.message == reason
  })
}

test "the longest name is accepted in any script" {
  play(() => {
    (_, ann, pond) = park_with_pond()
    for letter in ["a", "𠮷", "닭", "ΐ"] {
      name = letter.repeat(80)
      expect saved_list(ann, send_list(ann, pond, name)).names == [name]
    }
  })
}

test "a day is accepted once it has begun somewhere" {
  play(() => {
    (_, ann, pond) = park_with_pond()
    wait(1h)
    _ = send_list(ann, pond, "Coot", "2027-03-02")
    expect send_list(ann, pond, "Coot", "2027-03-03") fails e and e.field == "day"
  })
}

test "another volunteer can't open, correct or delete a list, and a leader can" {
  play(() => {
    (leader, ann, pond) = park_with_pond()
    (sent, id) = (list_of(pond, "Coot"), send_list(ann, pond, "Coot"))
    corrected = list_of(pond, "Moorhen")
    (bo, correction) = (joined("bo"), Server.outings.correct(id, retyped(sent, corrected)))
    expect bo.send(Server.outings.details(id)) fails e and e.kind is :forbidden
    expect bo.send(correction) fails e and e.kind is :forbidden
    expect bo.send(Server.outings.delete(id, Seen.of(as_saved(sent)))) fails e
      and e.kind is :forbidden
    expect anonymous().send(correction) fails e and e.kind is :signed_out

    expect leader.send(correction) == as_saved(corrected)
    expect saved_list(ann, id) == corrected
    leader.send(Server.outings.delete(id, Seen.of(as_saved(corrected))))
    expect ann.send(correction) fails e and e.message == "That list has been deleted."
  })
}

test "a screen that's behind can't overwrite or delete someone's correction" {
  play(() => {
    (leader, ann, pond) = park_with_pond()
    (sent, id) = (list_of(pond, "Coot"), send_list(ann, pond, "Coot"))
    _ = ann.send(Server.outings.correct(id, retyped(sent, list_of(pond, "Coot, Teal"))))
    expect leader.send(Server.outings.correct(id, retyped(sent, list_of(pond, "Moorhen")))) fails e
      and e.code == "changed_elsewhere"
    expect leader.send(Server.outings.delete(id, Seen.of(as_saved(sent)))) fails e
      and e.code == "changed_elsewhere"
  })
}

test "a respelling doesn't stop a list from being deleted" {
  play(() => {
    (leader, ann, pond) = park_with_pond()
    id = send_list(ann, pond, "grey heron")
    seen = Seen.of(ann.send(Server.outings.details(id)))
    rename_species(leader, "grey heron", "Grey heron")
    ann.send(Server.outings.delete(id, seen))
    expect ann.send(Server.logbook.entries()).is_empty()
  })
}

test "a list that's sent again after a restart is the same outing" {
  play(() => {
    (_, ann, pond) = park_with_pond()
    same_call = ann.with_header("idempotency-key", "first-list")
    id = send_list(same_call, pond, "Coot")
    kill()
    start([])
    expect send_list(same_call, pond, "Coot") == id
    expect saved_list(ann, id).names == ["Coot"]
  })
}

test "a list is saved whole and once, even if the server crashes or its disk fails" {
  set_time_limit(2m)
  play(() => {
    (_, ann, pond) = park_with_pond()
    same_call = ann.with_header("idempotency-key", "first-list")
    sending = Server.outings.send(list_of(pond, "Coot, Teal"))
    _ = simulate(() => same_call.post_call(sending))
    _ = same_call.send(sending)
    expect ann.send(Server.logbook.entries()).map(entry => entry.species) == [2]
  })
}
