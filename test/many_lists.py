#!/usr/bin/env python3
"""Clears an account of thousands of lists, of which 300 are as large as can be."""
from client import leader_of_new_server, longest_names

LISTS, LARGEST = 5_000, 300


def lists_by_address(client):
    return {person["email"]: person["lists"] for person in client.call("people/list")}


with leader_of_new_server("stranger@example.com") as stranger:
    pond = stranger.add_habitat()
    for n in range(LISTS):
        names = longest_names() if n < LARGEST else [f"Junk {n}"]
        stranger.send_list(pond, names, notes="蛾" * 2_000)
    stranger_id = stranger.call("people/list")[0]["id"]

with leader_of_new_server() as leader:
    kept = leader.send_list(pond, ["Coot"])
    assert lists_by_address(leader) == {"stranger@example.com": LISTS, "leader@example.com": 1}
    leader.call("people/set_disabled", id=stranger_id, is_disabled=True)
    leader.timed("outings/delete_all_by", author_id=stranger_id, shown=LISTS)

with leader_of_new_server() as leader:
    assert lists_by_address(leader) == {"stranger@example.com": 0, "leader@example.com": 1}
    assert [entry["party"] for entry in leader.call("logbook/entries")] == [kept]
