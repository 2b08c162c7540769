#!/usr/bin/env python3
"""Clears an account of thousands of lists, of which 300 are as large as can be."""
import time

from client import leader_of_new_server

LISTS, LARGEST = 5_000, 300


def send(client, habitat, names, notes=""):
    sent = {"habitat_id": habitat, "day": "2020-01-01", "names": names, "notes": notes}
    return client.call("outings/send", sent=sent)


def lists_by_address(client):
    return {person["email"]: person["lists"] for person in client.call("people/list")}


with leader_of_new_server("stranger@example.com") as stranger:
    details = {"name": "Pond", "directions": "", "is_closed": False}
    pond = stranger.call("habitats/add", details=details)
    longest = [f"{n:03}" + "蛾" * 77 for n in range(500)]
    for n in range(LISTS):
        send(stranger, pond, longest if n < LARGEST else [f"Junk {n}"], "蛾" * 2_000)
    stranger_id = stranger.call("people/list")[0]["id"]

with leader_of_new_server() as leader:
    kept = send(leader, pond, ["Coot"])
    assert lists_by_address(leader) == {"stranger@example.com": LISTS, "leader@example.com": 1}
    leader.call("people/set_disabled", id=stranger_id, is_disabled=True)
    start = time.monotonic()
    leader.call("outings/delete_all_by", author_id=stranger_id, shown=LISTS)
    print(f"outings/delete_all_by: {time.monotonic() - start:.3f} s")

with leader_of_new_server() as leader:
    assert lists_by_address(leader) == {"stranger@example.com": 0, "leader@example.com": 1}
    assert [entry["party"] for entry in leader.call("logbook/entries")] == [kept]
