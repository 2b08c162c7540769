#!/usr/bin/env python3
"""Builds two outings of thousands of lists, of which 200 are as large as can be, and combines them.

It prints how long each call takes.
"""
from client import DAY, leader_of_new_server, longest_names

LISTS, LARGEST = 2_000, 100


def send_outing(client, habitat, letter):
    """Returns its lists' ids. All that the two outings have in common is Coot."""
    ids = [client.send_list(habitat, ["Coot"])]
    for n in range(1, LISTS):
        names = longest_names(f"{letter}{n:03}") if n <= LARGEST else ["Coot"]
        ids.append(client.send_list(habitat, names, alongside=ids[-1]))
    return ids


with leader_of_new_server() as leader:
    pond = leader.add_habitat()
    ids = send_outing(leader, pond, "a") + send_outing(leader, pond, "b")
    kept, other = leader.timed("sharing/on_day", habitat_id=pond, day=DAY)
    leader.timed("sharing/combine", kept=kept["roster"], other=other["roster"])
    shown = leader.timed("sharing/placement", id=ids[0])
    leader.timed("sharing/separate", id=ids[0], **{"from": shown["own"]})
    shown = leader.call("sharing/placement", id=ids[0])
    rosters = {"from": shown["own"], "to": shown["others"][0]["roster"]}
    leader.timed("sharing/move", id=ids[0], **rosters)

with leader_of_new_server() as leader:
    found = 2 * LARGEST * 500 + 1
    counts = leader.timed("progress/overview")["habitats"][0]["counts"]
    assert counts == {"outings": 1, "found": found, "once": found, "twice": 0}
    [entry] = leader.timed("logbook/entries")
    whole = leader.timed("logbook/outing", party=entry["party"])
    assert [it["id"] for it in whole["lists"]] == ids and len(whole["finds"]) == found
