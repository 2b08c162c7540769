#!/usr/bin/env python3
"""Builds two outings of thousands of lists, of which 200 are as large as can be, and combines them.

It prints how long each call takes.
"""
import time

from client import leader_of_new_server

LISTS, LARGEST = 2_000, 100


def timed(client, export, **arguments):
    start = time.monotonic()
    reply = client.call(export, **arguments)
    print(f"{export}: {time.monotonic() - start:.3f} s")
    return reply


def send_outing(client, habitat, letter):
    """Returns its lists' ids. All that the two outings have in common is Coot."""
    sent = {"habitat_id": habitat, "day": "2020-01-01", "names": ["Coot"], "notes": ""}
    ids = [client.call("outings/send", sent=sent)]
    for n in range(1, LISTS):
        longest = [f"{letter}{n:03}{i:03}" + "蛾" * 73 for i in range(500 if n <= LARGEST else 0)]
        ids.append(client.join(ids[-1], {**sent, "names": longest or ["Coot"]}))
    return ids


with leader_of_new_server() as leader:
    details = {"name": "Pond", "directions": "", "is_closed": False}
    pond = leader.call("habitats/add", details=details)
    ids = send_outing(leader, pond, "a") + send_outing(leader, pond, "b")
    kept, other = timed(leader, "sharing/on_day", habitat_id=pond, day="2020-01-01")
    timed(leader, "sharing/combine", kept=kept["roster"], other=other["roster"])
    shown = timed(leader, "sharing/placement", id=ids[0])
    timed(leader, "sharing/separate", id=ids[0], **{"from": shown["own"]})
    shown = leader.call("sharing/placement", id=ids[0])
    rosters = {"from": shown["own"], "to": shown["others"][0]["roster"]}
    timed(leader, "sharing/move", id=ids[0], **rosters)

with leader_of_new_server() as leader:
    found = 2 * LARGEST * 500 + 1
    counts = timed(leader, "progress/overview")["habitats"][0]["counts"]
    assert counts == {"outings": 1, "found": found, "once": found, "twice": 0}
    [entry] = timed(leader, "logbook/entries")
    whole = timed(leader, "logbook/outing", party=entry["party"])
    assert [it["id"] for it in whole["lists"]] == ids and len(whole["finds"]) == found
