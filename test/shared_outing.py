#!/usr/bin/env python3
"""Has two people send 300 lists in turn to one outing, each with the same 500 names.

Both have to be credited once with each species. It prints how long each call takes.
"""
import csv
import gzip
import time

from client import leader_and_volunteers

LISTS = 300
MOTHS = [f"Moth {n}" for n in range(100, 600)]

with leader_and_volunteers("Ann", "Bo") as (leader, ann, bo):
    pond = leader.add_habitat()
    first = ann.send_list(pond, MOTHS)
    for n in range(1, LISTS):
        [ann, bo][n % 2].send_list(pond, MOTHS, alongside=first)

    start = time.monotonic()
    _, *rows = csv.reader(gzip.open(leader.download(), "rt", encoding="utf-8-sig"))
    print(f"download: {time.monotonic() - start:.3f} s")
    assert [(row[4], row[3]) for row in rows] == [(moth, "Ann; Bo") for moth in MOTHS]

    latest = leader.timed("progress/overview")["latest"]
    assert [it["sighting"]["finders"] for it in latest] == [["Ann", "Bo"]] * 6
    assert leader.timed("catalog/profile", key="moth 599")["first"]["finders"] == ["Ann", "Bo"]
