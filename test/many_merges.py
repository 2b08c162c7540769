#!/usr/bin/env python3
"""Merges 1,000 slips into the species that are on 2,000 shared outings, and downloads the records.

A download has to take about as long as it did before the merges. It prints both times.
"""
import datetime
import gzip
import time

from client import leader_and_volunteers

SHARED, SOLO = 2_000, 25
MOTHS = [f"Moth {n}" for n in range(10, 50)]


def day(outing):
    return str(datetime.date(2010, 1, 1) + datetime.timedelta(days=outing))


def send_outings(pond, ann, bo):
    """Returns each slip, with the moth that was meant."""
    for outing in range(1, SHARED + 1):
        first = ann.send_list(pond, MOTHS, day(outing), "Windy")
        bo.send_list(pond, MOTHS, day(outing), "Windy", alongside=first)

    meant = {}
    for n in range(1, SOLO + 1):
        slips = {f"{moth} ({n})": moth for moth in MOTHS}
        ann.send_list(pond, list(slips), day(SHARED + n), "Windy")
        meant.update(slips)
    return meant


def expected(has_notes):
    """A row that has a semicolon has all its cells in quotes."""
    both, anns = ("Ann: Windy\nBo: Windy", "Ann: Windy") if has_notes else ("", "")
    lines = ["\ufeffOuting,Day,Habitat,Sent by,Species,Group,Field notes"]
    for n in range(1, SHARED + 1):
        lines += [f'"{n}","{day(n)}","Pond","Ann; Bo","{moth}","","{both}"' for moth in MOTHS]
    for n in range(SHARED + 1, SHARED + SOLO + 1):
        lines += [f"{n},{day(n)},Pond,Ann,{moth},,{anns}" for moth in MOTHS]
    return "".join(f"{line}\r\n" for line in lines).encode()


def seconds(client):
    start = time.monotonic()
    client.download().read()
    return time.monotonic() - start


with leader_and_volunteers("Ann", "Bo", "Cy") as (leader, ann, bo, cy):
    meant = send_outings(leader.add_habitat(), ann, bo)
    viewers = {"Cy": cy, "the leader": leader}
    before = {who: min(seconds(client) for _ in range(3)) for who, client in viewers.items()}
    for slip, moth in meant.items():
        leader.call("tidying/merge", dropped=slip.lower(), kept=moth.lower())

    assert gzip.open(cy.download()).read() == expected(has_notes=False)
    assert leader.download().read() == expected(has_notes=True)

    # Other scripts share the machine, and can only slow a download, so one quick one is enough.
    for who, client in viewers.items():
        tries = (seconds(client) for _ in range(40))
        after = next((it for it in tries if it < 1.5 * before[who]), None)
        assert after, f"merging slowed the download for {who}, from {before[who]:.3f} s"
        print(f"{who}: {before[who]:.3f} s, and {after:.3f} s after the merges")
