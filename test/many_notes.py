#!/usr/bin/env python3
"""Downloads a spreadsheet whose notes come to 400 MB, which is more than a request may hold.

Its rows have to be those of the same park with no notes, even though a list is deleted while it's
being sent. It prints how long each download takes.
"""
import csv
import gzip
import io
import time

from client import Client, leader_of_new_server, longest_names

OUTINGS, LISTS_IN_LAST = 50, 51
NAMES = longest_names()


def send_lists(client):
    """Returns the ids of each outing's lists, which have no notes yet."""
    pond = client.add_habitat()
    outings = [[client.send_list(pond, NAMES)] for _ in range(OUTINGS)]
    last = outings[-1]
    last += [client.send_list(pond, NAMES, alongside=last[0]) for _ in range(1, LISTS_IN_LAST)]
    return outings


def longest_notes(list_id):
    return f'{list_id}, "here"\n'.ljust(2_000, "🦆")


def signed_note(list_id):
    return "Survey leader: " + longest_notes(list_id).replace("\n", "\n  ")


def write_notes(client, list_id):
    was = client.call("outings/details", id=list_id)
    change = {"was": was, "now": {**was, "notes": longest_notes(list_id)}}
    client.call("outings/correct", id=list_id, change=change)


def rows_in(file):
    return csv.reader(io.TextIOWrapper(file, encoding="utf-8-sig", newline=""))


csv.field_size_limit(1 << 20)
with leader_of_new_server() as leader:
    outings = send_lists(leader)
    start = time.monotonic()
    heading, *plain = rows_in(gzip.open(leader.download()))
    print(f"with no notes: {time.monotonic() - start:.3f} s")
    assert len(plain) == OUTINGS * len(NAMES) and not any(row[6] for row in plain)

    for list_id in sum(outings, []):
        write_notes(leader, list_id)
    cells = ["\n".join(signed_note(it) for it in ids) for ids in outings]

    start = time.monotonic()
    noted = rows_in(leader.download())
    assert next(noted) == heading

    other_tab = Client()
    other_tab.headers = leader.headers
    other_tab.delete_list(outings[-1][-1])

    for row, was in zip(noted, plain, strict=True):
        assert row == was[:6] + [cells[int(was[0]) - 1]], row[:6]
    print(f"with notes: {time.monotonic() - start:.3f} s")
