#!/usr/bin/env python3
"""Fills the built server with ten years' worth of lists, and checks its figures.

The expected figures are worked out here with exact fractions, so they share no code with the
server. It prints how long each screen's query takes.
"""
import datetime
import random
import time
from collections import Counter
from fractions import Fraction

from client import leader_of_new_server

HABITATS, OUTINGS, NAMES, MERGES = 8, 2_000, 2_000, 150


def send_lists(client, names):
    """Returns the species on each habitat's outings, in the order of their days.

    The first list is as large as can be, and every fourth outing has two.
    """
    details = {"directions": "", "is_closed": False}
    lists = {
        client.call("habitats/add", details={**details, "name": f"Plot {n}"}): []
        for n in range(HABITATS)
    }
    weights = [1 / rank for rank in range(1, len(names) + 1)]
    largest = [f"{n:03}" + "蛾" * 77 for n in range(500)]
    for n in range(OUTINGS):
        habitat = random.choice(list(lists))
        found = random.choices(names, weights, k=50) if n else largest
        day = datetime.date(2010, 1, 1) + datetime.timedelta(days=n // 2 * 4)
        sent = {"habitat_id": habitat, "day": str(day), "names": found, "notes": ""}
        first = client.call("outings/send", sent=sent)
        lists[habitat].append(set(found))
        if n % 4 == 0:
            also = random.choices(names, weights, k=50)
            client.join(first, {**sent, "names": also})
            lists[habitat][-1].update(also)
    return lists


def merge_some(client, names, lists):
    in_use = sorted(set(names) & set().union(*sum(lists.values(), [])))[: 2 * MERGES]
    for _ in range(MERGES):
        dropped, kept = random.sample(in_use, 2)
        client.call("tidying/merge", dropped=dropped, kept=kept)
        in_use.remove(dropped)
        for found in sum(lists.values(), []):
            if dropped in found:
                found.remove(dropped)
                found.add(kept)


def expected(lists):
    seen_on, curve = Counter(), []
    for found in lists:
        seen_on.update(found)
        curve.append(len(seen_on))
    frequencies = Counter(seen_on.values())
    m, once, twice = len(lists), frequencies[1], frequencies[2]
    return {
        "counts": {"outings": m, "found": len(seen_on), "once": once, "twice": twice},
        "curve": curve,
        "unseen": Fraction(m - 1, m) * Fraction(once * (once - 1), 2 * (twice + 1)),
    }


def check(client):
    names = ["".join(random.choices("abcdefghij", k=12)) for _ in range(NAMES)]
    lists = send_lists(client, names)
    merge_some(client, names, lists)

    wanted = {habitat: expected(lists[habitat]) for habitat in lists}
    ranking = sorted(wanted, key=lambda habitat: -wanted[habitat]["unseen"])
    overview = client.call("progress/overview")
    assert overview["suggested"]["habitat"]["id"] == ranking[0]
    assert [progress["habitat"]["id"] for progress in overview["habitats"]] == ranking
    for habitat, progress in zip(ranking, overview["habitats"]):
        assert progress["counts"] == wanted[habitat]["counts"]
        assert progress["curve"] == wanted[habitat]["curve"]

    for query in ["progress/overview", "catalog/list", "logbook/entries", "review/queue"]:
        start = time.monotonic()
        client.call(query)
        print(f"{query}: {time.monotonic() - start:.3f} s")


random.seed(1)
with leader_of_new_server() as leader:
    check(leader)
