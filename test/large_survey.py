#!/usr/bin/env python3
"""Fills the built server with ten years' worth of lists, and checks its figures.

The expected figures are worked out here with exact fractions, so they share no code with the
server. It prints how long each screen's query takes.
"""
import datetime
import random
from collections import Counter
from fractions import Fraction

from client import leader_of_new_server, longest_names

HABITATS, OUTINGS, NAMES, MERGES = 8, 2_000, 2_000, 150


def send_outings(client, names):
    """Returns the species on each habitat's outings, in the order of their days.

    The first list is as large as can be, and every fourth outing has two.
    """
    outings = {client.add_habitat(f"Plot {n}"): [] for n in range(HABITATS)}
    weights = [1 / rank for rank in range(1, len(names) + 1)]
    for n in range(OUTINGS):
        habitat = random.choice(list(outings))
        found = random.choices(names, weights, k=50) if n else longest_names()
        day = datetime.date(2010, 1, 1) + datetime.timedelta(days=n // 2 * 4)
        first = client.send_list(habitat, found, str(day))
        outings[habitat].append(set(found))
        if n % 4 == 0:
            also = random.choices(names, weights, k=50)
            client.send_list(habitat, also, str(day), alongside=first)
            outings[habitat][-1].update(also)
    return outings


def merge_some(client, names, outings):
    in_use = sorted(set(names) & set().union(*sum(outings.values(), [])))[: 2 * MERGES]
    for _ in range(MERGES):
        dropped, kept = random.sample(in_use, 2)
        client.call("tidying/merge", dropped=dropped, kept=kept)
        in_use.remove(dropped)
        for found in sum(outings.values(), []):
            if dropped in found:
                found.remove(dropped)
                found.add(kept)


def expected(outings):
    seen_on, curve = Counter(), []
    for found in outings:
        seen_on.update(found)
        curve.append(len(seen_on))
    frequencies = Counter(seen_on.values())
    m, once, twice = len(outings), frequencies[1], frequencies[2]
    return {
        "counts": {"outings": m, "found": len(seen_on), "once": once, "twice": twice},
        "curve": curve,
        "unseen": Fraction(m - 1, m) * Fraction(once * (once - 1), 2 * (twice + 1)),
    }


def check(client):
    names = ["".join(random.choices("abcdefghij", k=12)) for _ in range(NAMES)]
    outings = send_outings(client, names)
    merge_some(client, names, outings)

    wanted = {habitat: expected(outings[habitat]) for habitat in outings}
    ranking = sorted(wanted, key=lambda habitat: -wanted[habitat]["unseen"])
    overview = client.call("progress/overview")
    assert overview["suggested"]["habitat"]["id"] == ranking[0]
    assert [progress["habitat"]["id"] for progress in overview["habitats"]] == ranking
    for habitat, progress in zip(ranking, overview["habitats"]):
        assert progress["counts"] == wanted[habitat]["counts"]
        assert progress["curve"] == wanted[habitat]["curve"]

    for query in ["progress/overview", "catalog/list", "logbook/entries", "review/queue"]:
        client.timed(query)


random.seed(1)
with leader_of_new_server() as leader:
    check(leader)
