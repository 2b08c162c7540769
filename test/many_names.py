#!/usr/bin/env python3
"""Sends the longest lists with no name twice, as anyone who has joined can.

No screen's query may take much more than five times as long for five times the names.
"""
import random
import string
import time

from client import leader_of_new_server


def word():
    return "".join(random.choices(string.ascii_lowercase, k=8))


SHAPES = {
    "plain": lambda: f"{word()} {word()}",
    "the same but for the middle": lambda: f"{'a' * 36}{word()}{'z' * 36}",
    "many words": lambda: word() + " a" * 36,
}


def seconds(client, query, arguments):
    """The best of three, since other scripts share the machine."""
    times = []
    for _ in range(3):
        start = time.monotonic()
        client.call(query, **arguments)
        times.append(time.monotonic() - start)
    return min(times)


def check_growth(client, habitat, shape):
    def send_lists(count):
        lists = [[SHAPES[shape]() for _ in range(500)] for _ in range(count)]
        return [client.send_list(habitat, names) for names in lists]

    list_ids = send_lists(8)
    queries = {
        "catalog/list": {},
        "catalog/profile": {"key": client.call("catalog/list")[0]["species"]["key"]},
        "logbook/entries": {},
        "logbook/report": {"id": list_ids[-1]},
        "progress/overview": {},
        "progress/report": {"id": habitat},
        "review/queue": {},
    }
    before = {query: seconds(client, query, arguments) for query, arguments in queries.items()}
    list_ids += send_lists(32)
    for query, arguments in queries.items():
        after = seconds(client, query, arguments)
        assert after < 12 * before[query] + 1, (shape, query, before[query], after)

    for list_id in list_ids:
        client.delete_list(list_id)


def check_queue(client, habitat):
    client.send_list(habitat, ["Zebra spider", "Zebra spidre"])
    for _ in range(200):
        client.send_list(habitat, [f"{word()} {word()}" for _ in range(500)])

    queue = client.call("review/queue")
    assert queue["total"] == 100_002
    assert queue["first"][0]["lookalike"]["species"]["name"] == "Zebra spider"


random.seed(1)
with leader_of_new_server() as leader:
    pond = leader.add_habitat()
    for shape in SHAPES:
        check_growth(leader, pond, shape)
    check_queue(leader, pond)
