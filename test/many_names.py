#!/usr/bin/env python3
"""Sends 200 of the longest lists, with no name twice, as anyone who has joined can."""
import random
import string

from client import leader_of_new_server


def word():
    return "".join(random.choices(string.ascii_lowercase, k=8))


def send(client, habitat, names):
    sent = {"habitat_id": habitat, "day": "2020-01-01", "names": names, "notes": ""}
    return client.call("outings/send", sent=sent)


def check(client):
    details = {"name": "Pond", "directions": "", "is_closed": False}
    habitat = client.call("habitats/add", details=details)
    send(client, habitat, ["Zebra spider", "Zebra spidre"])
    for _ in range(200):
        send(client, habitat, [f"{word()} {word()}" for _ in range(500)])

    queue = client.call("review/queue")
    assert queue["total"] == 100_002
    assert queue["first"][0]["lookalike"]["species"]["name"] == "Zebra spidre"


random.seed(1)
with leader_of_new_server() as leader:
    check(leader)
