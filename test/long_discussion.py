#!/usr/bin/env python3
"""Gives the built server 3,000 terms with ten of the longest comments each, and times a search."""
from concurrent.futures import ThreadPoolExecutor

from built_server import call, proposal, read, signed_in

TERMS = 3000
COMMENTS = 10
LIMIT_SECONDS = 1

FILLER = "Her deputy, Šimon, says that it’s what the port calls it.\n" * 20


def name(number):
    return f"{'é' * 90} {number}"


def discuss(number):
    """The words to find are at the end of the term's last comment, so every text is read."""
    longest = proposal("é" * 160, guidance=FILLER[:500])
    term_id = call("posting/open_term", name=name(number), kind="place", proposal=longest)
    for ending in [""] * (COMMENTS - 1) + [f" Ask Harbor\nMaster {number}."]:
        text = (FILLER + ending)[-1000:]
        call("discussion/comment", id={"term_id": term_id, "number": 1}, text=text)


def search(typed):
    found = read("mentions/search", tries=5, limit_seconds=LIMIT_SECONDS, typed=typed)
    return [line["term"] for line in found["lines"]], found["more"]


with signed_in():
    with ThreadPoolExecutor(8) as pool:
        list(pool.map(discuss, reversed(range(TERMS))))
    assert search("harbor master") == ([name(number) for number in range(50)], TERMS - 50)
    assert search("harbor master 2999.") == ([name(2999)], 0)
    assert search(FILLER[:900] + "nobody") == ([], 0)
