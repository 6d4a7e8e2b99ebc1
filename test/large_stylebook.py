#!/usr/bin/env python3
"""Gives the built server 3,000 terms of the longest text, and reads each screen's data back."""
import statistics

from built_server import is_refused, proposal, read, signed_in, timed

TERMS = 3000
WORDING = "é" * 160

# A post takes a few milliseconds. Comparing it with every saved spelling would take far longer.
POST_LIMIT_SECONDS = 0.1


def spellings(number):
    """Every term lists the first ten, and the rest are its own."""
    return [f"{i:é>160}" for i in range(10)] + [f"{number}.{i}".rjust(160, "é") for i in range(10)]


def fill_stylebook():
    times = []
    for number in range(TERMS):
        longest = proposal(WORDING, guidance="é" * 500, dont_write="\n".join(spellings(number)))
        _, seconds = timed("posting/open_term", name=f"{number:0100}", kind="place", proposal=longest)
        times.append(seconds)
    typical = statistics.median(times[-100:])
    print(f"posting/open_term: {typical:.3f} s")
    assert typical < POST_LIMIT_SECONDS

    for clashing in [proposal(spellings(7)[-1]), proposal("new", dont_write=WORDING)]:
        assert is_refused("posting/open_term", name="new", kind="place", proposal=clashing)


with signed_in():
    fill_stylebook()
    assert [entry["avoid"] for entry in read("stylebook/entries")] == [
        spellings(number) for number in range(TERMS)
    ]
    assert len(read("handover/open_rulings")) == TERMS
    assert len(read("handover/day_ahead")["tracks"]) == TERMS
    assert len(read("changes/recent")) == TERMS
    assert read("handover/count_awaiting_me") == 0
    assert read("mentions/search", typed="E" * 500)["more"] == TERMS - 50
