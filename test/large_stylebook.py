#!/usr/bin/env python3
"""Gives the built server 3,000 terms of the longest text, and reads each screen's data back."""
import datetime
import statistics
import time

from built_server import call, is_refused, signed_in

TERMS = 3000

# A post takes a few milliseconds. Comparing it with every saved spelling would take far longer.
POST_LIMIT_SECONDS = 0.1


def spellings(number):
    """Every term lists the first ten, and the rest are its own."""
    return [f"{i:é>160}" for i in range(10)] + [f"{number}.{i}".rjust(160, "é") for i in range(10)]


def fill_stylebook():
    tomorrow = datetime.datetime.now(datetime.timezone.utc) + datetime.timedelta(days=1)
    proposal = {"wording": "é" * 160, "guidance": "é" * 500, "expires_at": f"{tomorrow:%FT%TZ}"}
    times = []
    for number in range(TERMS):
        proposal["dont_write"] = "\n".join(spellings(number))
        started = time.monotonic()
        call("posting/open_term", name=f"{number:0100}", kind="place", proposal=proposal)
        times.append(time.monotonic() - started)
    typical = statistics.median(times[-100:])
    print(f"posting/open_term: {typical:.3f} s")
    assert typical < POST_LIMIT_SECONDS

    for clash in [{"wording": spellings(7)[-1]}, {"dont_write": proposal["wording"]}]:
        clashing = {**proposal, "wording": "new", "dont_write": "", **clash}
        assert is_refused("posting/open_term", name="new", kind="place", proposal=clashing)


def timed(export, **arguments):
    started = time.monotonic()
    result = call(export, **arguments)
    print(f"{export}: {time.monotonic() - started:.2f} s")
    return result


with signed_in():
    fill_stylebook()
    assert [entry["avoid"] for entry in timed("stylebook/entries")] == [
        spellings(number) for number in range(TERMS)
    ]
    assert len(timed("handover/open_rulings")) == TERMS
    assert len(timed("handover/day_ahead")["tracks"]) == TERMS
    assert len(timed("changes/recent")) == TERMS
    assert timed("handover/count_awaiting_me") == 0
    assert timed("mentions/search", typed="E" * 500)["more"] == TERMS - 50
