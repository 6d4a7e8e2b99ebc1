#!/usr/bin/env python3
"""Gives the built server 3,000 terms of the longest text, and reads each screen's data back."""
import datetime
import time

from built_server import call, signed_in

TERMS = 3000


def fill_stylebook():
    tomorrow = datetime.datetime.now(datetime.timezone.utc) + datetime.timedelta(days=1)
    proposal = {"wording": "é" * 160, "guidance": "é" * 500, "expires_at": f"{tomorrow:%FT%TZ}"}
    for number in range(TERMS):
        call("posting/open_term", name=f"{number:0100}", kind="place", proposal=proposal)


def timed(export):
    started = time.monotonic()
    result = call(export)
    print(f"{export}: {time.monotonic() - started:.2f} s")
    return result


with signed_in():
    fill_stylebook()
    assert len(timed("stylebook/entries")) == TERMS
    assert len(timed("handover/open_rulings")) == TERMS
    assert len(timed("handover/day_ahead")["tracks"]) == TERMS
    assert len(timed("changes/recent")) == TERMS
    assert timed("handover/count_awaiting_me") == 0
