#!/usr/bin/env python3
"""Gives the built server one term with 3,000 rulings, from a shift of 20, and times its queries."""
import time

from built_server import call, proposal, read, signed_in, timed

RULINGS = 3000
CREW = 20

# Each takes about a tenth of this. Every open page has its queries run again every two seconds.
LIMIT_SECONDS = 0.75
QUICKLY = {"tries": 3, "limit_seconds": LIMIT_SECONDS}


def ruling(number, seconds):
    # All the rulings but the first have the same list.
    listed = "\n".join(f"Spelling {i} of {min(number, 1)}" for i in range(20))
    return proposal(f"Wording {number}", seconds, dont_write=listed, grounds="The mayor says so.")


def post_rulings():
    """Returns the term's id, once all its rulings but the first have lapsed."""
    for number in range(1, CREW):
        name = f"editor{number}"
        call("people/invite", name=name, email=f"{name}@example.com", shift="day")
    term_id = call("posting/open_term", name="The town", kind="place", proposal=ruling(0, 3600))
    for number in range(1, RULINGS):
        seen = {"term_id": term_id, "number": number}
        call("posting/replace_wording", seen=seen, proposal=ruling(number, 5))
    time.sleep(5)
    return term_id


with signed_in():
    town = post_rulings()
    assert len(read("stylebook/entries", **QUICKLY)[0]["avoid"]) == 20 + RULINGS - 1
    assert len(read("terms/detail", id=town, **QUICKLY)["rulings"]) == RULINGS
    assert len(read("handover/open_rulings", **QUICKLY)) == 1
    assert len(read("handover/day_ahead", **QUICKLY)["tracks"]) == 1
    assert read("handover/count_awaiting_me", **QUICKLY) == 0
    assert len(read("changes/recent", **QUICKLY)) == 2 * RULINGS - 1
    assert read("mentions/search", typed="mayor", **QUICKLY)["more"] == RULINGS - 50

    # Every ruling that lists this has lapsed.
    freed = {**ruling(0, 3600), "wording": "Spelling 0 of 1"}
    _, seconds = timed("posting/open_term", name="The river", kind="place", proposal=freed)
    assert seconds < LIMIT_SECONDS
