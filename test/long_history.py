#!/usr/bin/env python3
"""Gives the built server one term with 3,000 rulings, from a shift of 20, and times its queries."""
import datetime
import time

from built_server import call, signed_in

RULINGS = 3000
CREW = 20

# Each takes about a tenth of this. Every open page has its queries run again every two seconds.
LIMIT_SECONDS = 0.75


def proposal(number, seconds):
    expiry = datetime.datetime.now(datetime.timezone.utc) + datetime.timedelta(seconds=seconds)
    # All the rulings but the first have the same list.
    listed = "\n".join(f"Spelling {i} of {min(number, 1)}" for i in range(20))
    expires_at = f"{expiry:%FT%T.%fZ}"
    texts = {"wording": f"Wording {number}", "dont_write": listed, "grounds": "The mayor says so."}
    return {**texts, "expires_at": expires_at}


def post_rulings():
    """Returns the term's id, once all its rulings but the first have lapsed."""
    for number in range(1, CREW):
        name = f"editor{number}"
        call("people/invite", name=name, email=f"{name}@example.com", shift="day")
    term_id = call("posting/open_term", name="The town", kind="place", proposal=proposal(0, 3600))
    for number in range(1, RULINGS):
        seen = {"term_id": term_id, "number": number}
        call("posting/replace_wording", seen=seen, proposal=proposal(number, 5))
    time.sleep(5)
    return term_id


def quickly(export, **arguments):
    """The best of three tries counts, since the machine may be busy."""
    times = []
    for _ in range(3):
        started = time.monotonic()
        result = call(export, **arguments)
        times.append(time.monotonic() - started)
    print(f"{export}: {min(times):.2f} s")
    assert min(times) < LIMIT_SECONDS, f"{export} took {min(times):.2f} s"
    return result


with signed_in():
    town = post_rulings()
    assert len(quickly("stylebook/entries")[0]["avoid"]) == 20 + RULINGS - 1
    assert len(quickly("terms/detail", id=town)["rulings"]) == RULINGS
    assert len(quickly("handover/open_rulings")) == 1
    assert len(quickly("handover/day_ahead")["tracks"]) == 1
    assert quickly("handover/count_awaiting_me") == 0
    assert len(quickly("changes/recent")) == 2 * RULINGS - 1
    assert quickly("mentions/search", typed="mayor")["more"] == RULINGS - 50

    # Every ruling that lists this has lapsed.
    freed = {**proposal(0, 3600), "wording": "Spelling 0 of 1"}
    started = time.monotonic()
    call("posting/open_term", name="The river", kind="place", proposal=freed)
    assert time.monotonic() - started < LIMIT_SECONDS
