#!/usr/bin/env python3
"""Starts the built server on names that differ only by a Turkish i, a blank or a control character.

The release before those counted as one wrote earlier_lookalikes/. It has the terms and the people
below, and each term has one ratified ruling.
"""
import pathlib
import shutil

from built_server import call, correction, is_refused, proposal, sign_in, signed_in, support_newest

TERMS = [
    ("Şanlıurfa", "Şanlıurfa", []),
    ("ŞANLIURFA", "Urfa", ["ŞANLIURFA"]),
    ("Harbor", "Varnek", ["Varnek\u2800", "\x02"]),
    ("Harbor\u2800", "\u2800", []),
    ("Harbor\x01", "\x01", []),
    ("\u2800", "Orla", []),
]
PEOPLE = {"eve": "Işık", "ed": "IŞIK", "omar": "Işık\u2800", "rita": "\x01"}

shutil.copytree(pathlib.Path(__file__).parent / "earlier_lookalikes", "data")
with signed_in():
    entries = call("stylebook/entries")
    assert [(entry["term"], entry["wording"], entry["avoid"]) for entry in entries] == TERMS
    ids = {entry["term"]: entry["id"] for entry in entries}

    town = proposal("the town")
    for name, term_id in ids.items():
        assert call("terms/correct", id=term_id, change=correction(name, name, "place"))["name"] == name
        call("posting/replace_wording", seen={"term_id": term_id, "number": 1}, proposal=town)

    capitals = ids["ŞANLIURFA"]
    assert is_refused("terms/correct", id=capitals, change=correction("ŞANLIURFA", "Şanlıurfa"))
    assert is_refused("posting/open_term", name="Şanliurfa", kind="place", proposal=town)
    call("terms/correct", id=capitals, change=correction("ŞANLIURFA", "Urfa province"))

    for person, status in [("ed", "provisional"), ("omar", "ratified")]:
        sign_in(person)
        for term_id in ids.values():
            assert support_newest(term_id) == status

    for person, name in PEOPLE.items():
        sign_in(person)
        assert call("account/me")["name"] == name
        assert call("account/rename", name={"was": name, "now": person}) == person
