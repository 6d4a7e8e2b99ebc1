#!/usr/bin/env python3
"""Starts the built server on names that differ only by a Turkish i, a blank or a control character.

The release before those counted as one wrote earlier_lookalikes/. It has the terms and the people
below, and each term has one ratified ruling.
"""
import datetime
import pathlib
import shutil

from built_server import CHIEF, call, is_refused, signed_in

TERMS = [
    ("Şanlıurfa", "Şanlıurfa", []),
    ("ŞANLIURFA", "Urfa", ["ŞANLIURFA"]),
    ("Harbor", "Varnek", ["Varnek\u2800", "\x02"]),
    ("Harbor\u2800", "\u2800", []),
    ("Harbor\x01", "\x01", []),
    ("\u2800", "Orla", []),
]
PEOPLE = {"eve": "Işık", "ed": "IŞIK", "omar": "Işık\u2800", "rita": "\x01"}


def sign_in(person):
    call("account/sign_in", email=f"{person}@example.com", password=CHIEF["password"])


def correction(was, now, kind="other"):
    return {"was": {"name": was, "kind": kind}, "now": {"name": now, "kind": "other"}}


shutil.copytree(pathlib.Path(__file__).parent / "earlier_lookalikes", "data")
with signed_in():
    entries = call("stylebook/entries")
    assert [(entry["term"], entry["wording"], entry["avoid"]) for entry in entries] == TERMS
    ids = {entry["term"]: entry["id"] for entry in entries}

    tomorrow = datetime.datetime.now(datetime.timezone.utc) + datetime.timedelta(days=1)
    proposal = {"wording": "the town", "expires_at": f"{tomorrow:%FT%TZ}"}
    for name, term_id in ids.items():
        assert call("terms/correct", id=term_id, change=correction(name, name, "place"))["name"] == name
        call("posting/replace_wording", seen={"term_id": term_id, "number": 1}, proposal=proposal)

    capitals = ids["ŞANLIURFA"]
    assert is_refused("terms/correct", id=capitals, change=correction("ŞANLIURFA", "Şanlıurfa"))
    assert is_refused("posting/open_term", name="Şanliurfa", kind="place", proposal=proposal)
    call("terms/correct", id=capitals, change=correction("ŞANLIURFA", "Urfa province"))

    for person, status in [("ed", "provisional"), ("omar", "ratified")]:
        sign_in(person)
        for term_id in ids.values():
            ballot = call("terms/detail", id=term_id)["rulings"][0]["my_vote"]["ballot"]
            assert call("voting/support", seen=ballot, agreed_to=ballot) == status

    for person, name in PEOPLE.items():
        sign_in(person)
        assert call("account/me")["name"] == name
        assert call("account/rename", name={"was": name, "now": person}) == person
