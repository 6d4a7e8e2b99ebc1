#!/usr/bin/env python3
"""Starts the built server on data that has pairs of names which it would now refuse.

The release before that rule wrote earlier_data/. It has the terms "Dockers' union" and "Dockers’
union", each with one lapsed ruling, and two editors who are both named Eve.
"""
import datetime
import pathlib
import shutil

from built_server import CHIEF, call, is_refused, signed_in

EDITORS = ["eve@example.com", "ed@example.com"]


def sign_in(email):
    call("account/sign_in", email=email, password=CHIEF["password"])


def replace_and_ratify(term_id):
    tomorrow = datetime.datetime.now(datetime.timezone.utc) + datetime.timedelta(days=1)
    proposal = {"wording": "the dockers", "expires_at": f"{tomorrow:%FT%TZ}"}
    sign_in(CHIEF["email"])
    call("posting/replace_wording", seen={"term_id": term_id, "number": 1}, proposal=proposal)
    for email, status in zip(EDITORS, ["provisional", "ratified"]):
        sign_in(email)
        ballot = call("terms/detail", id=term_id)["rulings"][0]["my_vote"]["ballot"]
        assert call("voting/support", seen=ballot, agreed_to=ballot) == status


def correction(name):
    was = {"name": "Dockers’ union", "kind": "group"}
    return {"was": was, "now": {"name": name, "kind": "other"}}


shutil.copytree(pathlib.Path(__file__).parent / "earlier_data", "data")
with signed_in():
    terms = {entry["term"]: entry["id"] for entry in call("stylebook/entries")}
    assert list(terms) == ["Dockers' union", "Dockers’ union"]
    curly = terms["Dockers’ union"]
    assert [card["dont_write"] for card in call("terms/detail", id=curly)["rulings"]] == [[]]
    assert is_refused("terms/correct", id=curly, change=correction("Dockers' union"))
    call("terms/correct", id=curly, change=correction("Dockers’ Union"))
    for term_id in terms.values():
        replace_and_ratify(term_id)

    assert call("account/rename", name={"was": "Eve", "now": "EVE"}) == "EVE"
    assert call("account/rename", name={"was": "EVE", "now": "Ed"}) == "Ed"
    assert is_refused("account/rename", name={"was": "Ed", "now": "Eve"})
