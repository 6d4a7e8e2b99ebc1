#!/usr/bin/env python3
"""Starts the built server on data that has pairs of names which it would now refuse.

The release before that rule wrote earlier_data/. It has the terms "Dockers' union" and "Dockers’
union", each with one lapsed ruling, and two editors who are both named Eve.
"""
import pathlib
import shutil

from built_server import call, correction, is_refused, proposal, sign_in, signed_in, support_newest

CURLY = "Dockers’ union"


def replace_and_ratify(term_id):
    sign_in("chief")
    seen = {"term_id": term_id, "number": 1}
    call("posting/replace_wording", seen=seen, proposal=proposal("the dockers"))
    for person, status in [("eve", "provisional"), ("ed", "ratified")]:
        sign_in(person)
        assert support_newest(term_id) == status


shutil.copytree(pathlib.Path(__file__).parent / "earlier_data", "data")
with signed_in():
    terms = {entry["term"]: entry["id"] for entry in call("stylebook/entries")}
    assert list(terms) == ["Dockers' union", CURLY]
    curly = terms[CURLY]
    assert [card["dont_write"] for card in call("terms/detail", id=curly)["rulings"]] == [[]]
    assert is_refused("terms/correct", id=curly, change=correction(CURLY, "Dockers' union", "group"))
    call("terms/correct", id=curly, change=correction(CURLY, "Dockers’ Union", "group"))
    for term_id in terms.values():
        replace_and_ratify(term_id)

    assert call("account/rename", name={"was": "Eve", "now": "EVE"}) == "EVE"
    assert call("account/rename", name={"was": "EVE", "now": "Ed"}) == "Ed"
    assert is_refused("account/rename", name={"was": "Ed", "now": "Eve"})
