#!/usr/bin/env python3
"""Gives the built server 3,000 terms of the longest text, and reads each screen's data back."""
import datetime
import json
import os
import subprocess
import time
import urllib.request

TERMS = 3000
URL = os.environ["URL"].rstrip("/")
CHIEF = {"email": "chief@example.com", "password": "a-long-password"}
browser = urllib.request.build_opener(urllib.request.HTTPCookieProcessor())


def call(export, **arguments):
    headers = {"content-type": "application/json", "origin": URL}
    body = json.dumps(arguments).encode()
    with browser.open(urllib.request.Request(f"{URL}/_calls/{export}", body, headers)) as reply:
        return json.load(reply)


def fill_stylebook():
    call("account/sign_in", **CHIEF)
    call("people/set_shift", id=call("people/list")[0]["id"], shift="day")
    tomorrow = datetime.datetime.now(datetime.timezone.utc) + datetime.timedelta(days=1)
    proposal = {"wording": "é" * 160, "guidance": "é" * 500, "expires_at": f"{tomorrow:%FT%TZ}"}
    for number in range(TERMS):
        call("posting/open_term", name=f"{number:0100}", kind="place", proposal=proposal)


def timed(export):
    started = time.monotonic()
    result = call(export)
    print(f"{export}: {time.monotonic() - started:.2f} s")
    return result


settings = {**os.environ, "ADMIN_EMAIL": CHIEF["email"], "ADMIN_PASSWORD": CHIEF["password"]}
with subprocess.Popen([os.environ["PROGRAM"]], env=settings, stdout=subprocess.PIPE) as server:
    try:
        assert server.stdout.readline().startswith(b"ready")
        fill_stylebook()
        assert len(timed("stylebook/entries")) == TERMS
        assert len(timed("handover/open_rulings")) == TERMS
        assert len(timed("handover/day_ahead")["tracks"]) == TERMS
        assert len(timed("changes/recent")) == TERMS
        assert timed("handover/count_awaiting_me") == 0
    finally:
        server.terminate()
