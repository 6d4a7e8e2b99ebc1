"""What the scripts share: the built server, a chief who is on the day shift, and ways to call it."""
import contextlib
import datetime
import json
import math
import os
import subprocess
import time
import urllib.error
import urllib.request

URL = os.environ["URL"].rstrip("/")
PASSWORD = "a-long-password"  # Everyone in the earlier releases' data has this one too.
browser = urllib.request.build_opener(urllib.request.HTTPCookieProcessor())


def call(export, **arguments):
    headers = {"content-type": "application/json", "origin": URL}
    body = json.dumps(arguments).encode()
    with browser.open(urllib.request.Request(f"{URL}/_calls/{export}", body, headers)) as reply:
        return json.load(reply)


def is_refused(export, **arguments):
    try:
        call(export, **arguments)
    except urllib.error.HTTPError as error:
        assert error.code == 400, error
        return True
    return False


def timed(export, tries=1, **arguments):
    """Returns the reply and its seconds. The best try counts, since the machine may be busy."""
    times = []
    for _ in range(tries):
        started = time.monotonic()
        reply = call(export, **arguments)
        times.append(time.monotonic() - started)
    return reply, min(times)


def read(export, tries=1, limit_seconds=math.inf, **arguments):
    """Returns a query's reply, and prints its time, which has to be under any limit."""
    reply, seconds = timed(export, tries, **arguments)
    print(f"{export}: {seconds:.2f} s")
    assert seconds < limit_seconds, f"{export} took {seconds:.2f} s"
    return reply


def proposal(wording, lasts_seconds=24 * 3600, **texts):
    expiry = datetime.datetime.now(datetime.timezone.utc) + datetime.timedelta(seconds=lasts_seconds)
    return {"wording": wording, "expires_at": f"{expiry:%FT%T.%fZ}", **texts}


def correction(old_name, new_name, old_kind="other"):
    return {"was": {"name": old_name, "kind": old_kind}, "now": {"name": new_name, "kind": "other"}}


def support_newest(term_id):
    """Returns the ruling's status after the vote."""
    ballot = call("terms/detail", id=term_id)["rulings"][0]["my_vote"]["ballot"]
    return call("voting/support", seen=ballot, agreed_to=ballot)


def sign_in(person):
    call("account/sign_in", email=f"{person}@example.com", password=PASSWORD)


@contextlib.contextmanager
def signed_in():
    settings = {"ADMIN_EMAIL": "chief@example.com", "ADMIN_PASSWORD": PASSWORD, "SMTP": "log"}
    program = [os.environ["PROGRAM"]]
    with subprocess.Popen(program, env={**os.environ, **settings}, stdout=subprocess.PIPE) as server:
        try:
            assert server.stdout.readline().startswith(b"ready")
            sign_in("chief")
            call("people/set_shift", id=call("people/list")[0]["id"], shift="day")
            yield
        finally:
            server.terminate()
