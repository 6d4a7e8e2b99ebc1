"""What the scripts share: the built server, and a chief who is on the day shift."""
import contextlib
import json
import os
import subprocess
import urllib.error
import urllib.request

URL = os.environ["URL"].rstrip("/")
CHIEF = {"email": "chief@example.com", "password": "a-long-password"}
browser = urllib.request.build_opener(urllib.request.HTTPCookieProcessor())


def call(export, **arguments):
    headers = {"content-type": "application/json", "origin": URL}
    body = json.dumps(arguments).encode()
    with browser.open(urllib.request.Request(f"{URL}/_calls/{export}", body, headers)) as reply:
        return json.load(reply)


def is_refused(export, **arguments):
    try:
        call(export, **arguments)
    except urllib.error.HTTPError as error:
        assert error.code == 400, error
        return True
    return False


@contextlib.contextmanager
def signed_in():
    settings = {"ADMIN_EMAIL": CHIEF["email"], "ADMIN_PASSWORD": CHIEF["password"], "SMTP": "log"}
    program = [os.environ["PROGRAM"]]
    with subprocess.Popen(program, env={**os.environ, **settings}, stdout=subprocess.PIPE) as server:
        try:
            assert server.stdout.readline().startswith(b"ready")
            call("account/sign_in", **CHIEF)
            call("people/set_shift", id=call("people/list")[0]["id"], shift="day")
            yield
        finally:
            server.terminate()
