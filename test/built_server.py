"""Starts the built server for a script, and calls it as its members."""
import http.client
import json
import os
import re
import subprocess
import time
from contextlib import contextmanager
from pathlib import Path

PASSWORD = "a-password"
LOG = Path("server.log")


class Client:
    def __init__(self):
        self.cookie = ""

    def post(self, export, content_type, body):
        connection = http.client.HTTPConnection("127.0.0.1", os.environ["PORT"], timeout=60)
        headers = {"content-type": content_type, "cookie": self.cookie}
        connection.request("POST", f"/_calls/{export}", body, headers)
        reply = connection.getresponse()
        text = reply.read()
        connection.close()
        assert reply.status == 200, (export, reply.status, text)
        if cookies := reply.headers.get_all("set-cookie"):
            self.cookie = "; ".join(cookie.split(";")[0] for cookie in cookies)
        return json.loads(text)

    def call(self, export, **arguments):
        return self.post(export, "application/json", json.dumps(arguments))


def wait_for_log(pattern, count=1):
    for _ in range(600):
        found = re.findall(pattern, LOG.read_text())
        if len(found) >= count:
            return found[count - 1]
        time.sleep(0.1)
    raise TimeoutError(f"The server never logged {pattern}")


def signed_in(email):
    client = Client()
    client.call("account/sign_in", email=email, password=PASSWORD)
    return client


def invited(admin, number):
    email = f"member{number}@example.com"
    admin.call("people/invite", name=f"Member {number}", email=email, role="member")

    # Without the closing quote, this could take half a code from a line that's still being written.
    code = wait_for_log(r'/reset#([\w.-]+)"', number)
    Client().call("reset/set_password", code=code, password=PASSWORD)
    return signed_in(email)


@contextmanager
def serving():
    """Runs the server on an empty club, and gives its admin."""
    settings = {"ADMIN_EMAIL": "admin@example.com", "ADMIN_PASSWORD": PASSWORD, "SMTP": "log"}
    with LOG.open("w") as log:
        program = [os.environ["PROGRAM"]]
        server = subprocess.Popen(program, env=os.environ | settings, stdout=log, stderr=log)
    try:
        wait_for_log(r"ready \d+")
        yield signed_in("admin@example.com")
    finally:
        server.terminate()
        server.wait()
