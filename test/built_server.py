"""What the scripts share: starting the built server, and calling it as the page does."""
import contextlib
import http.cookiejar
import json
import os
import re
import subprocess
import tempfile
import time
import urllib.request

PASSWORD = "a-long-password"


class Client:
    def __init__(self):
        cookies = urllib.request.HTTPCookieProcessor(http.cookiejar.CookieJar())
        self.opener = urllib.request.build_opener(urllib.request.ProxyHandler({}), cookies)

    def call(self, export, **arguments):
        url, body = f"{os.environ['URL']}/_calls/{export}", json.dumps(arguments).encode()
        request = urllib.request.Request(url, body, {"content-type": "application/json"})
        with self.opener.open(request, timeout=60) as reply:
            return json.load(reply)


def signed_in(email):
    client = Client()
    client.call("account/sign_in", email=email, password=PASSWORD)
    return client


def wait_for(log, pattern):
    for _ in range(600):
        with open(log) as lines:
            if found := re.search(pattern, lines.read(), re.DOTALL):
                return found
        time.sleep(0.05)
    raise TimeoutError(f"the server never logged {pattern}")


def invited(curator, log, name):
    email = f"{name}@example.com"
    curator.call("people/invite", name=name, email=email, role="reviewer")
    code = wait_for(log, re.escape(f'to "{email}"') + r'.*?/reset#(\w+)"')[1]
    Client().call("reset/set_password", code=code, password=PASSWORD)
    return signed_in(email)


@contextlib.contextmanager
def running():
    """Runs a new server, and gives its log's path."""
    with tempfile.TemporaryDirectory() as folder, open(f"{folder}/log", "w") as log:
        settings = {"SMTP": "log", "ADMIN_EMAIL": "admin@example.com", "ADMIN_PASSWORD": PASSWORD}
        server = subprocess.Popen(
            [os.environ["PROGRAM"]], cwd=folder, env=os.environ | settings, stdout=log, stderr=log
        )
        try:
            wait_for(log.name, r"ready \d+")
            yield log.name
        finally:
            server.terminate()
            server.wait()
