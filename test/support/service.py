"""Starts the built program for a script, and calls it."""
import contextlib
import decimal
import json
import math
import os
import subprocess
import time
import urllib.error
import urllib.request

ADMIN = "the-admin-token-for-scripts"


class Refused(Exception):
    """A call didn't get the status that it was sent for."""

    def __init__(self, path, status, reply):
        super().__init__(path, status, reply)
        self.outcome = f"{status} {reply['code']}" if status in (409, 422) else str(status)


def outcome(call, *arguments):
    """For a write that may be refused. Returns "saved", or else as in "404" or "409 stale"."""
    try:
        call(*arguments)
    except Refused as refusal:
        return refusal.outcome
    return "saved"


class Server:
    def __init__(self, port):
        self.url = f"http://127.0.0.1:{port}"

    def call(self, token, method, path, expected_status, body=None):
        """Returns the reply's JSON. A body of bytes is sent as it is."""
        if isinstance(body, dict):
            body = json.dumps(body, ensure_ascii=False).encode()
        request = urllib.request.Request(
            self.url + path,
            data=body,
            method=method,
            headers={"authorization": f"Bearer {token}", "content-type": "application/json"},
        )
        try:
            reply = urllib.request.urlopen(request, timeout=60)
        except urllib.error.HTTPError as refusal:
            reply = refusal
        with reply:
            answer = json.loads(reply.read() or "null", parse_float=decimal.Decimal)
        if reply.status != expected_status:
            raise Refused(path, reply.status, answer)
        return answer

    def create(self, token, path, body=None):
        return self.call(token, "POST", path, 201, body)

    def hire(self, role):
        account = self.create(ADMIN, "/accounts", {"name": role, "role": role})["id"]
        return account, self.create(ADMIN, f"/accounts/{account}/token")["token"]


@contextlib.contextmanager
def running(copy=0, **settings):
    port = int(os.environ["PORT"]) + copy
    environment = dict(os.environ, PORT=str(port), ADMIN_TOKEN=ADMIN, **settings)
    process = subprocess.Popen([os.environ["PROGRAM"]], env=environment)
    try:
        server = Server(port)
        deadline = time.monotonic() + 60
        while True:
            try:
                urllib.request.urlopen(server.url + "/healthz", timeout=5).close()
                break
            except OSError:
                assert process.poll() is None and time.monotonic() < deadline, "it didn't start"
                time.sleep(0.1)
        yield server
    finally:
        process.terminate()
        process.wait()


def sql(statements):
    """Runs them on the script's database, and returns what they print."""
    command = ["psql", os.environ["DATABASE_URL"], "-XAtq", "-v", "ON_ERROR_STOP=1", "-c", statements]
    return subprocess.run(command, check=True, stdout=subprocess.PIPE, text=True).stdout.strip()


def timed(what, call, *arguments, within=math.inf):
    """Prints how long the call took, which has to be under `within` seconds, and returns its result."""
    started = time.monotonic()
    result = call(*arguments)
    seconds = time.monotonic() - started
    print(f"{what}: {seconds:.2f} s")
    assert seconds < within, what
    return result
