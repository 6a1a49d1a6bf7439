"""Starts the built program for a script, and calls it."""
import contextlib
import decimal
import json
import os
import subprocess
import time
import urllib.error
import urllib.request

ADMIN = "the-admin-token-for-scripts"


class Server:
    def __init__(self, port):
        self.url = f"http://127.0.0.1:{port}"

    def call(self, token, method, path, body=None):
        """A body of bytes is sent as it is."""
        if isinstance(body, dict):
            body = json.dumps(body, ensure_ascii=False).encode()
        request = urllib.request.Request(
            self.url + path,
            data=body,
            method=method,
            headers={"authorization": f"Bearer {token}", "content-type": "application/json"},
        )
        try:
            reply = urllib.request.urlopen(request, timeout=60)
        except urllib.error.HTTPError as refusal:
            reply = refusal
        with reply:
            return reply.status, json.loads(reply.read() or "null", parse_float=decimal.Decimal)

    def get(self, token, path):
        status, reply = self.call(token, "GET", path)
        assert status == 200, (path, status, reply)
        return reply

    def create(self, token, path, body=None):
        status, reply = self.call(token, "POST", path, body)
        assert status == 201, (path, status, reply)
        return reply

    def hire(self, role):
        account = self.create(ADMIN, "/accounts", {"name": role, "role": role})["id"]
        return account, self.create(ADMIN, f"/accounts/{account}/token")["token"]

    def set_up_firm(self, currency="EUR"):
        """Adds project 1, and returns its accountant's and its manager's tokens."""
        _, accountant = self.hire("accountant")
        manager_id, manager = self.hire("manager")
        self.create(accountant, "/clients", {"name": "Acme", "address": "Berlin", "currency": currency})
        self.create(accountant, "/projects", {"name": "Portal", "client_id": 1, "manager_id": manager_id})
        return accountant, manager


@contextlib.contextmanager
def running(copy=0):
    port = int(os.environ["PORT"]) + copy
    settings = dict(os.environ, PORT=str(port), ADMIN_TOKEN=ADMIN)
    process = subprocess.Popen([os.environ["PROGRAM"]], env=settings)
    try:
        server = Server(port)
        deadline = time.monotonic() + 60
        while True:
            try:
                urllib.request.urlopen(server.url + "/healthz", timeout=5).close()
                break
            except OSError:
                assert process.poll() is None and time.monotonic() < deadline, "it didn't start"
                time.sleep(0.1)
        yield server
    finally:
        process.terminate()
        process.wait()


def sql(statements):
    """Runs them on the script's database, and returns what they print."""
    command = ["psql", os.environ["DATABASE_URL"], "-XAtq", "-v", "ON_ERROR_STOP=1", "-c", statements]
    return subprocess.run(command, check=True, stdout=subprocess.PIPE, text=True).stdout.strip()


def invoice(rate, lines):
    return {
        "project_id": 1,
        "sold_on": "2020-01-31",
        "exchange_rate": rate,
        "rate_date": "2020-01-30",
        "lines": lines,
    }


def old_invoice(number, rate, lines, gross):
    return dict(invoice(rate, lines), number=number, issued_on="2020-02-03", gross=gross)
