"""What the scripts share: starting the built server, and calling it."""
import contextlib
import datetime
import json
import os
import subprocess
import time
import urllib.error
import urllib.request

OWNER_TOKEN = "the-owners-token-for-scripts"

POLICY = {
    "grace_days": 5,
    "notices": [{"name": "Late notice", "wait_days": 10}],
    "lockout_wait_days": 7,
    "lien_steps": [{"name": "Lien filed", "wait_days": 30}],
    "payment_order": ["late_fee", "rent", "lien_fee", "other"],
}


class Server:
    def __init__(self, port):
        self.url = f"http://127.0.0.1:{port}"

    def send(self, method, path, body=None, token=OWNER_TOKEN):
        """Returns the status and the reply's JSON."""
        request = urllib.request.Request(
            self.url + path,
            method=method,
            data=None if body is None else json.dumps(body).encode(),
            headers={"authorization": f"Bearer {token}", "content-type": "application/json"},
        )
        try:
            reply = urllib.request.urlopen(request, timeout=60)
        except urllib.error.HTTPError as refusal:
            reply = refusal
        with reply:
            return reply.status, json.loads(reply.read() or "null")

    def call(self, method, path, body=None):
        status, reply = self.send(method, path, body)
        assert 200 <= status < 300, (method, path, status, reply)
        return reply

    def new_lease(self, label, days_ago):
        """Rents a new unit to a new tenant at $100 a month, and returns the lease's id."""
        today = datetime.datetime.now(datetime.timezone.utc).date()
        return self.call("POST", "/leases", {
            "unit_id": self.call("POST", "/units", {"label": label, "rent_cents": 10000})["id"],
            "tenant_id": self.call("POST", "/tenants", {"name": label, "address": "1 Elm"})["id"],
            "starts_on": str(today - datetime.timedelta(days=days_ago)),
        })["id"]


@contextlib.contextmanager
def running(port_offset=0):
    port = int(os.environ["PORT"]) + port_offset
    env = {**os.environ, "PORT": str(port), "OWNER_TOKEN": OWNER_TOKEN, "TIME_ZONE": "UTC"}
    process = subprocess.Popen([os.environ["PROGRAM"]], env=env)
    try:
        server = Server(port)
        deadline = time.monotonic() + 60
        while True:
            try:
                urllib.request.urlopen(server.url + "/healthz", timeout=5).close()
                break
            except OSError:
                assert process.poll() is None and time.monotonic() < deadline, "it didn't start"
                time.sleep(0.1)
        yield server
    finally:
        process.terminate()
        process.wait()


def sql(statements):
    """Runs SQL in one transaction, to set up what would take the routes days."""
    command = ["psql", os.environ["DATABASE_URL"], "-Xq1", "-v", "ON_ERROR_STOP=1"]
    subprocess.run(command, input=statements, text=True, check=True)
