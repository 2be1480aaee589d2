"""Starts the built server for the scripts beside this file, and calls it."""
import contextlib
import json
import os
import subprocess
import time
import urllib.error
import urllib.request

ADMIN_TOKEN = "the-administrators-token-for-scripts"


class Client:
    def __init__(self, port, token=ADMIN_TOKEN):
        self.port, self.token = port, token

    def call(self, method, path, body=None):
        """Returns the reply's status and its JSON."""
        request = urllib.request.Request(
            f"http://127.0.0.1:{self.port}{path}",
            method=method,
            data=None if body is None else json.dumps(body, separators=(",", ":")).encode(),
            headers={"authorization": f"Bearer {self.token}", "content-type": "application/json"},
        )
        try:
            reply = urllib.request.urlopen(request, timeout=60)
        except urllib.error.HTTPError as refusal:
            reply = refusal
        with reply:
            return reply.status, json.loads(reply.read() or "null")

    def expect(self, status, method, path, body=None):
        actual, answer = self.call(method, path, body)
        assert actual == status, (method, path, actual, answer)
        return answer

    def add(self, path, **fields):
        return self.expect(201, "POST", path, fields)["id"]

    def hire(self, role):
        account = self.expect(201, "POST", "/accounts", {"name": role, "role": role})
        return Client(self.port, account["token"])


def assignment(scene, actor, garment):
    return {"scene_id": scene, "actor_id": actor, "garment_id": garment}


def cue(scene, actor, late=0, early=0):
    return {"scene_id": scene, "actor_id": actor, "enters_late_seconds": late, "exits_early_seconds": early}


def run_sql(statements):
    """Returns the words that psql prints."""
    command = ["psql", os.environ["DATABASE_URL"], "-qAtc", statements]
    return subprocess.run(command, check=True, stdout=subprocess.PIPE, text=True).stdout.split()


def freeze_statistics():
    """Has Postgres study the tables as they are, and plan its statements by that from now on.

    Left to itself, it only looks again once a tenth of a table has changed. So after a few seasons
    it knows nothing of a new production, and expects it to have one row in each table.
    """
    for table in ["actor", "scene", "garment", "assignment", "cue", "actor_fitter", "fitting_note"]:
        run_sql(f"alter table {table} set (autovacuum_enabled = off); analyze {table}")


@contextlib.contextmanager
def running(copy=0):
    """Runs a copy of the server, and yields its administrator."""
    port = int(os.environ["PORT"]) + copy
    settings = dict(os.environ, PORT=str(port), ADMIN_TOKEN=ADMIN_TOKEN)
    with open(f"server-{copy}.log", "w") as log:
        process = subprocess.Popen([os.environ["PROGRAM"]], env=settings, stdout=log, stderr=log)
    try:
        deadline = time.monotonic() + 60
        while True:
            try:
                urllib.request.urlopen(f"http://127.0.0.1:{port}/healthz", timeout=5).close()
                break
            except OSError:
                assert process.poll() is None and time.monotonic() < deadline, "it didn't start"
                time.sleep(0.1)
        yield Client(port)
    finally:
        process.terminate()
        process.wait()
