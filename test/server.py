"""Starts the built server for the scripts beside this file, and calls it."""
import contextlib
import json
import os
import subprocess
import time
import urllib.error
import urllib.request

ADMIN_TOKEN = "the-administrators-token-for-scripts"


class Client:
    def __init__(self, port, token=ADMIN_TOKEN):
        self.port, self.token = port, token

    def call(self, method, path, body=None):
        """Returns the reply's status and its JSON."""
        request = urllib.request.Request(
            f"http://127.0.0.1:{self.port}{path}",
            method=method,
            data=None if body is None else json.dumps(body, separators=(",", ":")).encode(),
            headers={"authorization": f"Bearer {self.token}", "content-type": "application/json"},
        )
        try:
            reply = urllib.request.urlopen(request, timeout=60)
        except urllib.error.HTTPError as refusal:
            reply = refusal
        with reply:
            return reply.status, json.loads(reply.read() or "null")

    def expect(self, status, method, path, body=None):
        actual, answer = self.call(method, path, body)
        assert actual == status, (method, path, actual, answer)
        return answer

    def add(self, path, **fields):
        return self.expect(201, "POST", path, fields)["id"]

    def hire(self, role):
        account = self.expect(201, "POST", "/accounts", {"name": role, "role": role})
        return Client(self.port, account["token"])


class Show:
    """A new production. Paths are from its own, and a timed reply has to come within `most_seconds`.

    Its actors, scenes and garments have its name too, so that one long name makes them all long.
    """

    def __init__(self, designer, name="Hamlet", most_seconds=60):
        self.designer, self.name, self.most_seconds = designer, name, most_seconds
        self.path = f"/productions/{designer.add('/productions', name=name)}"

    def add_actor(self):
        return self.designer.add("/actors", name=self.name)

    def load_actors(self, count):
        """Adds more actors than would be quick to send one at a time."""
        added = run_sql(f"insert into actor (name) select '{self.name}' from generate_series(1, {count}) returning id")
        return [int(actor) for actor in added]

    def add_scene(self, starts, ends):
        return self.designer.add(f"{self.path}/scenes", name=self.name, starts=starts, ends=ends)

    def add_garment(self, take_off=1, put_on=1):
        times = {"take_off_seconds": take_off, "put_on_seconds": put_on}
        return self.designer.add(f"{self.path}/garments", name=self.name, **times)

    def expect(self, status, method, path, body=None):
        return self.designer.expect(status, method, f"{self.path}/{path}", body)

    def timed(self, label, status, method, path, body=None, caller=None, most_seconds=None):
        """Like `expect`, but prints how long the reply took, and fails if that's too long."""
        began = time.monotonic()
        answer = (caller or self.designer).expect(status, method, f"{self.path}/{path}", body)
        seconds = time.monotonic() - began
        print(f"{label} took {seconds:.2f} s")
        assert seconds < (most_seconds or self.most_seconds), (label, seconds)
        return answer

    def send(self, field, items, per_request):
        """Sends one of the four lists of edits to assignments and cues, a part at a time."""
        for at in range(0, len(items), per_request):
            self.timed(field, 204, "PATCH", "assignments", {field: items[at : at + per_request]})

    def read_pages(self, path, most_pages, caller=None):
        pages, query = [], ""
        while not pages or "next" in pages[-1]:
            assert len(pages) < most_pages, "the pages don't end"
            pages.append(self.timed(f"page {len(pages) + 1} of {path}", 200, "GET", path + query, caller=caller))
            query = f"{'&' if '?' in path else '?'}after={pages[-1].get('next')}"
        return pages


def assignment(scene, actor, garment):
    return {"scene_id": scene, "actor_id": actor, "garment_id": garment}


def cue(scene, actor, late=0, early=0):
    return {"scene_id": scene, "actor_id": actor, "enters_late_seconds": late, "exits_early_seconds": early}


def run_sql(statements):
    """Returns the words that psql prints."""
    command = ["psql", os.environ["DATABASE_URL"], "-qAtc", statements]
    return subprocess.run(command, check=True, stdout=subprocess.PIPE, text=True).stdout.split()


def freeze_statistics():
    """Has Postgres study the tables as they are, and plan its statements by that from now on.

    Left to itself, it only looks again once a tenth of a table has changed. So after a few seasons
    it knows nothing of a new production, and expects it to have one row in each table.
    """
    for table in ["actor", "scene", "garment", "assignment", "cue", "actor_fitter", "fitting_note"]:
        run_sql(f"alter table {table} set (autovacuum_enabled = off); analyze {table}")


@contextlib.contextmanager
def running(copy=0):
    """Runs a copy of the server, and yields its administrator."""
    port = int(os.environ["PORT"]) + copy
    settings = dict(os.environ, PORT=str(port), ADMIN_TOKEN=ADMIN_TOKEN)
    with open(f"server-{copy}.log", "w") as log:
        process = subprocess.Popen([os.environ["PROGRAM"]], env=settings, stdout=log, stderr=log)
    try:
        deadline = time.monotonic() + 60
        while True:
            try:
                urllib.request.urlopen(f"http://127.0.0.1:{port}/healthz", timeout=5).close()
                break
            except OSError:
                assert process.poll() is None and time.monotonic() < deadline, "it didn't start"
                time.sleep(0.1)
        yield Client(port)
    finally:
        process.terminate()
        process.wait()
