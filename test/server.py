"""Starts the built server and calls it, for the scripts in this folder."""
import collections
import contextlib
import fcntl
import json
import os
import subprocess
import time
import urllib.error
import urllib.request

TOKEN = "the-admin-token-for-this-script"

Answer = collections.namedtuple("Answer", "status body")


def port_of(copy):
    return int(os.environ["PORT"]) + copy


def open_reply(method, path, body=None, copy=0):
    request = urllib.request.Request(
        f"http://127.0.0.1:{port_of(copy)}{path}",
        data=None if body is None else json.dumps(body, ensure_ascii=False).encode(),
        headers={"authorization": f"Bearer {TOKEN}", "content-type": "application/json"},
        method=method,
    )
    return urllib.request.urlopen(request, timeout=60)


def send(method, path, body=None, copy=0):
    """Returns the status and any JSON. The answer has to come within 2 seconds, even if it's a refusal."""
    began = time.monotonic()
    try:
        reply = open_reply(method, path, body, copy)
    except urllib.error.HTTPError as refusal:
        reply = refusal
    with reply:
        answer = Answer(reply.status, json.loads(reply.read() or "null"))
    assert time.monotonic() - began < 2, (method, path)
    return answer


def call(method, path, body=None, or_refused_with=None):
    """Sends a request that has to succeed, or else get just that refusal, and returns its JSON."""
    answer = send(method, path, body)
    assert 200 <= answer.status < 300 or answer.status == or_refused_with, (method, path, answer)
    return answer.body


def race(senders, requests):
    """Has a pool of threads send these at once, and returns their statuses."""
    return list(senders.map(lambda request: send(*request).status, requests))


def run_sql(statements):
    """Sends them straight to the script's database, and returns what they print."""
    return subprocess.check_output(["psql", "-qAtc", statements, os.environ["DATABASE_URL"]], text=True)


def count_deadlocks():
    """A deadlock is retried, so it would only show as a slow reply. Ask once the server has stopped."""
    return int(run_sql("select deadlocks from pg_stat_database where datname = current_database()"))


def wait_for(server, copy):
    for _ in range(600):
        assert server.poll() is None, "the server stopped"
        try:
            return open_reply("GET", "/types", copy=copy).close()
        except urllib.error.URLError:
            time.sleep(0.1)
    raise TimeoutError("the server didn't start")


def every_page(path):
    page = call("GET", path)
    yield from page["items"]
    while page.get("next"):
        page = call("GET", f"{path}?after={page['next']}")
        yield from page["items"]


@contextlib.contextmanager
def serving(copy):
    """Runs a copy of the server. They all share the script's database."""
    settings = {**os.environ, "ADMIN_TOKEN": TOKEN, "PORT": str(port_of(copy))}
    with open("server.log", "a") as log:
        server = subprocess.Popen([os.environ["PROGRAM"]], env=settings, stderr=log)
        try:
            wait_for(server, copy)
            yield
        finally:
            server.terminate()
            server.wait()


def run(check, alone=False):
    """Scripts run side by side. One that keeps every core busy runs `alone`, or it would upset the times."""
    with open(__file__) as lock:
        fcntl.flock(lock, fcntl.LOCK_EX if alone else fcntl.LOCK_SH)
        with serving(copy=0):
            check()
