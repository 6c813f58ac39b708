"""Starts the built server and calls it, for the scripts in this folder."""
import http.client
import json
import os
import re
import subprocess
from contextlib import contextmanager
from pathlib import Path

PAGE = 5_000
WORKERS = ["ann", "bo", "cy", "slow"]
PORT = int(os.environ["PORT"])


def token(name):
    return f"{name}-0123456789abcdef"


class Client:
    def __init__(self, name):
        self.headers = {"authorization": f"Bearer {token(name)}", "content-type": "application/json"}
        self.connection = http.client.HTTPConnection("127.0.0.1", PORT, timeout=60)

    def call(self, method, path, body=None):
        self.connection.request(method, path, body and json.dumps(body), self.headers)
        response = self.connection.getresponse()
        text = response.read()
        assert response.status < 300, (method, path, response.status, text)
        return json.loads(text) if text else None

    def get(self, path):
        return self.call("GET", path)

    def post(self, path, body=None):
        return self.call("POST", path, body)


@contextmanager
def running_server(**more_settings):
    """Starts the server, and kills it when the block ends. The next one finds its data."""
    settings = more_settings | {
        "DATA": "data",
        "OPERATOR_TOKENS": f"olga:{token('olga')}",
        "WORKER_TOKENS": ",".join(f"{name}:{token(name)}" for name in WORKERS),
    }
    server = subprocess.Popen(
        [os.environ["PROGRAM"]], env=os.environ | settings,
        stdout=subprocess.PIPE, stderr=open("server.log", "a"))
    try:
        assert server.stdout.readline().startswith(b"ready"), open("server.log").read()
        yield
    finally:
        server.kill()
        server.wait()


def key_at(position):
    return f"S{position:09}"


def submit(job, records, **settings):
    """Creates a job with this many records, and starts it."""
    operator = Client("olga")
    operator.post("/jobs", {"name": job} | settings)
    for start in range(0, records, PAGE):
        keys = [key_at(position) for position in range(start, min(start + PAGE, records))]
        operator.post(f"/jobs/{job}/keys", {"from": start, "keys": keys})
    operator.post(f"/jobs/{job}/start")


def readme_blocks(heading):
    """Returns the fenced blocks that README.md has under this heading, before the next one."""
    readme = (Path(__file__).resolve().parent.parent / "README.md").read_text()
    assert f"\n{heading}\n" in readme, f"README.md has no {heading}"
    section = readme.split(f"\n{heading}\n")[1].split("\n##")[0]
    return re.findall(r"```\w+\n(.*?)```", section, re.DOTALL)


def run_commands(block):
    """Runs a block from README.md against this server, and returns what it printed."""
    commands = block.replace(":8080", f":{PORT}")
    return subprocess.check_output(["sh", "-ec", commands], text=True)
