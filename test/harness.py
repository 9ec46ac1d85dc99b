"""Starts the built program and calls it. test/breakdowns.py and slow/rush.py share this."""
import contextlib
import http.client
import json
import os
import socket
import subprocess
import threading
from concurrent.futures import ThreadPoolExecutor


def free_port():
    with socket.socket() as probe:
        probe.bind(("127.0.0.1", 0))
        return probe.getsockname()[1]


PORT = int(os.environ.get("PORT") or free_port())
PASSWORD = "a long password"

local = threading.local()


@contextlib.contextmanager
def running_server(program, folder):
    """Its data and its log go in `folder`. The admin is root."""
    settings = {**os.environ, "PORT": str(PORT), "ADMIN_NAME": "root", "ADMIN_PASSWORD": PASSWORD}
    with open(os.path.join(folder, "log"), "w") as log:
        server = subprocess.Popen([program], cwd=folder, env=settings, stdout=subprocess.PIPE, stderr=log)
        try:
            server.stdout.readline()
            yield server
        finally:
            server.terminate()
            server.wait()


def call(token, method, path, body=None, source=None, status=None):
    if source or not hasattr(local, "connection"):
        local.connection = http.client.HTTPConnection("127.0.0.1", PORT, source_address=source)
    headers = {"content-type": "application/json"}
    if token:
        headers["authorization"] = "Bearer " + token
    local.connection.request(method, path, body and json.dumps(body), headers)
    reply = local.connection.getresponse()
    text = reply.read()
    assert reply.status == status if status else reply.status < 300, (method, path, reply.status, text)
    return json.loads(text) if text else None


def fresh_call(*arguments):
    return call(*arguments, source=("127.0.0.1", 0))


def together(work, items):
    with ThreadPoolExecutor(8) as pool:
        return list(pool.map(work, items))


def join(name, number=0):
    # Each address can only sign up so many accounts in an hour.
    source = (f"127.0.0.{1 + number % 20}", 0)
    return call(None, "POST", "/join", {"name": name, "password": PASSWORD}, source)["token"]
