# Starts copies of the built server on one database, and calls them. The scripts beside this import it.
import csv
import http.client
import io
import json
import os
import socket
import subprocess
import time

PORTS = [int(os.environ["PORT"]), int(os.environ["PORT"]) + 1]
SETTINGS = {
    "ARCHIVIST_EMAIL": "archivist@example.org",
    "ARCHIVIST_PASSWORD": "the archivist's password",
    "SMTP": "log",
    "MAIL_FROM": "log@example.org",
}
servers = []


def wait_for(find, what):
    deadline = time.monotonic() + 60
    while not (found := find()):
        assert time.monotonic() < deadline, f"gave up waiting for {what}"
        time.sleep(0.05)
    return found


def is_listening(port):
    with socket.socket() as probe:
        return probe.connect_ex(("127.0.0.1", port)) == 0


def start(port):
    with open("server.log", "a") as log:
        settings = {**os.environ, **SETTINGS, "PORT": str(port)}
        servers.append(subprocess.Popen([os.environ["PROGRAM"]], env=settings, stdout=log, stderr=log))
    wait_for(lambda: is_listening(port), "the server")


def send(token, method, path, body=None, copy=0):
    headers = {"Content-Type": "application/json"}
    if token:
        headers["Authorization"] = f"Bearer {token}"
    connection = http.client.HTTPConnection("127.0.0.1", PORTS[copy], timeout=90)
    began = time.monotonic()
    connection.request(method, path, None if body is None else json.dumps(body), headers)
    response = connection.getresponse()
    content = response.read()
    connection.close()
    print(f"{method} {path}: {response.status}, {len(content)} bytes, {time.monotonic() - began:.2f} s")
    return response.status, content


def call(*request, **options):
    status, content = send(*request, **options)
    assert 200 <= status < 300, content
    return json.loads(content) if content else None


def log_in(email, password):
    return call(None, "POST", "/login", {"email": email, "password": password})["token"]


def sheet(archivist, series):
    status, content = send(archivist, "GET", f"/series/{series}/folders.csv")
    assert status == 200, content
    return list(csv.DictReader(io.StringIO(content.decode("utf-8-sig"), newline="")))


def version_of(archivist, box):
    return call(archivist, "GET", f"/boxes/{box}/folders?limit=1")["version"]


def publish(archivist, box):
    call(archivist, "POST", f"/boxes/{box}/publish", {"reviewed": version_of(archivist, box)})


def counting(first, last):
    return [str(number) for number in range(first, last + 1)]


def run(checks, copies):
    # Each check is given the archivist's token.
    try:
        for port in PORTS[:copies]:
            start(port)
        archivist = log_in(SETTINGS["ARCHIVIST_EMAIL"], SETTINGS["ARCHIVIST_PASSWORD"])
        for check in checks:
            print(check.__name__)
            check(archivist)
    except BaseException:
        with open("server.log") as log:
            print(*log.readlines()[-20:], sep="")
        raise
    finally:
        for server in servers:
            server.kill()
            server.wait()
