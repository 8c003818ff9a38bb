#!/usr/bin/env python3
# Runs two copies of the built server on one database: first with volunteers and archivists who race
# each other, and then with the largest series that the limits allow.
import csv
import http.client
import io
import json
import os
import re
import socket
import subprocess
import time
from concurrent.futures import ThreadPoolExecutor

PORTS = [int(os.environ["PORT"]), int(os.environ["PORT"]) + 1]
SETTINGS = {
    "ARCHIVIST_EMAIL": "archivist@example.org",
    "ARCHIVIST_PASSWORD": "the archivist's password",
    "SMTP": "log",
    "MAIL_FROM": "log@example.org",
}
servers = []


def wait_for(find, what):
    deadline = time.monotonic() + 60
    while not (found := find()):
        assert time.monotonic() < deadline, f"gave up waiting for {what}"
        time.sleep(0.05)
    return found


def is_listening(port):
    with socket.socket() as probe:
        return probe.connect_ex(("127.0.0.1", port)) == 0


def start(port):
    with open("server.log", "a") as log:
        settings = {**os.environ, **SETTINGS, "PORT": str(port)}
        servers.append(subprocess.Popen([os.environ["PROGRAM"]], env=settings, stdout=log, stderr=log))
    wait_for(lambda: is_listening(port), "the server")


def send(token, method, path, body=None, copy=0):
    headers = {"Content-Type": "application/json"}
    if token:
        headers["Authorization"] = f"Bearer {token}"
    connection = http.client.HTTPConnection("127.0.0.1", PORTS[copy], timeout=90)
    began = time.monotonic()
    connection.request(method, path, None if body is None else json.dumps(body), headers)
    response = connection.getresponse()
    content = response.read()
    connection.close()
    print(f"{method} {path}: {response.status}, {len(content)} bytes, {time.monotonic() - began:.2f} s")
    return response.status, content


def call(*request, **options):
    status, content = send(*request, **options)
    assert 200 <= status < 300, content
    return json.loads(content) if content else None


def log_in(email, password):
    return call(None, "POST", "/login", {"email": email, "password": password})["token"]


def mailed_codes():
    with open("server.log") as log:
        return re.findall(r"Code: ([\w.-]+)", log.read())


def invite(archivist, email):
    earlier = len(mailed_codes())
    call(archivist, "POST", "/people", {"email": email})
    code = wait_for(lambda: mailed_codes()[earlier:], "the invitation")[0]
    call(None, "POST", "/password", {"code": code, "password": "a volunteer's password"})
    return log_in(email, "a volunteer's password")


def sheet(archivist, series):
    status, content = send(archivist, "GET", f"/series/{series}/folders.csv")
    assert status == 200, content
    return list(csv.DictReader(io.StringIO(content.decode("utf-8-sig"), newline="")))


def numbers(archivist, series):
    return [row["Folder"] for row in sheet(archivist, series)]


def pages_of(archivist, box):
    pages, after = [], ""
    while after is not None:
        page = call(archivist, "GET", f"/boxes/{box}/folders?after={after}")
        pages.append([folder["number"] for folder in page["items"]])
        after = page.get("next")
    return pages


def publish(archivist, box):
    version = call(archivist, "GET", f"/boxes/{box}/folders?limit=1")["version"]
    call(archivist, "POST", f"/boxes/{box}/publish", {"reviewed": version})


def psql(statements):
    subprocess.run(["psql", "-q", "-v", "ON_ERROR_STOP=1", "-c", statements, os.environ["DATABASE_URL"]], check=True)


def counting(first, last):
    return [str(number) for number in range(first, last + 1)]


def check_races(archivist):
    volunteers = [invite(archivist, f"volunteer{n}@example.org") for n in range(4)]
    series = call(archivist, "POST", "/series", {"title": "Mill papers"})["id"]
    boxes = [call(archivist, "POST", f"/series/{series}/boxes", {"label": label})["id"] for label in counting(1, 8)]

    def work(n):
        mine = []
        for box in boxes:
            status, _ = send(volunteers[n], "POST", f"/boxes/{box}/claim", copy=n % 2)
            assert status in (200, 409)
            if status == 200:
                mine.append(box)
                for _ in range(5):
                    call(volunteers[n], "POST", f"/boxes/{box}/folders", {"title": "Letters"}, copy=n % 2)
        return mine

    with ThreadPoolExecutor(4) as pool:
        assert sorted(sum(pool.map(work, range(4)), [])) == boxes
    listed = [(row["Box"], row["Folder"]) for row in sheet(archivist, series)]
    assert listed == [(str(n // 5 + 1), str(n + 1)) for n in range(40)], listed


def check_set_aside_races(archivist):
    # There's room for either of two counts, and not for both.
    series = call(archivist, "POST", "/series", {"title": "Farm papers"})["id"]
    boxes = [
        call(archivist, "POST", f"/series/{series}/boxes", {"label": label, "set_aside": 5})["id"]
        for label in counting(1, 3)
    ]
    call(archivist, "POST", f"/boxes/{boxes[2]}/folders", {"title": "Letters"})
    publish(archivist, boxes[2])

    def set_aside(n, count):
        return send(archivist, "POST", f"/boxes/{boxes[n]}/set-aside", {"count": count}, copy=n)[0]

    for _ in range(5):
        assert [set_aside(n, 0) for n in range(2)] == [200, 200]
        with ThreadPoolExecutor(2) as pool:
            statuses = list(pool.map(set_aside, range(2), [6, 6]))
        spare = [box["spare"] for box in call(archivist, "GET", f"/series/{series}/boxes")["items"]]
        assert (statuses, spare) in [([200, 409], [6, 0, 0]), ([409, 200], [0, 6, 0])], (statuses, spare)


def check_label_races(archivist):
    series = call(archivist, "POST", "/series", {"title": "Parish papers"})["id"]

    def add_box(n, label):
        return send(archivist, "POST", f"/series/{series}/boxes", {"label": label}, copy=n)[0]

    for label in counting(1, 10):
        with ThreadPoolExecutor(2) as pool:
            assert sorted(pool.map(add_box, range(2), [label, label + "\u200b"])) == [201, 409]
    assert len(call(archivist, "GET", f"/series/{series}/boxes")["items"]) == 10


def check_handover(archivist):
    # Each of three archivists disables the next, all at once, and then two do so to each other.
    emails = [f"successor{n}@example.org" for n in range(3)]
    tokens = [invite(archivist, email) for email in emails]
    ids = [person["id"] for person in call(archivist, "GET", "/people")["items"] if person["email"] in emails]
    for id in ids:
        call(archivist, "POST", f"/people/{id}/promote")

    for size in [3, 2] * 5:
        def disable_next(n):
            return send(tokens[n], "POST", f"/people/{ids[(n + 1) % size]}/disable", copy=n % 2)[0]

        with ThreadPoolExecutor(size) as pool:
            statuses = list(pool.map(disable_next, range(size)))
        assert sorted(statuses) == [204] * (size - 1) + [401], statuses
        disabled = {person["id"] for person in call(archivist, "GET", "/people")["items"] if person["is_disabled"]}
        assert disabled == {ids[(n + 1) % size] for n in range(size) if statuses[n] == 204}
        for n in range(size):
            if ids[n] in disabled:
                call(archivist, "POST", f"/people/{ids[n]}/enable")
                tokens[n] = log_in(emails[n], "a volunteer's password")


def check_largest(archivist):
    # It's one box and one folder short of full. The text is as long as it may be, and is all
    # quotes, which a spreadsheet has to double. Each label is full of accents, to be slow to compare.
    series = call(archivist, "POST", "/series", {"title": "Everything"})["id"]
    seed = f"""
        insert into box (id, series_id, position, label, status)
        select 10000 + n, {series}, n - 1, rpad(n::text, 40, chr(8119)), 'unprocessed'
        from generate_series(1, 999) n;
        insert into folder (id, series_id, box_id, whole, suffix)
        select 10000 + n, {series}, 10000 + greatest(1, n - 9000), n, '' from generate_series(1, 9999) n;
        insert into description
        select id, repeat('"', 1000), '1914-08-04', '1918-11-11', repeat('"', 4000)
        from folder where series_id = {series}"""
    psql(seed)

    # This renumbers every folder.
    first = call(archivist, "POST", "/boxes/10001/folders", {"title": "First", "before": 10001})
    call(archivist, "PUT", f"/folders/{first['id']}", {"title": '"' * 1000, "notes": '"' * 4000})
    last_box = call(archivist, "POST", f"/series/{series}/boxes", {"label": "1000"})["id"]
    assert send(archivist, "POST", "/boxes/10001/folders", {"title": "One too many"})[0] == 409
    assert send(archivist, "POST", f"/series/{series}/boxes", {"label": "1001"})[0] == 409
    assert len(call(archivist, "GET", f"/series/{series}/boxes")["items"]) == 1000
    pages = pages_of(archivist, 10001)
    assert [len(page) for page in pages] == [500] * 18 + [2]
    assert sum(pages, []) == counting(1, 9002)

    # Every row has its box's label. The memory that a spreadsheet takes goes up and down with the
    # length of its rows, so this tries labels of each width of character.
    for code in [0x78, 0xE9, 0x1FB7, 0x1F4E6]:
        psql(f"update box set label = rpad((id - 10000)::text, 40, chr({code})) where id > 10000")
        assert numbers(archivist, series) == counting(1, 10000)

    # Every box is given the largest count, and spare numbers count toward no limit. Adding a box in
    # front with a count, and raising that, each renumber every folder.
    psql(f"update box set set_aside = 1000 where series_id = {series} and id <> 10002")
    assert call(archivist, "POST", "/boxes/10002/set-aside", {"count": 1000})["spare"] == 999
    call(archivist, "DELETE", f"/boxes/{last_box}")
    body = {"label": "1000", "before": 10001, "set_aside": 999}
    last_box = call(archivist, "POST", f"/series/{series}/boxes", body)["id"]
    call(archivist, "POST", f"/boxes/{last_box}/set-aside", {"count": 1000})
    firsts = [box["first_number"] for box in call(archivist, "GET", f"/series/{series}/boxes")["items"]]
    assert firsts == [None, "1001"] + [str(10003 + 1000 * n) for n in range(998)]
    psql(f"update box set set_aside = 0, spare = 0 where series_id = {series}")
    call(archivist, "POST", f"/boxes/{last_box}/move", {})

    # Sending back the largest box changes nothing that it lists.
    version = call(archivist, "GET", "/boxes/10001/folders?limit=1")["version"]
    call(archivist, "POST", "/boxes/10001/claim")
    handed_in = call(archivist, "POST", "/boxes/10001/submit")
    sent_back = call(archivist, "POST", "/boxes/10001/send-back")
    assert sent_back == {**handed_in, "status": "claimed", "claimant": handed_in["handed_in_by"]}
    assert call(archivist, "GET", "/boxes/10001/folders?limit=1")["version"] == version

    # The worst case for suffixes is when nearly every folder has to fit below number 1.
    call(archivist, "POST", "/boxes/10999/move", {"before": 10001})
    publish(archivist, 10999)
    call(archivist, "POST", "/boxes/10001/move", {"before": 10999})
    call(archivist, "POST", f"/folders/{first['id']}/move", {"box_id": last_box})
    call(archivist, "DELETE", f"/folders/{first['id']}")
    crowded = numbers(archivist, series)
    assert crowded[:2] == ["0a", "0b"] and crowded[:9001] == sorted(set(crowded[:9001]))
    assert crowded[9001:] == counting(1, 998)

    assert send(archivist, "POST", "/boxes/10001/publish", {"reviewed": "x" * 65000})[0] == 409
    publish(archivist, 10001)

    # The rest of the series closes up after a box that's published with spare numbers.
    call(archivist, "POST", "/boxes/10002/set-aside", {"count": 1000})
    assert call(archivist, "GET", "/boxes/10003")["first_number"] == "1002"
    publish(archivist, 10002)
    assert call(archivist, "GET", "/boxes/10003")["first_number"] == "3"


try:
    for port in PORTS:
        start(port)
    archivist = log_in(SETTINGS["ARCHIVIST_EMAIL"], SETTINGS["ARCHIVIST_PASSWORD"])
    check_races(archivist)
    check_set_aside_races(archivist)
    check_label_races(archivist)
    check_handover(archivist)
    check_largest(archivist)
except BaseException:
    with open("server.log") as log:
        print(*log.readlines()[-20:], sep="")
    raise
finally:
    for server in servers:
        server.kill()
        server.wait()
