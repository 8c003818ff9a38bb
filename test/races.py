#!/usr/bin/env python3
# Volunteers and archivists race each other, on two copies of the built server.
import re
from concurrent.futures import ThreadPoolExecutor

from real_server import call, counting, log_in, publish, run, send, sheet, wait_for


def mailed_codes():
    with open("server.log") as log:
        return re.findall(r"Code: ([\w.-]+)", log.read())


def invite(archivist, email):
    earlier = len(mailed_codes())
    call(archivist, "POST", "/people", {"email": email})
    code = wait_for(lambda: mailed_codes()[earlier:], "the invitation")[0]
    call(None, "POST", "/password", {"code": code, "password": "a volunteer's password"})
    return log_in(email, "a volunteer's password")


def check_claim_races(archivist):
    # Four volunteers each try to claim all of eight boxes, and list the ones that they get.
    volunteers = [invite(archivist, f"volunteer{n}@example.org") for n in range(4)]
    series = call(archivist, "POST", "/series", {"title": "Mill papers"})["id"]
    boxes = [call(archivist, "POST", f"/series/{series}/boxes", {"label": label})["id"] for label in counting(1, 8)]

    def work(n):
        mine = []
        for box in boxes:
            status, _ = send(volunteers[n], "POST", f"/boxes/{box}/claim", copy=n % 2)
            assert status in (200, 409)
            if status == 200:
                mine.append(box)
                for _ in range(5):
                    call(volunteers[n], "POST", f"/boxes/{box}/folders", {"title": "Letters"}, copy=n % 2)
        return mine

    with ThreadPoolExecutor(4) as pool:
        assert sorted(sum(pool.map(work, range(4)), [])) == boxes
    listed = [(row["Box"], row["Folder"]) for row in sheet(archivist, series)]
    assert listed == [(str(n // 5 + 1), str(n + 1)) for n in range(40)], listed


def check_set_aside_races(archivist):
    # There's room for either of two counts, and not for both.
    series = call(archivist, "POST", "/series", {"title": "Farm papers"})["id"]
    boxes = [
        call(archivist, "POST", f"/series/{series}/boxes", {"label": label, "set_aside": 5})["id"]
        for label in counting(1, 3)
    ]
    call(archivist, "POST", f"/boxes/{boxes[2]}/folders", {"title": "Letters"})
    publish(archivist, boxes[2])

    def set_aside(n, count):
        return send(archivist, "POST", f"/boxes/{boxes[n]}/set-aside", {"count": count}, copy=n)[0]

    for _ in range(5):
        assert [set_aside(n, 0) for n in range(2)] == [200, 200]
        with ThreadPoolExecutor(2) as pool:
            statuses = list(pool.map(set_aside, range(2), [6, 6]))
        spare = [box["spare"] for box in call(archivist, "GET", f"/series/{series}/boxes")["items"]]
        assert (statuses, spare) in [([200, 409], [6, 0, 0]), ([409, 200], [0, 6, 0])], (statuses, spare)


def check_label_races(archivist):
    series = call(archivist, "POST", "/series", {"title": "Parish papers"})["id"]

    def add_box(n, label):
        return send(archivist, "POST", f"/series/{series}/boxes", {"label": label}, copy=n)[0]

    for label in counting(1, 10):
        with ThreadPoolExecutor(2) as pool:
            assert sorted(pool.map(add_box, range(2), [label, label + "\u200b"])) == [201, 409]
    assert len(call(archivist, "GET", f"/series/{series}/boxes")["items"]) == 10


def check_handover(archivist):
    # Each of three archivists disables the next, all at once, and then two do so to each other.
    emails = [f"successor{n}@example.org" for n in range(3)]
    tokens = [invite(archivist, email) for email in emails]
    ids = [person["id"] for person in call(archivist, "GET", "/people")["items"] if person["email"] in emails]
    for id in ids:
        call(archivist, "POST", f"/people/{id}/promote")

    for size in [3, 2] * 5:
        def disable_next(n):
            return send(tokens[n], "POST", f"/people/{ids[(n + 1) % size]}/disable", copy=n % 2)[0]

        with ThreadPoolExecutor(size) as pool:
            statuses = list(pool.map(disable_next, range(size)))
        assert sorted(statuses) == [204] * (size - 1) + [401], statuses
        disabled = {person["id"] for person in call(archivist, "GET", "/people")["items"] if person["is_disabled"]}
        assert disabled == {ids[(n + 1) % size] for n in range(size) if statuses[n] == 204}
        for n in range(size):
            if ids[n] in disabled:
                call(archivist, "POST", f"/people/{ids[n]}/enable")
                tokens[n] = log_in(emails[n], "a volunteer's password")


run([check_claim_races, check_set_aside_races, check_label_races, check_handover], copies=2)
