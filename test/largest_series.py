#!/usr/bin/env python3
# Puts the largest series that the limits allow through the built server.
import os
import subprocess

from real_server import call, counting, publish, run, send, sheet


def numbers(archivist, series):
    return [row["Folder"] for row in sheet(archivist, series)]


def pages_of(archivist, box):
    pages, after = [], ""
    while after is not None:
        page = call(archivist, "GET", f"/boxes/{box}/folders?after={after}")
        pages.append([folder["number"] for folder in page["items"]])
        after = page.get("next")
    return pages


def psql(statements):
    subprocess.run(["psql", "-q", "-v", "ON_ERROR_STOP=1", "-c", statements, os.environ["DATABASE_URL"]], check=True)


def check_largest(archivist):
    # It's one box and one folder short of full. The text is as long as it may be, and is all
    # quotes, which a spreadsheet has to double. Each label is full of accents, to be slow to compare.
    series = call(archivist, "POST", "/series", {"title": "Everything"})["id"]
    seed = f"""
        insert into box (id, series_id, position, label, status)
        select 10000 + n, {series}, n - 1, rpad(n::text, 40, chr(8119)), 'unprocessed'
        from generate_series(1, 999) n;
        insert into folder (id, series_id, box_id, whole, suffix)
        select 10000 + n, {series}, 10000 + greatest(1, n - 9000), n, '' from generate_series(1, 9999) n;
        insert into description
        select id, repeat('"', 1000), '1914-08-04', '1918-11-11', repeat('"', 4000)
        from folder where series_id = {series}"""
    psql(seed)

    # This renumbers every folder.
    first = call(archivist, "POST", "/boxes/10001/folders", {"title": "First", "before": 10001})
    call(archivist, "PUT", f"/folders/{first['id']}", {"title": '"' * 1000, "notes": '"' * 4000})
    last_box = call(archivist, "POST", f"/series/{series}/boxes", {"label": "1000"})["id"]
    assert send(archivist, "POST", "/boxes/10001/folders", {"title": "One too many"})[0] == 409
    assert send(archivist, "POST", f"/series/{series}/boxes", {"label": "1001"})[0] == 409
    assert len(call(archivist, "GET", f"/series/{series}/boxes")["items"]) == 1000
    pages = pages_of(archivist, 10001)
    assert [len(page) for page in pages] == [500] * 18 + [2]
    assert sum(pages, []) == counting(1, 9002)

    # Every row has its box's label. The memory that a spreadsheet takes goes up and down with the
    # length of its rows, so this tries labels of each width of character.
    for code in [0x78, 0xE9, 0x1FB7, 0x1F4E6]:
        psql(f"update box set label = rpad((id - 10000)::text, 40, chr({code})) where id > 10000")
        assert numbers(archivist, series) == counting(1, 10000)

    # Every box is given the largest count, and spare numbers count toward no limit. Adding a box in
    # front with a count, and raising that, each renumber every folder.
    psql(f"update box set set_aside = 1000 where series_id = {series} and id <> 10002")
    assert call(archivist, "POST", "/boxes/10002/set-aside", {"count": 1000})["spare"] == 999
    call(archivist, "DELETE", f"/boxes/{last_box}")
    body = {"label": "1000", "before": 10001, "set_aside": 999}
    last_box = call(archivist, "POST", f"/series/{series}/boxes", body)["id"]
    call(archivist, "POST", f"/boxes/{last_box}/set-aside", {"count": 1000})
    firsts = [box["first_number"] for box in call(archivist, "GET", f"/series/{series}/boxes")["items"]]
    assert firsts == [None, "1001"] + [str(10003 + 1000 * n) for n in range(998)]
    psql(f"update box set set_aside = 0, spare = 0 where series_id = {series}")
    call(archivist, "POST", f"/boxes/{last_box}/move", {})

    # Sending back the largest box changes nothing that it lists.
    version = call(archivist, "GET", "/boxes/10001/folders?limit=1")["version"]
    call(archivist, "POST", "/boxes/10001/claim")
    handed_in = call(archivist, "POST", "/boxes/10001/submit")
    sent_back = call(archivist, "POST", "/boxes/10001/send-back")
    assert sent_back == {**handed_in, "status": "claimed", "claimant": handed_in["handed_in_by"]}
    assert call(archivist, "GET", "/boxes/10001/folders?limit=1")["version"] == version

    # The worst case for suffixes is when nearly every folder has to fit below number 1.
    call(archivist, "POST", "/boxes/10999/move", {"before": 10001})
    publish(archivist, 10999)
    call(archivist, "POST", "/boxes/10001/move", {"before": 10999})
    call(archivist, "POST", f"/folders/{first['id']}/move", {"box_id": last_box})
    call(archivist, "DELETE", f"/folders/{first['id']}")
    crowded = numbers(archivist, series)
    assert crowded[:2] == ["0a", "0b"] and crowded[:9001] == sorted(set(crowded[:9001]))
    assert crowded[9001:] == counting(1, 998)

    assert send(archivist, "POST", "/boxes/10001/publish", {"reviewed": "x" * 65000})[0] == 409
    publish(archivist, 10001)

    # The rest of the series closes up after a box that's published with spare numbers.
    call(archivist, "POST", "/boxes/10002/set-aside", {"count": 1000})
    assert call(archivist, "GET", "/boxes/10003")["first_number"] == "1002"
    publish(archivist, 10002)
    assert call(archivist, "GET", "/boxes/10003")["first_number"] == "3"


run([check_largest], copies=1)
