#!/usr/bin/env python3
# Fills the largest series to its limits, and reads it as pages and as a spreadsheet.
from largest_series import ACCENTED, PLAIN, TWO_BYTES, WIDEST
from largest_series import boxes_of, first_folder, label_sql, numbers, psql, seed_series
from real_server import call, counting, run, send


def check_limits(archivist):
    series, (largest, *_) = seed_series(archivist, box_count=999, folder_count=9999)

    # The last folder that fits goes in front, which renumbers all the others.
    in_front = {"title": "First", "before": first_folder(archivist, largest)}
    added = call(archivist, "POST", f"/boxes/{largest}/folders", in_front)["id"]
    call(archivist, "PUT", f"/folders/{added}", {"title": '"' * 1000, "notes": '"' * 4000})
    call(archivist, "POST", f"/series/{series}/boxes", {"label": "1000"})

    assert send(archivist, "POST", f"/boxes/{largest}/folders", {"title": "One too many"})[0] == 409
    assert send(archivist, "POST", f"/series/{series}/boxes", {"label": "1001"})[0] == 409
    assert len(boxes_of(archivist, series)) == 1000
    assert numbers(archivist, series) == counting(1, 10000)


def check_paging(archivist):
    _, (largest, *_) = seed_series(archivist)
    pages, after = [], ""
    while after is not None:
        page = call(archivist, "GET", f"/boxes/{largest}/folders?after={after}")
        pages.append([folder["number"] for folder in page["items"]])
        after = page.get("next")
    assert [len(page) for page in pages] == [500] * 18 + [2]
    assert sum(pages, []) == counting(1, 9002)


def check_spreadsheet(archivist):
    # Every row has its box's label. The memory that a spreadsheet takes goes up and down with the
    # length of its rows, so this tries labels of each width of character.
    series, _ = seed_series(archivist)
    for padding in [PLAIN, TWO_BYTES, ACCENTED, WIDEST]:
        psql(f"update box set label = {label_sql('position + 1', padding)} where series_id = {series}")
        assert numbers(archivist, series) == counting(1, 10000)


run([check_limits, check_paging, check_spreadsheet], copies=1)
