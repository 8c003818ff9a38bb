#!/usr/bin/env python3
# Makes the costliest changes to the largest series.
from largest_series import WIDEST, boxes_of, first_folder, numbers, psql, seed_series
from real_server import call, counting, publish, run, send, version_of


def first_numbers(archivist, series):
    return [box["first_number"] for box in boxes_of(archivist, series)]


def check_counts(archivist):
    # Every box is given the largest count, and spare numbers count toward no limit.
    series, (largest, second, *_, empty) = seed_series(archivist)
    psql(f"update box set set_aside = 1000 where series_id = {series} and id <> {second}")
    assert call(archivist, "POST", f"/boxes/{second}/set-aside", {"count": 1000})["spare"] == 999
    call(archivist, "DELETE", f"/boxes/{empty}")

    # Adding a box in front with a count, raising that, and moving the box each renumber every folder.
    in_front = {"label": "1000", "before": largest, "set_aside": 999}
    added = call(archivist, "POST", f"/series/{series}/boxes", in_front)["id"]
    call(archivist, "POST", f"/boxes/{added}/set-aside", {"count": 1000})
    assert first_numbers(archivist, series) == [None, "1001"] + [str(10003 + 1000 * n) for n in range(998)]
    call(archivist, "POST", f"/boxes/{added}/move", {})
    assert first_numbers(archivist, series) == ["1"] + [str(9003 + 1000 * n) for n in range(998)] + [None]


def check_sending_back(archivist):
    # Sending back the largest box changes nothing that it lists.
    _, (largest, *_) = seed_series(archivist)
    version = version_of(archivist, largest)
    call(archivist, "POST", f"/boxes/{largest}/claim")
    handed_in = call(archivist, "POST", f"/boxes/{largest}/submit")
    sent_back = call(archivist, "POST", f"/boxes/{largest}/send-back")
    assert sent_back == {**handed_in, "status": "claimed", "claimant": handed_in["handed_in_by"]}
    assert version_of(archivist, largest) == version


def check_suffixes(archivist):
    # The worst case is when nearly every folder has to fit below number 1. With the widest labels,
    # that also makes the largest spreadsheet.
    series, (largest, *_, last_listed, empty) = seed_series(archivist, padding=WIDEST)
    call(archivist, "POST", f"/boxes/{last_listed}/move", {"before": largest})
    publish(archivist, last_listed)
    call(archivist, "POST", f"/boxes/{largest}/move", {"before": last_listed})

    # Taking out the first folder gives all the others another suffix.
    folder = first_folder(archivist, largest)
    call(archivist, "POST", f"/folders/{folder}/move", {"box_id": empty})
    call(archivist, "DELETE", f"/folders/{folder}")
    crowded = numbers(archivist, series)
    assert crowded[:2] == ["0a", "0b"] and crowded[:9001] == sorted(set(crowded[:9001]))
    assert crowded[9001:] == counting(1, 998)

    assert send(archivist, "POST", f"/boxes/{largest}/publish", {"reviewed": "x" * 65000})[0] == 409
    publish(archivist, largest)


def check_closing_up(archivist):
    # The rest of the series closes up after a box that's published with spare numbers.
    _, (largest, second, third, *_) = seed_series(archivist)
    publish(archivist, largest)
    call(archivist, "POST", f"/boxes/{second}/set-aside", {"count": 1000})
    assert call(archivist, "GET", f"/boxes/{third}")["first_number"] == "10003"
    publish(archivist, second)
    assert call(archivist, "GET", f"/boxes/{third}")["first_number"] == "9004"


run([check_counts, check_sending_back, check_suffixes, check_closing_up], copies=1)
