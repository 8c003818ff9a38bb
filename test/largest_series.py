# Seeds the largest series that the limits allow. Each check that uses one has its own.
import os
import subprocess

from real_server import call, sheet

# A character for each width in UTF-8. The one with accents is slow to compare.
PLAIN, TWO_BYTES, ACCENTED, WIDEST = "x", "\u00e9", "\u1fb7", "\U0001f4e6"


def psql(statements):
    subprocess.run(["psql", "-q", "-v", "ON_ERROR_STOP=1", "-c", statements, os.environ["DATABASE_URL"]], check=True)


def label_sql(number, padding):
    return f"rpad(({number})::text, 40, chr({ord(padding)}))"


def seed_series(archivist, box_count=1000, folder_count=10000, padding=ACCENTED):
    # Returns the series' id, and its boxes' ids in shelf order. The first box has most of the folders
    # (9,002 of 10,000), the next 998 have one each, and the thousandth is empty. The text is as long
    # as it may be, and is all quotes, which a spreadsheet has to double.
    series = call(archivist, "POST", "/series", {"title": "Everything"})["id"]
    psql(f"""
        insert into box (series_id, position, label, status)
        select {series}, n - 1, {label_sql("n", padding)}, 'unprocessed' from generate_series(1, {box_count}) n;
        analyze box;
        insert into folder (series_id, box_id, whole, suffix)
        select series_id, id, n, '' from generate_series(1, {folder_count}) n
        join box on series_id = {series} and position = greatest(0, n - ({folder_count} - 998));
        analyze folder;
        insert into description
        select id, repeat('"', 1000), '1914-08-04', '1918-11-11', repeat('"', 4000)
        from folder where series_id = {series};
        analyze description""")
    return series, [box["id"] for box in boxes_of(archivist, series)]


def boxes_of(archivist, series):
    return call(archivist, "GET", f"/series/{series}/boxes")["items"]


def first_folder(archivist, box):
    return call(archivist, "GET", f"/boxes/{box}/folders?limit=1")["items"][0]["id"]


def numbers(archivist, series):
    return [row["Folder"] for row in sheet(archivist, series)]
