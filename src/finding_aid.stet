// A series' folder list as a spreadsheet, for the printed finding aid.
import csv
import error
import sql { Row }
import server/db
import server/http { Response, Staff }
import server/sheets
import server/verbs { Verbs }
import ./access
import ./folders { Listing }
import ./shelf_rows { Status }

pub fn add_routes(edit router: http.Router<Text>) {
  // The largest spreadsheet is about 105 MB. Its buffer can grow to twice that, and is then copied
  // into the reply, which is more than the usual limit of 256 MiB.
  router.with(http.Options { memory: 384 << 20 }, group => {
    group.read("GET /series/:id/folders.csv", download)
  })
}

data Line is Row { label: Text, status: Status, folder: Listing }

fn download(_: Staff<Text>, id: Int) -> Response {
  _ = error.found(db.one<Int>("select id from {access.series()} where id = {id}"))

  // :words keeps a spreadsheet from running a cell as a formula, or turning it into a date. Folder
  // numbers need no such care, and it would put a ' in front of 47e.
  var sheet = csv.Writer.for_people(',', [:words, :general, :words, :words, :words, :words])
  sheet.write_row(["Box", "Folder", "Title", "Dates", "Notes", "Numbering"])
  db.each_batch(
    """
      select box.label, box.status, listing.*
      from {access.boxes()} join {folders.listings()} listing on listing.box_id = box.id
      where box.series_id = {id} order by listing.whole, listing.suffix
      """,
    (lines: List<Line>) => {
      for line in lines { sheet.write_row(line.cells()) }
    },
  )

  sheets.download("series-{id}-folders.csv", sheet)
}

fn Line.cells(self) -> List<Text> {
  dates = if @folder.dates() is some(range) { "{range}" } else { "undated" }
  numbering = if @status is :published { "published" } else { "provisional" }
  [@label, "{@folder.number}", @folder.title, dates, @folder.notes, numbering]
}
