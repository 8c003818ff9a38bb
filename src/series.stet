// The routes for series. A series is a run of boxes whose folders share one sequence of numbers.
import error
import json { Json }
import sql { Row }
import server/db { Page, Tx }
import server/http { Created, SignedIn, Staff }
import server/owned
import server/row
import server/row_ids { Id }
import server/verbs { Verbs }
import ./access { SeriesRows }
import ./appearance

pub fn add_routes(edit router: http.Router<Text>) {
  router.read("GET /series", list_series)
  router.change("POST /series", add_series)
}

data Series is Json, Row { id: Id<SeriesRows>, title: Text }

pub fn check_exists(edit tx: Tx, id: Int) { _ = error.found(tx.find<Series>(access.series(), id)) }

fn list_series(_: SignedIn<Text>, paging: owned.Wanted<100>) -> Page<Series> {
  db.page<Series>(access.series(), "id", paging.page())
}

type Title = Text where it.char_count() <= 500, not appearance.is_blank(it), "can't be blank"
data NewSeries is Json { title: Title }

fn add_series(archivist: Staff<Text>, edit tx: Tx, new: NewSeries) -> Created<Series> {
  Created(
    row.required(
      tx.execute_one<Series>(
        "insert into {access.series_to_edit(archivist)} (title) values ({new.title}) returning *"
      )
    )
  )
}
