// The tables that a statement can reach. Everyone who has signed in may read all of them.
// Boxes and folders are read-only here, since they change only through shelving.stet.
import sql
import server/http { Staff }
import server/row_ids
import server/tables

pub type SeriesRows {}
SeriesRows is tables.Shared { name = "series" }

pub SeriesRows is row_ids.Table {
  Key = Int
  fn column() -> row_ids.Column { SeriesRows.whole().ids_in("id") }
}

pub fn series() -> sql.Rows<SeriesRows> { SeriesRows.rows().read_only() }

pub fn series_to_edit(_archivist: Staff<Text>) -> sql.Writable<SeriesRows, sql.Everyone> {
  SeriesRows.rows()
}

pub type BoxRows {}
BoxRows is tables.Shared { name = "box" }

pub BoxRows is row_ids.Table {
  Key = Int
  fn column() -> row_ids.Column { BoxRows.whole().ids_in("id") }
}

pub fn boxes() -> sql.Rows<BoxRows> { BoxRows.rows().read_only() }

pub type FolderRows {}
FolderRows is tables.Shared { name = "folder" }

pub FolderRows is row_ids.Table {
  Key = Int
  fn column() -> row_ids.Column { FolderRows.whole().ids_in("id") }
}

pub fn folders() -> sql.Rows<FolderRows> { FolderRows.rows().read_only() }

pub type DescriptionRows {}
DescriptionRows is tables.Shared { name = "description" }

pub fn descriptions() -> sql.Rows<DescriptionRows> { DescriptionRows.rows().read_only() }

// package.stet lets only shelving.stet call this.
pub fn descriptions_to_edit() -> sql.Writable<DescriptionRows, sql.Everyone> {
  DescriptionRows.rows()
}
