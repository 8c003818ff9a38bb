// A box's version stands for all that its pages list. It's a hash of that and isn't stored, so no
// change can forget to update it, not even one that's made by hand.
import server/db { Tx }
import server/row
import ./access

// The database does the hashing, since a box can have 50 MB of text. Each title and note is hashed
// by itself, which is faster than quoting it.
pub fn of_box(edit tx: Tx, id: Int) -> Text {
  row.required(tx.one<Text>("""
    select encode(sha256(convert_to(concat({id}, string_agg(
      row(id, whole, suffix, date_from, date_to,
        sha256(convert_to(title, 'UTF8')), sha256(convert_to(notes, 'UTF8')))::text,
      '' order by whole, suffix)), 'UTF8')), 'hex')
    from {access.folders()} join {access.descriptions()} on folder_id = id where box_id = {id}
    """))
}
