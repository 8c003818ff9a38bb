// Pages through a list whose items can be renumbered and reordered between two requests.
//
// The library's cursor holds the last row's sort key. A folder's is its number, which changes when
// an earlier box does. So this one holds how many ids have been shown, and a hash of them.
import error
import xxh
import server/db { Page, PageRequest }

// `ids` is the whole list as it is now. Fails with 409 if it no longer begins with the ids that the
// earlier pages had.
pub fn page_of(ids: [Int], wanted: PageRequest) -> Page<Int> {
  start = if wanted.after is some(cursor) { count_shown(ids, cursor) } else { 0 }
  end = min(start + wanted.limit, ids.size)
  next: Text? = if end < ids.size { cursor_after(ids[..end]) } else { none }
  Page { items: copy ids[start..end], next }
}

fn cursor_after(shown: [Int]) -> Text { "{shown.size}.{xxh.xxh64("{shown}")}" }

fn count_shown(ids: [Int], cursor: Str) -> Int {
  count = error.check_field("after", cursor.cut('.').0.to_int(), "has to be an earlier page's next")
  if not (0 <= count <= ids.size and cursor == cursor_after(ids[..count])) {
    fail error.conflict("The earlier pages have changed. Start again.", code: "list_changed")
  }

  count
}
