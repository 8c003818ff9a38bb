fn page_after(ids: [Int], cursor: Text?) -> Page<Int> {
  page_of(ids, PageRequest { after: cursor, limit: 2 })
}

test "a cursor works for as long as the list begins with what was shown" {
  next = page_after([1, 2, 3], none).next
  expect page_after([1, 2, 4, 3], next).items == [4, 3]
  expect page_after([1, 2], next).items.is_empty() and page_after([1, 2], next).next is none

  changed: List<Int> = each([2, 1, 3], [1, 3, 2], [4, 1, 2, 3], [2, 3], [12, 3], [1], [])
  expect page_after(changed, next) fails error.Error { status: 409, .. }
}

test "a made-up cursor is refused" {
  expect page_after([1, 2, 3], each("zz", ".", "99999999999999999999.1")) fails error.Error {
    status: 400,
    ..,
  }

  expect page_after(
    [1, 2, 3],
    each("1", "1.1", "-1.1", "9223372036854775807.1"),
  ) fails error.Error { status: 409, .. }
}
