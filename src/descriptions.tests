fn is_accepted(from: Str, to: Str) -> Bool {
  json.try_decode<DateRange>(json.object().put("from", from).put("to", to).finish()) is not none
}

test "a date is a real year, month or day" {
  good = each("1914", "1914-08", "1914-08-04", "1916-02-29", "0950")
  expect is_accepted(good, good)
}

test "anything else isn't a date" {
  bad = each(
    "",
    "914",
    "-914",
    "+914",
    "19145",
    "1914-13",
    "1914-8",
    "1900-02-29",
    "c.1914",
    "191é",
  )
  expect not is_accepted(bad, bad)
}

test "a range can't end before it begins, however exact its ends are" {
  expect is_accepted("1914", "1918") and is_accepted("1914", "1914-01-01")
  expect is_accepted("1914-08-04", "1914") and is_accepted("1914-08-31", "1914-08")
  expect not is_accepted("1918", "1914") and not is_accepted("1914", "1913-12-31")
  expect not is_accepted("1914-08-04", "1914-07") and not is_accepted("1914-08-04", "1914-08-03")
}
