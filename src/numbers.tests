fn number(text: Str) -> Number {
  digits = text.bytes.count(byte => byte.is_digit())
  Number { whole: text[..digits].to_int() else panic("no digits"), suffix: text[digits..] }
}

fn between(low: Str, high: Str) -> Text { "{number(low).next_suffixed(number(high))}" }

expect number("9") < number("10") and number("47") < number("47a") and number("47z") < number("48")

test "numbers run on until they'd reach the limit" {
  expect "{start().next(none)}" == "1"
  expect "{number("47c").next(none)}" == "48"
  expect "{number("46").next(number("47a"))}" == "47"
  expect "{number("47").next(number("48"))}" == "47a"
  expect "{start().next(number("1"))}" == "0a"
}

test "suffixes go through the alphabet, and there's room between any two" {
  expect between("47", "48") == "47a"
  expect between("47a", "48") == "47b"
  expect between("47z", "48") == "47za"
  expect between("47", "47b") == "47a"
  expect between("47a", "47b") == "47aa"
  expect between("47", "47a") == "47-a"
  expect between("47", "47-a") == "47--a"
  expect between("47-z", "47a") == "47-za"
  expect between("47a", "47aa") == "47a-a"
}

test "a gap can be split again and again, and the printed numbers sort too" (
  goes_left: List<Bool>,
) {
  var low = number("47"), high = number("48")
  for is_left in goes_left {
    middle = low.next_suffixed(high)
    expect "{low}" < "{middle}" and "{middle}" < "{high}"
    if is_left { high = middle } else { low = middle }
  }
}
