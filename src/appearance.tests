// Default_Ignorable_Code_Point and White_Space, as Unicode's data files list them.
fn is_invisible(code: Int) -> Bool {
  code is 0xad | 0x34f | 0x61c | 0x115f..=0x1160 | 0x17b4..=0x17b5 | 0x180b..=0x180f
    or code is 0x200b..=0x200f | 0x202a..=0x202e | 0x2060..=0x206f | 0x3164 | 0xfe00..=0xfe0f
    or code is 0xfeff | 0xffa0 | 0xfff0..=0xfff8 | 0x1bca0..=0x1bca3 | 0x1d173..=0x1d17a
    or code is 0xe0000..=0xe0fff
}

fn is_white_space(code: Int) -> Bool {
  code is 0x9..=0xd | 0x20 | 0x85 | 0xa0 | 0x1680 | 0x2000..=0x200a | 0x2028..=0x2029
    or code is 0x202f | 0x205f | 0x3000
}

test "of all the characters, just the invisible ones are left out, and white space is a space" {
  set_time_limit(120s)
  for code in 0..=0x10ffff {
    c = Char.of(u32(code)) else continue
    expect is_blank("{c}") == (is_invisible(code) or is_white_space(code))
    between = key("1{c}2")
    expect (between == "12") == is_invisible(code) and (between == "1 2") == is_white_space(code)
  }
}

test "accents may be typed in any order, but one that's parted from its letter is another label" {
  expect key("\u{1ec7}") == key("e\u{302}\u{323}")
    and key("\u{1ec7}") == key("\u{ea}\u{34f}\u{323}")
  expect key("\u{304c}") == key("\u{304b}\u{3099}")
  expect key("\u{e9}") != key("e \u{301}") and key("\u{e9}") != key("\u{e8}")
}

test "nothing else makes two labels the same" {
  (one, other) = each(
    ("K", "\u{212a}"),
    ("\u{3a9}", "\u{2126}"),
    ("\u{795e}", "\u{fa19}"),
    ("1", "\u{ff11}"),
    ("2", "\u{b2}"),
    ("fi", "\u{fb01}"),
    ("-", "\u{2010}"),
  )
  expect key(one) != key(other) and key("\u{e9}{one}") != key("\u{e9}{other}")
}
