// Folder numbers, such as 47 and 47a.
import sql

// A suffix is letters and hyphens, and sorts by its bytes. The hyphen is there because no letters
// sort between 47 and 47a, and 47-a does. It never comes last, so there's always room below.
pub type Suffix = Text where is_suffix(it)

fn is_suffix(marks: [u8]) -> Bool {
  marks.all(mark => mark is '-' | 'a'..='z') and marks.last() != '-'
}

pub data Number { whole: Int, suffix: Suffix = "" } where whole >= 0
Number is Ordered
pub Number is sql.Row

pub Number is Shown {
  fn text(self) -> Text { "{@whole}{@suffix}" }
}

// No folder has this number. It's what the first one in a series follows.
pub fn start() -> Number { Number { whole: 0 } }

// Returns the number that runs on from this one. It's the next whole number, unless that wouldn't
// be below `limit`, which is the next number that can't move.
pub fn Number.next(self, limit: Number?) -> Number {
  proved require is_below(self, limit)
  claim self < result and is_below(result, limit)
  claim if limit is none
      or (limit is some(high) and (@whole + 1, "") < (high.whole, high.suffix[..])) {
    result.whole == @whole + 1 and result.suffix == ""
  } else {
    result.whole == @whole and result.suffix != ""
  }

  plain = Number { whole: @whole + 1 }
  if is_below(plain, limit) { plain } else { @next_suffixed(limit) }
}

// Returns a suffixed number between this one and `limit`. There always is one.
pub fn Number.next_suffixed(self, limit: Number?) -> Number {
  proved require is_below(self, limit)
  claim self < result and is_below(result, limit)
  claim result.whole == @whole and result.suffix != ""

  suffix = if limit is some(high) and high.whole == @whole {
    suffix_between(@suffix, high.suffix)
  } else {
    suffix_between(@suffix, "")
  }

  Number { whole: @whole, suffix }
}

// Returns the highest whole number below this one, which is 47 for both 48 and 47a.
pub fn Number.whole_below(self) -> Number {
  proved require start() < self
  claim result < self and result.suffix == ""
  claim every other: Number {
    if other.suffix == "" and other < self { other <= result }
  }

  Number { whole: if @suffix == "" { @whole - 1 } else { @whole } }
}

pub fn is_below(number: Number, limit: Number?) -> Bool {
  if limit is some(high) { number < high } else { true }
}

// An empty `high` sets no limit. The suffixes then run a, b, … z, za, zb.
fn suffix_between(low: Str, high: Str) -> Text {
  proved require is_suffix(low) and is_suffix(high) and (high == "" or low < high)
  claim is_suffix(result) and low < result and (high == "" or result < high)
  claim terminates
  decreases low.size + high.size

  first = low.get(0) else '-'
  if first != 'z' {
    letter = "{Char(if first == '-' { u8('a') } else { first + 1 })}"
    if high == "" or letter < high { return letter }
  }

  low_rest = if low == "" { "" } else { low[1..] }
  high_rest = if high.get(0) == first { high[1..] } else { "" }

  // allow(deep-input): callers never supply a suffix, and each is at most one mark longer than its neighbours'.
  "{Char(first)}" + suffix_between(low_rest, high_rest)
}
