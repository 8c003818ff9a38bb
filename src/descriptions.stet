// What a volunteer types about a folder.
import json { Json }
import time { Date }
import ./appearance

pub type Title = Text where it.size <= 1_000, not appearance.is_blank(it), "can't be blank"
pub type Notes = Text where it.size <= 4_000

// Old papers are often dated only to the year or the month.
pub type PartialDate = Text
  where is_partial_date(it), "must be a date like 1914, 1914-08 or 1914-08-04"

fn is_partial_date(text: Str) -> Bool {
  match text.size {
    4 => Date.parse("{text}-01-01") is not none
    7 => Date.parse("{text}-01") is not none
    10 => Date.parse(text) is not none
    else => false
  }
}

// Both ends are included, so 1914-08 to 1914 runs from August to the end of that year.
pub data DateRange { from: PartialDate, to: PartialDate }
  where from <= to or from.starts_with(to), "can't end before it begins"

pub DateRange is Json

pub DateRange is Shown {
  fn text(self) -> Text {
    if @from == @to { "{@from}" } else { "{@from} to {@to}" }
  }
}

// An undated folder has no `dates`.
pub data Description { title: Title, dates: DateRange? = none, notes: Notes = "" }
pub Description is Json
