// How a cataloguer might write a year that a test has made up. It uses none of the program's dates.
import ./directory { Bounds }

pub type Years = Int where 0 <= it <= 12
pub type Blur = Int where -5 <= it <= 5
pub type Dating = undated | exact | about(Blur) | decade | by(Years) | before(Years) | after(Years)

// A date as it's written, and the first and last years that its wording allows.
pub data Dated { wording: Text = "", first: Int = 0, last: Int = 9999 }

pub fn Dating.of(self, year: Int) -> Dated {
  match self {
    :undated => Dated {}
    :exact => Dated { wording: "{year}", first: year, last: year }
    :about(error) => {
      guess = year + error
      Dated { wording: "about {guess}", first: guess - 5, last: guess + 5 }
    }
    :decade => {
      first = year - year % 10
      Dated { wording: "{first}s", first, last: first + if first % 100 == 0 { 99 } else { 9 } }
    }
    :by(later) => Dated { wording: "by {year + later}", last: year + later }
    :before(later) => Dated { wording: "before {year + later}", last: year + later }
    :after(earlier) => Dated { wording: "after {year - earlier}", first: year - earlier }
  }
}

// The date as it ends a clause.
pub fn Dating.wording(self, year: Int) -> Text {
  if self is :undated { "" } else { ", {@of(year).wording}" }
}

pub fn has_year(range: Bounds, year: Int) -> Bool {
  (range.earliest else "0000") <= "{year}-06-30" <= (range.latest else "9999")
}
