// The nights for which a clock file can be trusted. On any other, the clocks may have changed in a
// way that it doesn't list.
import time { Date }
import ./dates { format_night }

// A range of nights by their evenings' dates, which includes both ends.
pub data Coverage { first: Date, last: Date } where not last.is_before(first)

pub spec fn Coverage.has(self, night: Date) -> Bool {
  @first.day_number() <= night.day_number() <= @last.day_number()
}

// Covers whole years, from the earliest of these dates to the latest, or all years if there are
// none.
pub fn Coverage.of_years(dates: [Date]) -> Coverage {
  claim every night: Date {
    result.has(night)
      == (dates.size == 0
        or (any date in dates { date.year <= night.year })
          and any date in dates { date.year >= night.year })
  }

  years = dates.map(date => date.year)
  Coverage {
    first: Date { year: years.min() else 0, month: 1, day: 1 },
    last: Date { year: years.max() else 9999, month: 12, day: 31 },
  }
}

// A night was asked for that the file doesn't cover.
pub data Uncovered { file: Text, coverage: Coverage, night: Date }

pub fn Coverage.check(self, file: Str, nights: [Date]) {
  claim succeeds == every night in nights { @has(night) }

  // It names the first one that isn't covered.
  claim if fails Uncovered(refusal) {
    refusal.coverage == self and nights.first_where(night => not @has(night)) == refusal.night
  }

  for night in nights {
    if night.is_before(@first) or night.is_after(@last) {
      fail Uncovered { file, coverage: self, night }
    }
  }
}

pub Uncovered is Shown {
  fn text(self) -> Text {
    """
      error: {@file} covers the nights {@coverage.first} to {@coverage.last}, not {format_night(@night)}
        list every clock change up to the nights you want, and give the nights in a `covers` line
      """
  }
}
