fn date(text: Str) -> Date { Date.parse(text) else panic("not a date") }
fn parse(text: Str) -> Nights { parse_nights(text.words().list()) }

// Returns the days of the month that `nights` picks out of a range.
fn days(nights: Str, first: Str, last: Str) -> List<Int> {
  picked = parse(nights)
  date(first).through(date(last)).filter(night => picked.has(night)).map(night => Int(night.day))
}

test "weekdays, which may wrap around the week" {
  monday = "2027-02-01"
  expect days(each("fri", "Friday", "FRI", "fri to fri"), monday, "2027-02-14") == [5, 12]
  expect days("mon to thu", monday, "2027-02-07") == [1, 2, 3, 4]
  expect days("sat to mon", monday, "2027-02-07") == [1, 6, 7]
}

test "every weekday and month, in full or by three letters" {
  for index, name in "monday tuesday wednesday thursday friday saturday sunday".words().list() {
    for word in [name, name[..3]] { expect days(word, "2027-02-01", "2027-02-07") == [index + 1] }
  }

  months = "january february march april may june july august september october november december"
  for index, name in months.words().list() {
    first = "2027-{(index + 1).zero_pad(2)}-01"
    for word in [name, name[..3]] { expect days("1 {word}", first, first) == [1] }
  }
}

test "a range that ends on 28 February leaves out the 29th" {
  expect days("1 mar to 28 feb", "2028-02-27", "2028-03-01") == [27, 28, 1]
}

test "days of every year, which may wrap around the year" {
  expect days("24 dec", "2027-01-01", "2028-12-31") == [24, 24]
  expect days("30 jan to 2 February", "2027-01-01", "2027-12-31") == [30, 31, 1, 2]
  expect days("30 dec to 2 jan", "2027-06-01", "2028-06-01") == [30, 31, 1, 2]
}

test "29 February only comes in a leap year, but can end a range in any" {
  expect days("29 feb", "2027-01-01", "2028-12-31") == [29]
  expect days("27 feb to 29 feb", "2027-01-01", "2028-12-31") == [27, 28, 27, 28, 29]
}

test "dates, which include both ends" {
  expect days("2027-12-24", "2026-01-01", "2028-12-31") == [24]
  expect days("2027-12-30 to 2028-01-02", "2026-01-01", "2029-12-31") == [30, 31, 1, 2]
}

expect parse("2027-01-02 to 2027-01-01") fails :backward
expect parse(each("", "to", "fr", "fri sat", "fri to", "fri to 2027-01-01")) fails :unknown
expect parse(each("30 feb", "0 jan", "99999999999999 jan", "dec 24", "2027-02-29")) fails :unknown
expect parse("2027-01-01 to fri") fails :unknown
expect format_night(date("2027-01-08")) == "Fri 2027-01-08"
