fn period_of(text: Str) -> Period {
  dates.parse_period(text, :day_first) else panic("the sample is a period")
}

// Each entry is on the 15th of its month.
fn years_of(
  months: [Int],
  period: Str,
  markers: [Marker] = [],
  days_before: DaysBefore = 0,
) -> List<Int> {
  printed = months.map(month => PrintedDate { day: 15, month })
  settle(printed, Reach { period: period_of(period), days_before }, markers)
    .map(date => Int(date.year))
}

fn marker(first: Size, position: Size, period: Str) -> Marker {
  Marker { first, position, period: period_of(period) }
}

test "a short period settles the years, whatever the entries' order" {
  expect years_of([1, 12], "1 Dec 1999 to 31 Jan 2000") == [2000, 1999]
  expect years_of([12, 2], "1 Dec 1999 to 31 Jan 2000") fails :no_year_fits(1)
}

test "a long period needs the entries' order, or dated subtotals" {
  period = "1 Jan 1997 to 31 Dec 1998"
  expect years_of([3, 9, 2], period) == [1997, 1997, 1998]
  expect years_of([3, 9], period) fails :several_years_fit(1)
  expect years_of([3, 9], period, [marker(0, 1, "March 1998")]) == [1998, 1998]
  expect years_of([3, 9], period, [marker(0, 1, "1997")]) == [1997, 1998]
  expect years_of([3, 9], period, [marker(0, 2, "30 Sep 1997")]) == [1997, 1997]
}

test "a statement with only a date reaches back a year, unless a subtotal is older" {
  expect years_of([12, 1], "31 Jan 1999") == [1998, 1999]
  expect years_of([3, 9, 2], "30 Sep 1999") fails :no_year_fits(2)
  expect years_of([3, 9, 2], "30 Sep 1999", [marker(0, 2, "1998")]) == [1998, 1998, 1999]
}

test "29 February needs a leap year, and a printed year is kept" {
  period = period_of("1 Jan 1998 to 31 Dec 2001")
  printed = [PrintedDate { day: 29, month: 2 }, PrintedDate { day: 1, month: 1, year: 99 }]
  expect settle(printed, Reach { period }, []).map(date => Int(date.year)) == [2000, 1999]
}

type Month = Int where 1 <= it <= 12
type Position = Int where 0 <= it <= 3

test "years are settled just when exactly one choice of them fits" (
  months: [Month; 3],
  position: Position,
  marked: Month,
) {
  var fitting = List<List<Int>>()
  for choice in 0..8 {
    years: List<Int> = [1997 + choice / 4, 1997 + choice / 2 % 2, 1997 + choice % 2]
    var days = List.filled_by(3, index => (years[index], Int(months[index]), 15))
    days.insert(position, (1998, marked, 1))
    if days.is_sorted() { fitting.push(years) }
  }

  printed = months.map(month => Int(month))
  markers = [marker(0, position, "1/{marked}/98")]
  match fitting {
    [] => expect years_of(printed, "1/1/97 - 31/12/98", markers) fails :no_year_fits(_)
    [only] => expect years_of(printed, "1/1/97 - 31/12/98", markers) == only
    else => expect years_of(printed, "1/1/97 - 31/12/98", markers) fails :several_years_fit(_)
  }
}

test "each of the days before a month is early, with or without its year, and no other day is" {
  period = period_of(each("January 1900", "March 1996", "March 1999", "January 2000"))
  start = period.start else panic("a month has a start")
  days_before: DaysBefore = each(0, 1, 7, 31)
  for distance in -40..70 {
    day = start.plus_days(distance) else panic("that's a date")
    years: List<Int?> = [none, day.year, day.year % 100]
    for year in years {
      printed = [PrintedDate { day: day.day, month: day.month, year }]
      if distance >= -days_before and day <= period.end {
        expect settle(printed, Reach { period, days_before }, []) == [day]
      } else {
        expect settle(printed, Reach { period, days_before }, []) fails :no_year_fits(0)
      }
    }
  }
}

test "an early entry may stand anywhere in a long period, and settles no other entry's year" {
  period = period_of("1 Jan 1997 to 31 Dec 1998")
  early = PrintedDate { day: 28, month: 12, year: 1996 }
  at = each(0..4)
  var printed = [3, 9, 2].map(month => PrintedDate { day: 15, month })
  var years: List<Int> = [1997, 1997, 1998]
  printed.insert(at, early)
  years.insert(at, 1996)
  week = Reach { period, days_before: 7 }
  expect settle(printed, week, []).map(date => Int(date.year)) == years
  expect settle(printed, Reach { period, days_before: 3 }, []) fails :no_year_fits(_)
  expect settle([PrintedDate { day: 15, month: 3 }, early], week, []) fails :several_years_fit(0)
}

test "a date that fits both the early days and the period isn't guessed" {
  expect years_of([3, 12], "1999", days_before: 31) fails :several_years_fit(1)
  expect years_of([12], "1999", days_before: 17) fails :several_years_fit(0)
  expect years_of([12], "1999", days_before: 16) == [1999]
  expect years_of([3, 2, 12], "1/1/97 - 31/12/98", days_before: 31) fails :several_years_fit(2)
}

test "such a date is early if the entries' order or a subtotal rules out the period's" {
  expect years_of([12, 3], "1999", days_before: 31) == [1998, 1999]
  expect years_of([1, 12, 3], "1999", days_before: 31) == [1999, 1998, 1999]
  expect years_of([12], "1999", [marker(0, 1, "January 1999")], 31) == [1998]
  expect years_of([12], "1999", [marker(0, 1, "December 1999")], 31) fails :several_years_fit(0)
  expect years_of([3, 12, 9, 2], "1/1/97 - 31/12/98", days_before: 31) == [1997, 1996, 1997, 1998]
}

test "entries or totals that are out of order rule nothing out" {
  expect years_of([12, 3, 1], "1999", days_before: 31) fails :several_years_fit(0)
  expect years_of([3, 12], "1999", [marker(0, 2, "1 Jan 1999")], 31) fails :several_years_fit(1)

  markers = [marker(0, 1, "December 1999"), marker(1, 1, "1 Jan 1999")]
  expect years_of([12], "1999", markers, 31) fails :several_years_fit(0)
}

test "a purchase that's printed a few days late in December isn't moved back a year" {
  late = PrintedDate { day: 26, month: 12 }
  year = Reach { period: period_of("1999"), days_before: 7 }
  expect settle([late, PrintedDate { day: 19, month: 12 }], year, []) fails :several_years_fit(0)
  expect settle([late, PrintedDate { day: 18, month: 12 }], year, [])[0].year == 1998

  longer = Reach { period: period_of("1 Jan 1999 to 31 Jan 2000"), days_before: 7 }
  second = PrintedDate { day: 2, month: 1, year: 2000 }
  expect settle([second, late], longer, []) fails :several_years_fit(1)
  expect settle([PrintedDate { day: 3, month: 1, year: 2000 }, late], longer, [])[1].year == 1998
}

// The period starts in July, so 15 June is early. No two different days are within 16 of each
// other.
test "with early days too, years are settled just when exactly one choice of them fits" {
  months: List<Int> = [each(3, 6, 7, 11), each(3, 6, 7, 11), each(3, 6, 7, 11)]
  (position, marked) = (each(0..4), each((1997, 9), (1998, 5), (1998, 9), (1999, 5)))
  var fitting = List<List<Int>>()
  for choice in 0..27 {
    years: List<Int> = [1997 + choice / 9, 1997 + choice / 3 % 3, 1997 + choice % 3]
    var days = List.filled_by(3, index => (years[index], months[index]))
    days.insert(position, marked)
    days.retain(day => day != (1997, 6))
    if days.is_sorted() and days.all(day => (1997, 7) <= day <= (1999, 6)) { fitting.push(years) }
  }

  period = "1/7/97 - 30/6/99"
  markers = [marker(0, position, "15/{marked.1}/{marked.0}")]
  match fitting {
    [] => expect years_of(months, period, markers, 16) fails :no_year_fits(_)
    [only] => expect years_of(months, period, markers, 16) == only
    else => expect years_of(months, period, markers, 16) fails :several_years_fit(_)
  }
}
