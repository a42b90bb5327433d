// Gives each entry the one year that fits the statement's period and its dated subtotals.
import time { Date }
import ./dates { DaysBefore, Period, PrintedDate, Reach }

// A dated subtotal or balance that's printed after `position` entries. If it's for a whole month or
// year, the entries from `first` up to it are all in that period.
pub data Marker { first: Size, position: Size, period: Period } where first <= position

// Each holds the index of the entry that it's about.
pub type Unsettled = no_year_fits(Size) | several_years_fit(Size)

data Range { low: Date, high: Date }

// How far a two-digit year may reach back from a statement that prints no start.
const max_short_years = 10

// The date is within the period or its early days. An opening line's date has no early days.
spec fn is_reached(date: Date, reach: Reach) -> Bool {
  dates.is_within(date, reach.period, reach.days_before)
    and if reach.period.start is none and reach.opening_date is some(start) { start <= date }
}

// If the printed year has two digits, the settled date is at most ten years before the end.
pub spec fn is_recent(printed: PrintedDate, settled: Date, end: Date) -> Bool {
  if printed.year is some(year) and year < 100 {
    (settled.year + 10, settled.month, settled.day) >= (Int(end.year), end.month, end.day)
  }
}

pub fn settle(printed: [PrintedDate], reach: Reach, markers: [Marker]) -> List<Date> {
  claim if succeeds { result.size == printed.size }
  claim if succeeds {
    every index, date in printed { date.is_day(result[index]) }
  }

  claim if succeeds {
    every date in result { is_reached(date, reach) }
  }

  claim if succeeds and reach.period.start is none {
    every index, date in printed { is_recent(date, result[index], reach.period.end) }
  }

  if reach.period.start is not none { return settle_by_period(printed, reach, markers) }
  settle_by_period(with_centuries(printed, reach.period.end), reach, markers)
}

// For a statement that prints no start, writes out each two-digit year. One that's further back is
// more likely a misprint, or a description's number as in "04 Jan 76 FUELS".
fn with_centuries(printed: [PrintedDate], end: Date) -> List<PrintedDate> {
  if end.year < 100 + max_short_years { panic("printed years are far from the limit") }
  var full = List<PrintedDate>()
  for index, date in printed {
    full.push(with_century(date, end) else fail Unsettled.no_year_fits(index))
  }

  full
}

fn with_century(date: PrintedDate, end: Date) -> PrintedDate? {
  some(digits) = date.year else return date
  if digits is not 0..=99 { return date }
  year = end.year - (end.year - digits).floor_mod(100)
  is_near =
    (year + max_short_years, date.month, date.day) >= (Int(end.year), Int(end.month), Int(end.day))
  if is_near { PrintedDate { ..date, year } } else { none }
}

// If the period leaves any year open, they're all settled by the entries' order.
fn settle_by_period(printed: [PrintedDate], reach: Reach, markers: [Marker]) -> List<Date> {
  claim if succeeds { result.size == printed.size }
  claim if succeeds {
    every index, date in printed { date.is_day(result[index]) }
  }

  claim if succeeds {
    every date in result { is_reached(date, reach) }
  }

  // With no first day, only the dates that print their years are settled by the period alone.
  period = reach.period
  widest = Range { low: reach.first_day() else years_before(period.end, 100), high: period.end }
  early = early_days(period, reach.days_before)
  var settled = List<Date>(), doubtful: Size? = none
  for index, date in printed {
    if day_among(date, early) is some(day) {
      if earliest(date, widest) is not none { doubtful = doubtful else index }
      settled.push(day)
      continue
    }

    first = earliest(date, widest) else fail Unsettled.no_year_fits(index)
    if latest(date, widest) != first { return settle_in_order(printed, reach, markers) }

    settled.push(first)
  }

  // An early date that fits the period too is left to the entries' order, if they're in order.
  index = doubtful else return settled
  settle_in_order(printed, reach, markers) catch :no_year_fits(_) {
    fail Unsettled.several_years_fit(index)
  }
}

// Entries are printed in order, so each is as early as the one before it allows, and as late as the
// one after it allows. Its year is settled when those two agree. An early entry may stand
// anywhere, so its year is settled when its place rules out every such day in the period.
fn settle_in_order(printed: [PrintedDate], reach: Reach, markers: [Marker]) -> List<Date> {
  claim if succeeds { result.size == printed.size }
  claim if succeeds {
    every index, date in printed { date.is_day(result[index]) }
  }

  claim if succeeds {
    every date in result { is_reached(date, reach) }
  }

  period = reach.period
  start = reach.first_day() else assumed_start(printed, period, markers)
  whole = Range { low: start, high: period.end }
  var ranges = List.filled(printed.size, whole)
  for marker in markers {
    invariant every range in ranges {
      range.high <= period.end and if reach.first_day() is some(day) { day <= range.low }
    }

    narrow(edit ranges, marker)
  }

  // A marker below an early entry limits the entry above that one.
  early = early_days(period, reach.days_before)
  for index in reverse 1..printed.size {
    if day_among(printed[index], early) is none { continue }
    ranges[index - 1].high = earlier(ranges[index - 1].high, ranges[index].high)
  }

  var settled = List<Date>(), low = whole.low
  for index, date in printed {
    invariant whole.low <= low and every range in ranges { range.high <= period.end }

    low = later(low, ranges[index].low)
    if day_among(date, early) is some(day) {
      ranges[index].low = low
      settled.push(day)
      continue
    }

    low = earliest(date, Range { ..ranges[index], low }) else fail Unsettled.no_year_fits(index)
    settled.push(low)
  }

  var high = period.end
  for index, date in reverse printed {
    high = earlier(high, ranges[index].high)
    if settled[index] < whole.low {
      nearby = around(ranges[index].low, high, reach.days_before, whole)
      if earliest(date, nearby) is not none { fail Unsettled.several_years_fit(index) }
      continue
    }

    if latest(date, Range { low: settled[index], high }) != settled[index] {
      fail Unsettled.several_years_fit(index)
    }

    high = settled[index]
  }

  settled
}

// Returns the days before the period that an early entry may have, if there are any.
fn early_days(period: Period, days_before: DaysBefore) -> Range? {
  claim if result is some(days) {
    dates.is_within(days.low, period, days_before) and days.high <= period.end
  }

  if days_before == 0 { return none }
  start = try period.start
  if start > period.end { panic("a printed period never ends before it starts") }
  Range { low: moved(start, -days_before), high: moved(start, -1) }
}

fn day_among(date: PrintedDate, days: Range?) -> Date? {
  claim if result is some(day) {
    days is some(range) and range.low <= day <= range.high and date.is_day(day)
  }

  earliest(date, try days)
}

// Returns the days of the period that an entry could have, if it stands between these two dates. A
// purchase inside the period could be printed as many days late as an early one.
fn around(above: Date, below: Date, days_before: DaysBefore, whole: Range) -> Range {
  Range {
    low: later(whole.low, moved(earlier(above, below), -days_before)),
    high: earlier(whole.high, moved(later(above, below), days_before)),
  }
}

// A statement that shows no first day is taken to reach back a year from the first date that it
// gives.
fn assumed_start(printed: [PrintedDate], period: Period, markers: [Marker]) -> Date {
  if printed.first()?.in_full() is some(date) { return date }
  first = markers.first() else return years_before(period.end, 1)
  if first.position == 0 {
    first.period.end
  } else {
    first.period.start else years_before(first.period.end, 1)
  }
}

fn narrow(edit ranges: List<Range>, marker: Marker) {
  claim ranges.size == old ranges.size
  claim every index, range in ranges {
    (old ranges)[index].low <= range.low and range.high <= (old ranges)[index].high
  }

  end = marker.period.end
  if marker.position > 0 {
    edit above = ranges[marker.position - 1]
    above.high = earlier(above.high, end)
  }

  if marker.position < ranges.size {
    edit below = ranges[marker.position]
    below.low = later(below.low, if marker.period.start is none { end } else { day_after(end) })
  }

  if marker.period.start is some(start) and marker.first < marker.position {
    ranges[marker.first].low = later(ranges[marker.first].low, start)
  }
}

fn earliest(date: PrintedDate, range: Range) -> Date? {
  claim if result is some(full) { range.low <= full <= range.high and date.is_day(full) }

  for year in range.low.year..range.high.year + 1 {
    if date.in_year(year) is some(full) and range.low <= full <= range.high { return full }
  }

  none
}

fn latest(date: PrintedDate, range: Range) -> Date? {
  for year in reverse range.low.year..range.high.year + 1 {
    if date.in_year(year) is some(full) and range.low <= full <= range.high { return full }
  }

  none
}

fn earlier(a: Date, b: Date) -> Date {
  if a < b { a } else { b }
}

fn later(a: Date, b: Date) -> Date {
  if a < b { b } else { a }
}

fn moved(date: Date, days: Int) -> Date {
  date.plus_days(days) else panic("printed years are far from the limit")
}

fn day_after(date: Date) -> Date { moved(date, 1) }

// Returns the first day of the span of this many years that ends on `end`.
fn years_before(end: Date, years: Int) -> Date {
  day_after(end.plus_months(-12 * years) else panic("printed years are far from the limit"))
}
