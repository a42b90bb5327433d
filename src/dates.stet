// Dates and periods, as statements print them.
import json { Json }
import time { Date }
import ./links
import ./words { Word }

pub type Order = day_first | month_first

// The year may be left out, or have just two digits.
pub data PrintedDate { day: Int, month: Int, year: Int? = none }

// A period that's printed as a single date has no start.
pub data Period is Json { start: Date? = none, end: Date }

// How many days before its period's first day an entry may be dated.
pub const max_days_before = 31
pub type DaysBefore = Int where 0 <= it <= max_days_before

// The date isn't after the period, or more than this many days before its start.
pub spec fn is_within(date: Date, period: Period, days_before: Int) -> Bool {
  date <= period.end
    and if period.start is some(start) { start.day_number() - date.day_number() <= days_before }
}

// How far a statement's entries may reach. The period is always as it's printed.
pub data Reach {
  period: Period,
  opening_date: Date? = none,   // It only counts if the period prints no start.
  days_before: DaysBefore = 0,  // It only counts if the period prints one.
}

// Returns the first day for an entry that isn't early, if the statement shows one.
pub fn Reach.first_day(self) -> Date? { @period.start else @opening_date }

// A period's two-digit year is in the century that starts here.
const first_short_year = 1950

// The most words in a date.
pub const max_words = 3

const month_names: List<Text> = [
  "january", "february", "march", "april", "may", "june",
  "july", "august", "september", "october", "november", "december",
]

const ordinal_endings: List<Text> = ["st", "nd", "rd", "th"]

// Returns none if that year lacks this day, or isn't the year that's printed.
pub fn PrintedDate.in_year(self, year: Int) -> Date? {
  if @year is some(printed) and printed != year and printed != year % 100 { return none }
  Date.of(year, @month, @day)
}

pub fn PrintedDate.is_day(self, date: Date) -> Bool {
  claim result
    == (date.day == @day
      and date.month == @month
      and (@year is none or @year == Int(date.year) or @year == Int(date.year) % 100))

  @in_year(date.year) == date
}

// Returns none if no year is printed.
pub fn PrintedDate.in_full(self) -> Date? { @in_year(full_year(try @year)) }

fn full_year(year: Int) -> Int {
  if year >= 100 { year } else { first_short_year + (year - first_short_year).floor_mod(100) }
}

pub fn month_named(key: Str) -> Int? {
  if key.size < 3 { return none }
  1 + try month_names.find_where(name => name.starts_with(key))
}

pub fn could_start_date(word: Word) -> Bool {
  word.has_digit() or month_named(word.key) is not none
}

// Returns the date that starts the line, and how many words it takes.
pub fn leading_date(line: [Word], order: Order) -> (PrintedDate, Size)? {
  first = try line.first()
  if not could_start_date(first) { return none }

  // A day with one digit may be padded, as in "Jan  2".
  is_padded =
    line.get(1) is some(day) and day.text.size <= 2 and day.span.start - first.span.end == 2
  cell_size = words.cell_end(line, if is_padded and not first.has_digit() { 1 } else { 0 })
  for size in reverse 1..min(cell_size, max_words) + 1 {
    if line[size - 1].is_ornament() { continue }
    if parse_date(words.text_of(line[..size]), order) is some(date) { return (date, size) }
  }

  none
}

// Returns how many of the first words are a date or a month with its year, in brackets or not.
pub fn date_word_count(line: [Word], order: Order) -> Size? {
  if line.is_empty() { return none }
  if leading_date(line, order) is some((_, size)) { return size }
  for size in reverse 1..min(words.cell_end(line, 0), max_words) + 1 {
    text = words.text_of(line[..size]).trim_chars(ascii_set("()[]:*"))
    is_month = size == 2 and whole_month_or_year(text) is not none
    if is_month or parse_date(text, order) is not none { return size }
  }

  none
}

// Reads dates such as 15 Dec 1998, 15DEC98, Dec 15th, 15/12, 15.12.98 and 1998-12-15.
pub fn parse_date(text: Str, order: Order) -> PrintedDate? {
  parts = try parts_of(text)
  if not (2 <= parts.size <= 3) { return none }
  if month_named(parts[0]) is some(month) { return date_of(parts[1], month, parts.get(2)) }
  if month_named(parts[1]) is some(month) { return date_of(parts[0], month, parts.get(2)) }

  // With a blank or a single point, two numbers are more likely something else, such as 15.12.
  if text.has(' ') or text.has(',') or text.count(".") == 1 { return none }
  if parts is [year, month, day] and year.size == 4 {
    return date_of(day, try small_number(month), year)
  }

  (day, month) = if order is :day_first { (parts[0], parts[1]) } else { (parts[1], parts[0]) }
  date_of(day, try small_number(month), parts.get(2))
}

fn date_of(day_digits: Str, month: Int, year_digits: Str?) -> PrintedDate? {
  day = try small_number(day_digits)
  if not (1 <= day <= 31 and 1 <= month <= 12) { return none }
  digits = year_digits else return PrintedDate { day, month }
  year = try if digits.size == 2 { small_number(digits) } else { long_year(digits) }
  PrintedDate { day, month, year }
}

fn small_number(digits: Str) -> Int? {
  if digits.size <= 2 { digits.to_int() } else { none }
}

fn long_year(digits: Str) -> Int? {
  if digits.size == 4 and digits.to_int() is some(year) and 1900 <= year <= 2199 {
    year
  } else {
    none
  }
}

// Returns the runs of digits and of letters, without the endings of ordinals.
fn parts_of(text: Str) -> List<Text>? {
  var parts = List<Text>(), at = 0
  while at < text.size {
    start = at
    if text[at].is_digit() {
      while at < text.size and text[at].is_digit() { at += 1 }
      parts.push(text[start..at])
    } else if text[at].is_letter() {
      while at < text.size and text[at].is_letter() { at += 1 }
      name = text[start..at].lower_ascii()
      is_ending = start > 0 and text[start - 1].is_digit() and ordinal_endings.has(name)
      if not is_ending { parts.push(name) }
    } else if text[at] is ' ' | '/' | '-' | '.' | ',' {
      at += 1
    } else {
      return none
    }
  }

  parts
}

// Reads two dates, a single date, a month or a year. Only the first of two may lack its year.
pub fn parse_period(text: Str, order: Order) -> Period? {
  lower = text.lower_ascii()
  if parse_date(lower, order)?.in_full() is some(end) { return Period { end } }
  if whole_month_or_year(lower) is some(period) { return period }
  (start, end) = try links.dates_around(lower, order)
  period_from(start, end)
}

fn period_from(printed_start: PrintedDate, end: Date) -> Period? {
  wraps = (printed_start.month, printed_start.day) > (Int(end.month), Int(end.day))
  year = printed_start.year.map(full_year) else (if wraps { end.year - 1 } else { end.year })
  start = try printed_start.in_year(year)
  if start <= end { Period { start, end } } else { none }
}

fn whole_month_or_year(text: Str) -> Period? {
  parts = try parts_of(text)
  year = try long_year(try parts.last())
  (first_month, month_count) = match parts {
    [_] => (1, 12)
    [name, _] => (try month_named(name), 1)
    else => return none
  }

  start = try Date.of(year, first_month, 1)
  Period { start, end: try start.plus_months(month_count)?.plus_days(-1) }
}
