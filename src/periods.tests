// A statement's period or date.
import ./prints { closing_100, northgate, opening, page_with, whole_january, whole_table }
import ./samples { header_of }
import ./spool { dates_of, verdicts_of }

test "a period isn't cut short at a gap" {
  page = northgate("1", "1 of 1", whole_table).replace(whole_january, "1 Jan 1999  -  31 Jan 1999")
  expect dates_of([page]) == ["1999-01-01 1999-01-31", "1999-01-04", "1999-01-20"]
}

const next_line = "\n                  "

test "a period's two dates are read together, however they're spaced or wrapped" {
  label = each("Statement period  ", "Statement period  From ", "Statement period\n  ")
  (start, end) =
    each(("1 Jan 1999", "1 Feb 1999"), ("01/01/99", "01/02/99"), ("Jan 1", "Feb 1 1999"))
  link = each("to", "TO", "through", "thru", "until", "-", "–")
  (before, after) = each((" ", "  "), ("   ", " "), ("  ", "      "), ("\n  ", " "), (" ", "\n  "))
  period = "{label}{start}{before}{link}{after}{end}{each("", "     Leeds branch")}"
  expect dates_of([page_with(period: period)])
    == ["1999-01-01 1999-02-01", "1999-01-04", "1999-01-20"]
}

test "a period's start isn't taken for the statement's date, for want of a joining word" {
  link = each("    To: ", "\nTo: ", "  —  ", "  --  ", "  till  ", "  up to  ")
  expect dates_of([page_with(period: "Statement period  1 Jan 1999{link}31 Jan 1999")])
    == ["1999-01-01 1999-01-31", "1999-01-04", "1999-01-20"]
  expect dates_of([page_with(period: "Statement date  31 Jan 1999    Next statement  28 Feb 1999")])
    == ["1999-01-31", "1999-01-04", "1999-01-20"]
}

const joining_words: List<Text> = ["to", "Through", "thru", "UNTIL", "till", "up to", "Up To"]

const joining_dashes: List<Text> = ["-", "–", "—", "--", "——", "-–—", "- -", "----------"]

test "any joining word or dashes make one period, and never leave its start as its end" {
  link = each(joining_words.flat_map(word => [word, "{word}:", "{word} :"]) + joining_dashes)
  (start, end) = each(("1 Jan 1999", "1 Feb 1999"), ("01/01/99", "01/02/99"))

  // Only punctuation may touch a date.
  is_dashes = joining_dashes.has(link)
  before = each(if is_dashes { "" } else { " " }, " ", "    ", "\n")
  after = each(if is_dashes or link.ends_with(":") { "" } else { " " }, " ", "    ", next_line)
  if before == "\n" and after == next_line { return }

  period = "Statement period  {start}{before}{link}{after}"
  expect dates_of([page_with(period: period + end)])
    == ["1999-01-01 1999-02-01", "1999-01-04", "1999-01-20"]

  // A dash that touches what follows could be a minus, so it doesn't show that a date is damaged.
  if after == " " or after == "    " {
    expect dates_of([page_with(period: period + end.replace("99", "9Q"))]) == ["bad_date"]
  }
}

test "what may be a period's start is never taken for the whole of it" {
  rest = each(
    "1 Jan 1999   31 Jan 1999",
    "01/01/99 ...... 31/01/99",
    "1 Jan 1999{next_line}31 Jan 1999",
    "1 Jan 1999  -  3l Jan 1999",
    "1 Jan 1999{next_line}to 31 Jan 19Q9",
    "January 1999  -  March 1999",
    "From 1 Jan 1999",
    "1 Jan 1999\nStatement period to  31 Jan 19Q9",
  )

  expect dates_of([page_with(period: "Statement period  {rest}")]) == ["bad_date"]
}

test "other dates and dashes around a statement's date aren't part of it" {
  lines = each(
    "Statement date  31 Jan 1999\nNext statement  28 Feb 1999",
    "Statement date  31 Jan 1999\nLimit valid until 30 Jun 1999",
    "Statement date  31 Jan 1999   31/01/99",
    "Statement date  31 Jan 1999   - Leeds -",
    "Statement date  31 Jan 1999   ---\n14 MILL LANE",
    "Statement date  31 Jan 1999   To: MRS A OKAFOR",
    "Statement date  31 Jan 1999   Up 5% on the year",
    "Statement date  31 Jan 1999   -100.00",
    "Statement date  31 Jan 1999   To report a lost card, call us",
    "Statement date   Next statement\n31 Jan 1999      28 Feb 1999",
  )

  expect dates_of([page_with(period: lines)]) == ["1999-01-31", "1999-01-04", "1999-01-20"]
}

test "a quiet month doesn't vanish into the one before it, if the form feed between them is lost" {
  january = northgate("1", "1 of 1", [opening, closing_100])
  expect verdicts_of([january + january.replace("Jan", "Mar")]) == ["unplaced_page"]
}

test "a sheet that prints two statements' headings is never one statement's page" {
  periods = [
    "Statement period January 1999",
    "Statement period 2 Jan to 31 Jan 1999",
    "Statement period February 1999",
    "Statement date 31 Jan 1999",
    "Statement date 28 Feb 1999",
  ]

  (first, second) = (each(0..periods.size), each(0..periods.size))
  sheet = [first, second]
    .map(at => "A/C No 1   Page 1 of 1\n{periods[at]}\n\n{opening}\n{closing_100}\n")
    .join("")

  // A statement's date may be the day that it was printed, so it needn't be its period's last.
  is_one = first == second or periods[first].contains("date") != periods[second].contains("date")
  expect verdicts_of([sheet]) == [Text(if is_one { "1" } else { "unplaced_page" })]
}

expect header_of("A/C No 1   Page 1\nStatement period 1 Dec 1998 to 1 Jan 19Q9").period is none

test "a column of dates doesn't give a second period, even if their labels are the same" {
  text = "A/C No 1   Page 1   Date 31 Jan 1999\nDate         Balance\n01 Jan 1999  B/F  5.00"
  expect header_of(text, "period: Date").period == dates.parse_period("31 Jan 1999", :day_first)
}
