// Entries' dates that are misprinted, and the advertising that could pass for one.
import ./prints { closing_70, headings, northgate, opening, shop }
import ./spool { dates_of, money_of, outcomes_of, spooled, verdicts_of }

// These leave room for a longer date.
const wide_headings = "Date       Details                           Paid out    Paid in     Balance"
const wide_opening = "           Opening balance                                            100.00"
const wide_shop = "04 Jan     SHOP                                 10.00                  90.00"
const wide_carried = "           Balance carried forward                                     90.00"
const wide_brought = "           Balance brought forward                                     90.00"
const wide_garage = "           GARAGE                               20.00"
const wide_closing = "           Closing balance                                             70.00"
const wide_first_half: List<Text> = [wide_headings, wide_opening, wide_shop, wide_carried]

test "an entry whose date can't be read isn't given the one before it" {
  date = each("I8 Jan", "32 Jan", "18 Jan*", "Mon 18 Jan")
  entry = "{date.pad_end(11)}GARAGE                               20.00"
  expect dates_of([
    northgate("1", "1 of 2", wide_first_half),
    northgate("1", "2 of 2", [wide_headings, wide_brought, entry, wide_closing]),
  ]) == ["unreadable"]
}

test "such a date doesn't vanish for being alone above its entry, though advertising does" {
  advert = "\nCall 0800 123456 to ask about a loan.\n"
  entry = "        GARAGE                               20.00"
  expect verdicts_of([
    northgate("1", "1 of 1", [headings, opening, shop, "I2 Jan", entry, closing_70]),
    northgate("2", "1 of 1", [headings, opening, shop, advert, entry, closing_70]),
  ]) == ["unreadable", "2"]
}

const misprinted_dates: List<Text> = [
  "I8 Jan", "32 Jan", "18 Jan*", "*18 Jan", "Mon 18 Jan", "Mon  18/01", "18 Jam", "18.01", "18",
  "1801",
]

// Each has the date of GARAGE in place of its question mark.
const date_places: List<Text> = [
  "?GARAGE                               20.00",
  "?GARAGE\n           LEEDS                                20.00",
  "?\n           GARAGE                               20.00",
  "?\n           GARAGE\n           LEEDS                                20.00",
  "?                                     20.00",
]

// Page 2 has these lines, and perhaps a good date on its balance or on another entry.
fn with_second_page(lines: Str, good_date: Str, details: Str = "Details") -> List<Text> {
  balance_date = if good_date == "balance" { "04 Jan" } else { "" }
  var rows: List<Text> = [
    "Date       {details.pad_end(34)}Paid out    Paid in     Balance",
    "{balance_date.pad_end(11)}Balance brought forward                                     90.00",
    lines,
  ]

  if good_date == "entry" {
    rows.push("20 Jan     FEE                                   0.00")
  }

  rows.push(wide_closing)
  [northgate("1", "1 of 2", wide_first_half), northgate("1", "2 of 2", rows)]
}

test "an entry has the date that's printed for it, or its statement is unreadable" {
  place = each(date_places)
  good_date = each("nowhere", "balance", "entry")
  details = each("Details", "  Details", "Entries")
  right = with_second_page(place.replace("?", "18 Jan".pad_end(11)), good_date, details)
  expect dates_of(right)[1..3] == ["1999-01-04", "1999-01-18"]
  for date in misprinted_dates {
    wrong = with_second_page(place.replace("?", date.pad_end(11)), good_date, details)
    expect (date, dates_of(wrong)) == (date, [Text("unreadable")])
  }
}

test "a date that can't be read isn't passed over if its entry's amount is overleaf" {
  date = each("I8 Jan", "18 Jan*", "Mon 18 Jan").pad_end(11)
  start = each("{date}GARAGE", "{date}\n           GARAGE")
  expect verdicts_of([
    northgate("1", "1 of 3", wide_first_half),
    northgate("1", "2 of 3", [wide_headings, wide_brought, start, wide_carried]),
    northgate("1", "3 of 3", [wide_headings, wide_brought, wide_garage, wide_closing]),
  ]) == ["unreadable"]
}

test "advertising with a digit is stripped, unless it stands just where an entry's date would" {
  advert = each(
    "Call 0800 123456 to ask about a loan.\n?",
    "Call 08001 to ask about a loan.\n?",
    "Call 0800\n\n?",
    "?\n\nCall 0800\n           Ask us about a loan.\n",
    "* 24/7 *\n?",
    "Save now\n?",
    "?\nForm 12\n",
  )

  entry = each(wide_garage, "04 Jan     GARAGE                               20.00")
  pages = with_second_page(advert.replace("?", entry), each("nowhere", "balance", "entry"))
  expect money_of(spooled(pages))[1..3] == ["SHOP -10.00", "GARAGE -20.00"]
}

test "a month or a year may head entries that have their own dates" {
  title = each("1999", "Jan 1999")
  dated = "18 Jan     GARAGE                               20.00"
  expect dates_of(with_second_page("{title}\n{dated}", "nowhere"))[1..]
    == ["1999-01-04", "1999-01-18"]
  expect dates_of(with_second_page("{title}\n{wide_garage}", "nowhere")) == ["unreadable"]
}

test "a description isn't taken for a date because a wide date heading reaches over it" {
  wide = "Date posted  Details                      Paid out    Paid in     Balance"
  rows: List<Text> = [
    wide,
    opening,
    shop,
    "        24 HOUR GARAGE                       20.00",
    closing_70,
  ]
  expect outcomes_of(northgate("1", "1 of 1", rows), "date column: Date posted") is [:accepted(_)]
}
