// Where an entry's day and year come from.
import ./prints {
  closing, closing_90, first_half, headings, northgate, opening, page_with, undated_pay,
}
import ./spool { dates_of, money_of }

// Page 2 starts with a dated balance, and then an entry that has no date.
fn after_dated_balance(date: Str, balance: Str) -> List<Text> {
  [
    northgate("1", "1 of 2", first_half),
    northgate("1", "2 of 2", [headings, "{date}  {balance}", undated_pay, closing]),
  ]
}

test "an entry with no date has that of the brought-forward line above it" {
  balance = "Balance brought forward                                     90.00"
  expect dates_of(after_dated_balance("20 Jan", balance))[1..] == ["1999-01-04", "1999-01-20"]
}

// The period's first or last day may be printed there whatever day the entries have reached.
test "a balance that starts a page dates the entries below it, unless it may be the period's date" {
  balance = each(
    "Balance brought forward                                     90.00",
    "Brought forward",
    "Uebertrag                                                   90.00",
    "                                                            90.00",
  )
  day = each(1, 4, 5, 20, 30, 31)
  dates = dates_of(after_dated_balance("{day.zero_pad(2)} Jan", balance))
  if day == 31 {
    expect dates == ["ambiguous"]
  } else {
    expect dates[1..] == ["1999-01-04", "1999-01-{max(day, 4).zero_pad(2)}"]
  }
}

test "a brought-forward line that has words and no amount still dates the entries below it" {
  pages = after_dated_balance("20 Jan", "Brought forward {each("from page 1", "at 20 Jan")}")
  expect dates_of(pages)[1..] == ["1999-01-04", "1999-01-20"]
}

test "an opening balance isn't dated by the statement's date beside it" {
  page = page_with(period: "Statement date 31 Jan 1999    Opening balance  100.00")
  expect dates_of([page]) == ["1999-01-31", "1999-01-04", "1999-01-20"]
}

// Only one blank sets each description off from its date.
const tight_headings = "Date   Details                            Paid out    Paid in     Balance"
const tight_pay = "20 Jan PAY                                              50.00      140.00"

fn tight_entry(description: Str) -> Text { "04 Jan {description.pad_end(38)}10.00" }

test "the first word of a description isn't taken for the end of its date" {
  description = each("ST MARYS HOSPITAL", "99 CENTS STORE", "24 HOUR SHOP")
  rows: List<Text> = [tight_headings, opening, tight_entry(description), tight_pay, closing]
  expect money_of(northgate("1", "1 of 1", rows))
    == ["100.00", "{description} -10.00", "PAY 50.00", "140.00"]
}

test "a number that starts where descriptions do is never a year" {
  description = "{each(0, 24, 76, 98, 99, 1998, 1999, 2001).zero_pad(2)} SHOP"
  entry = tight_entry(description)
  layouts: List<(List<Text>, Size)> = [
    ([tight_headings, opening, entry, tight_pay, closing], 2),
    (["", opening, entry, tight_pay, closing], 2),
    ([tight_headings, opening, entry, "", closing_90], 1),
  ]

  (rows, count) = each(layouts)
  page = northgate("1", "1 of 1", rows, period: "Statement date  31 Jan 1999")
  expect money_of(page).has("{description} -10.00")
  expect dates_of([page])[1..] == ["1999-01-04", "1999-01-20"].map(date => Text(date))[..count]
}

test "a year is still one if the descriptions start after it" {
  text = northgate("1", "1 of 1", [
    "Date      Details                         Paid out    Paid in     Balance",
    opening,
    "04 Jan 99 SHOP                               10.00",
    "20 Jan 99 PAY                                           50.00      140.00",
    "01 Mar sees our new rates",
    closing,
  ])

  expect money_of(text)[1].starts_with("SHOP -") and dates_of([text])[1] == "1999-01-04"
}

test "a two-digit year doesn't put an entry decades before a statement that prints no start" {
  (start, expected) = each(
    ("04 Jan 76 FUELS", "bad_date"),
    ("01 Feb 99  SHOP", "bad_date"),
    ("30 Jan 89  SHOP", "bad_date"),
    ("31 Jan 89  SHOP", "1989-01-31"),
    ("30 Jan 1989  SHOP", "1989-01-30"),
  )

  wide_top = """
    Date       Details                           Paid out    Paid in     Balance
               Opening balance                                            100.00
    """

  top: Text = if start.ends_with("FUELS") { opening } else { wide_top }
  rows: List<Text> = [top, "{start.pad_end(48)}10.00", closing_90]
  page = page_with("Page 1 of 1\nA/C No 1", rows, "Statement date  31 Jan 1999")
  expect dates_of([page]).last() == expected
}
