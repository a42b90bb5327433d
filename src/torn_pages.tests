// Pages that a stray form feed has split in two.
import ./prints {
  closing, closing_100, closing_90, gas, headings, northgate, opening, pay, refund, shop,
  summarized, whole_table,
}
import ./spool { records_of, spooled, verdicts_of }

test "a page that a stray form feed has split is a reject, even if the lost entries cancel out" {
  top = """
    A/C No 1   Page 1 of 1   Statement period January 1999
    Opening balance  10.00   Closing balance  9.00
    Date    Details   Amount
    02 Jan  SHOP       -1.00

    """

  rest = "03 Jan  GAS        -5.00\n04 Jan  REFUND      5.00"
  expect records_of(top + rest)[0].entries.size == 3
  expect records_of(spooled([top, rest])).is_empty()
  expect records_of(spooled([top + "Closing balance  9.00", rest])).size == 1
}

test "a page whose total is cut off by a stray form feed is a reject" {
  top = northgate("1", "1 of 1", [closing, headings, opening, shop, pay])
  expect verdicts_of([top, "        Page total       11.00   50.00"])
    == ["missing_page", "unplaced_page"]
}

test "a torn page is a reject, even if the entries that it lost have no dates" {
  top = northgate("1", "1 of 1", [closing_90, headings, opening, shop])
  expect verdicts_of([top, "{gas}\n{refund}"]) == ["missing_page", "unplaced_page"]
}

test "a torn page is a reject, even if its second part repeats the page number" {
  rest = """
    05 Jan  GAS                                   5.00
    06 Jan  REFUND                                           5.00

    Page 1 of 1
    """

  expect verdicts_of([summarized("1 of 1", ""), rest]) == ["missing_page", "unplaced_page"]
}

test "a form feed between any two lines of a page never loses an entry" {
  rows: List<Text> = [
    closing,
    headings,
    opening,
    shop,
    gas,
    refund,
    pay,
    gas,
    "        LEEDS",
    refund,
  ]
  lines = northgate("1", "1 of 1", rows).lines()
  cut = each(0..lines.size + 1)
  for record in records_of(spooled([lines[..cut].join("\n"), lines[cut..].join("\n")])) {
    expect record.entries.size == 6
  }
}

// All of the entries cancel out, and the closing balance is above them.
test "a form feed never loses an entry, whatever is at the foot of the page" {
  footer = each("", "Page 1 of 1", "- Sheet 1/1 -", "Statement date 31 Jan 1999   Page 1 of 1")
  rows: List<Text> = [
    closing_100,
    headings,
    opening,
    "05 Jan  GAS                                   5.00",
    refund,
    gas,
    refund,
    "",
    footer,
  ]
  lines = northgate("1", "1 of 1", rows).lines()
  cut = each(0..lines.size + 1)
  for record in records_of(spooled([lines[..cut].join("\n"), lines[cut..].join("\n")])) {
    expect record.entries.size == 4
  }
}

test "a leaflet isn't the rest of a page, unless its amounts are in that page's columns" {
  top = northgate("1", "1 of 1", [closing_90, headings, opening, shop])
  expect verdicts_of([top, "Loans from   500.00"]) == ["1", "skipped"]
}

test "a sheet with no account doesn't reject a page that has its foot, or another number" {
  stray = "{gas}\n{refund}\nPage "
  expect verdicts_of([northgate("1", "1 of 1", whole_table), stray + "1 of 1"])
    == ["1", "unplaced_page"]
  expect verdicts_of([summarized("1 of 1", ""), stray + "2 of 2"]) == ["1", "unplaced_page"]
}
