import ./samples { lines_of }

fn measured(text: Str) -> Geometry {
  page = lines_of(text)
  headings = headings_on(page[0])
  measure(headings, if headings.is_empty() { page } else { page[1..] }, [])
}

test "headings are told from sentences and descriptions" {
  expect headings_on(lines_of("Date  Details  Paid out Paid in")[0]).map(heading => heading.kind)
    == [:date_column, :description_column, :debit_column, :credit_column]
  line = each("Check the date and balance", "AMOUNT  BALANCE", "Date  Balance  5.00")
  expect headings_on(lines_of(line)[0]).is_empty()
}

test "columns are found from the entries alone" {
  geometry = measured("""
      9 Jan  DD  GAS 1.00 OFF    12.00 DR
                 10 JAN METER
     10 Jan  BP  RENT
                 FLAT 2         400.00     88.00
    Loans from                      5,000.00
    """)

  expect geometry.date_start == 1 and geometry.margins == [9, 13] and geometry.edges == [34, 44]
}

test "a date under the description's heading isn't an entry's date" {
  geometry = measured("""
    Date    Details        Amount
            14 DEC SHOP     12.00
    """)

  expect geometry.date_start is none and geometry.margins == [8]
}

test "an amount that touches its description counts only if it's in a column" {
  page = lines_of("""
    1 Jan  SHOP        1.00
    2 Jan  FEE ON 9.00 2.00
    """)

  geometry = measure([], page, [])
  body = geometry.body(page[1])
  expect not geometry.is_column_amount(body, 2) and geometry.is_column_amount(body, 3)
}
