// Column headings, which no total or stray amount may overrule.
import ./prints { closing, closing_90, headings, opening, pay, shop }
import ./spool { signs_of }

// A table as far as its closing balance, and then the same with each amount on the wrong side.
const right_rows: List<Text> = [headings, opening, shop, pay]

const swapped_rows: List<Text> = [
  headings,
  opening,
  "04 Jan  SHOP                                            10.00       90.00",
  "20 Jan  PAY                                  50.00                 140.00",
]

test "a total that's left of the columns doesn't overrule their headings" {
  foot: List<Text> = [closing, "", "Totals  10.00  50.00"]
  expect signs_of(swapped_rows + foot) == ["totals_differ"]
  expect signs_of(right_rows + foot) == ["-10.00", "50.00"]
}

test "wherever a row of totals puts its amounts, the entries are on their headings' sides" {
  label = each("Totals", "Subtotal", "Closing balance", "Carried forward")
  (first, second) = (" ".repeat(each(2..50)), " ".repeat(each(1, 2, 6)))
  row = "{label}{first}10.00{second}50.00{second}140.00"
  expect signs_of(swapped_rows + [row, closing]).size == 1

  // An amount that's under a heading may be under the wrong one.
  signs = signs_of(right_rows + [row, closing])
  expect signs == ["-10.00", "50.00"] or (row.size > 42 and signs == ["totals_differ"])
}

test "amounts that are out of line don't change the sides of those under a clear heading" {
  (first, second) = (each(22..37), each(22..37))
  fees: List<Text> = [
    "21 Jan  FEE".pad_end(first) + "1.00-",
    "22 Jan  REFUND".pad_end(second) + "1.00+",
  ]
  rest = fees + [closing]
  expect signs_of(swapped_rows + rest).size == 1
  expect signs_of(right_rows + rest).first_items(2) == ["-10.00", "50.00"]
}

test "an amount under the heading of balances is never an entry" {
  rows: List<Text> = [headings, opening, shop, "05 Jan  FEE    1.00-", "06 Jan  REFUND  1.00+"]
  moved: List<Text> = [
    "07 Jan  GAS                                                          5.00-",
    "08 Jan  BACK                                                         5.00+",
  ]

  expect signs_of(rows + moved + [closing_90]) == ["totals_differ"]
}

test "an amount that reaches from one column into the next doesn't hide their headings" {
  width = each(46..60)
  fees: List<Text> = [
    "21 Jan  FEE".pad_end(width) + "1,000.00-",
    "22 Jan  REFUND".pad_end(width) + "1,000.00+",
  ]
  rest = fees + [closing]
  expect signs_of(swapped_rows + rest).size == 1
  signs = signs_of(right_rows + rest)
  expect signs.first_items(2) == ["-10.00", "50.00"] or signs == ["totals_differ"]
}
