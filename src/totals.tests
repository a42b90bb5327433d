import ./prints {
  brought, carried, closing, headings, northgate, opening, page_with, pay, shop, whole_table,
}
import ./samples { labels_with, lines_of }
import ./spool { contents_of, signs_of, verdicts_of }

// Shows what's found on the first line.
fn shown(text: Str) -> Text {
  found = find_all(lines_of(text), 0, labels_with())
  found
    .map(printed => {
      var parts = [Text(printed.kind.name)] + printed.figures.map(word => word.text)
      if printed.period is some(period) { parts.push("{period.end}") }
      if printed.is_damaged { parts.push("damaged") }
      parts.join(" ")
    })
    .join("; ")
}

expect shown("Opening balance: 1.00 DR   3 Total paid in 2.00")
  == "opening 1.00 DR; credit_total 2.00"

expect shown("Closing balance on 14 Jan 1999......5.00") == "closing 5.00 1999-01-14"
expect shown("Subtotal for March 1998:   1.00   2.00") == "subtotal 1.00 2.00 1998-03-31"
expect shown("Page total   1.00") == "page_total 1.00"

test "amounts may stand under their labels" {
  expect shown("Opening balance   Closing balance\n        1.00              2.00")
    == "opening 1.00; closing 2.00"
}

test "a carried-forward line is known however it's worded" {
  expect shown(each("02 Jan  B/F  5.00", "Amount carried-forward to page 2   5.00"))
    == "carried 5.00"
  expect shown("** Balance brought forward **") == "carried"
}

test "descriptions and prose aren't totals" {
  expect shown(
    each(
      "02 Jan  TOTALS FUEL STOP   5.00",
      "TOTALS",
      "LOSS CARRIED FORWARD",
      "Your closing balance is 5.00",
      "Closing balance includes interest",
    )
  ) == ""
}

test "a total that can't be read isn't passed over" {
  expect shown(each("Closing balance   1O0.00", "Closing balance 100x00", "Closing balance"))
    == "closing damaged"
  expect shown("Page total   1.00   2.O0") == "page_total 1.00 damaged"
}

expect shown("Brought forward 1.00   Total paid in 2.00") == "carried 1.00; credit_total 2.00"
expect shown("Total paid out for this period   2.00") == "debit_total 2.00"

test "a count hides no amount, and isn't a date" {
  expect shown("Totals  (2 items) 1.00  (1 item) 2.00") == "total 1.00 2.00"
  expect shown("Total paid out 1.00 (2 items) Total paid in 2.00")
    == "debit_total 1.00; credit_total 2.00"
  expect shown("Total paid out (2 items)\n                    1.00") == "debit_total 1.00"
  expect shown("Subtotal to 14 Jan 12 items   1.00") == "subtotal 1.00"
  expect shown("Subtotal for March 1998 (2 items)   1.00") == "subtotal 1.00 1998-03-31"
}

test "only a whole number makes a count" {
  expect shown("TOTALS {each("", "A4 ", "2.5 ", "( ")}ITEMS   5.00") == ""
  expect shown("TOTALS  ITEMS   5.00") == "total 5.00"
  expect shown("TOTALS 2 ITEMS RETURNED   5.00") == ""
}

table Wording | words: Str        | kind: Kind {
  opening     | "Opening balance" | :opening
  closing     | "CLOSING BALANCE" | :closing
  brought     | "Brought forward" | :carried
  carried     | "Balance c/f"     | :carried
  paid_out    | "Total paid out"  | :debit_total
  paid_in     | "Total paid in"   | :credit_total
  all         | "Totals"          | :total
  page        | "Page total"      | :page_total
  part        | "Sub-total"       | :subtotal
}

table Link | words: Str {
  blank    | " "
  gap      | "     "
  colon    | ":"
  leader   | "......"
  sign     | "  $ "
  count    | " (2 items) "
  date     | " as at 14 Jan 1999  "
  period   | " for this period: "
}

test "every total on a line is found, with its own amount" (
  printed: List<(Wording, Link)>,
  is_dated: Bool,
) {
  var line: Text = if is_dated { "02 Jan" } else { "" }
  for index, (wording, link) in printed { line.add("  {wording.words}{link.words}{index}.50") }
  found = find_all(lines_of("{line}\nMORE"), 0, labels_with())
  expect found.map(total => total.kind) == printed.map(((wording, _)) => wording.kind)
  for index, total in found {
    expect total.figures.map(word => word.figure?.magnitude.units else 0) == [index * 100 + 50]
    expect not total.is_damaged
  }
}

test "each total has its own date, and no other label's" (
  printed: List<(Wording, Bool)>,
  place: u8,
) {
  var cells = List<Text>()
  for index, (wording, is_dated) in printed.first_items(28) {
    cells.push("{wording.words}{if is_dated { " at {index + 1} Jan 1999" } else { "" }}   1.00")
  }

  other = each("Statement date  31 Dec 1999", "Account number 12-03-45", "A/C No  1998")
  cells.insert(place % (cells.size + 1), other)
  found = find_all(lines_of(cells.join("   ")), 0, labels_with())
  expect found.map(total => total.period.map(period => Int(period.end.day)) else 0)
    == List.filled_by(cells.size - 1, index => if printed[index].1 { index + 1 } else { 0 })
}

expect shown("Totals 1.00   Limit 500.00") == "total 1.00"

test "a total with a count of items is checked" {
  wrong: List<Text> = ["", "Total paid out (2 items)   11.00"]
  right: List<Text> = ["", "Total paid out (1 item)   10.00", "Total paid in 1 item      50.00"]
  expect verdicts_of([
    northgate("10023456", "1 of 1", whole_table + wrong),
    northgate("10099999", "1 of 1", whole_table + right, "MR D PRYCE"),
  ]) == ["totals_differ", "10099999"]
}

// Each is a total's label, and the rest of its line when it's right.
const labelled_totals: List<(Text, Text)> = [
  ("Total paid out", "10.00"),
  ("Total paid in", "50.00"),
  ("Totals", "10.00      50.00"),
  ("Page total", "10.00      50.00"),
  ("Subtotal", "10.00      50.00"),
  ("Closing balance", "                      140.00"),
]

test "every total is checked, whatever count follows its label" {
  (label, amounts) = each(labelled_totals)
  count = each(
    "",
    " (2 items)",
    " 1 item",
    "   7 ITEMS",
    ": (  12 Items )",
    "(3 items):",
    " 1,234 items",
    " (1998 items)",
  )
  line = "        {label}{count}".pad_end(45) + amounts
  statement: List<Text> = [headings, opening, shop, pay, line, closing]
  expect contents_of([northgate("1", "1 of 1", statement)])
    == ["SHOP -10.00 at 1:8", "PAY 50.00 at 1:9"]

  wrong: List<Text> = [headings, opening, shop, pay, line.trim_suffix("0") + "1", closing]
  expect verdicts_of([northgate("1", "1 of 1", wrong)]) == ["totals_differ"]
}

test "a wrong total is a reject under its label, or after a column of counts" {
  wrong = each(
    "Page total\n11.00",
    "Totals    1    10.00    1    50.01",
    "Carried forward\n                                                                   140.01",
  )

  expect verdicts_of([northgate("1", "1 of 1", whole_table + ["", wrong])]) == ["totals_differ"]
}

test "a summary that's under a statement's date isn't taken for a table" {
  summary = "Statement date   Total paid out\n31 Jan 1999      10.00"
  expect verdicts_of([page_with(period: summary)]) == ["1"]
  wrong: List<Text> = ["Upcoming payments", summary.replace("10.00", "11.00")]
  expect verdicts_of([northgate("1", "1 of 1", whole_table + wrong)]) == ["totals_differ"]
}

test "a sum is checked if words come before its amounts" {
  expect signs_of(whole_table + ["", "Totals  Debits 11.00  Credits 50.00"]) == ["totals_differ"]
  expect signs_of(whole_table + ["", "Totals  GBP 11.00"]) == ["totals_differ"]
  expect signs_of(whole_table + ["", "Totals  Debits 10.00  Credits 50.00"]) == ["-10.00", "50.00"]
}
