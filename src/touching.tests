// Punctuation that touches a total's amount.
import ./prints { brought, closing_70, closing_90, garage, headings, northgate, opening, shop }
import ./spool { contents_of, money_of, verdicts_of }

// Prints a statement that pays out 10.00, with this line at its foot.
fn with_total(line: Str) -> Text {
  northgate("1", "1 of 1", [headings, opening, shop, closing_90, line])
}

// Prints a statement whose first page ends at 90.00, with this line to carry that forward.
fn with_carried(line: Str) -> List<Text> {
  [
    northgate("1", "1 of 2", [headings, opening, shop, line]),
    northgate("1", "2 of 2", [headings, brought, garage, closing_70]),
  ]
}

test "a total that's joined to its label is still checked" {
  expect verdicts_of([with_total("Total paid out{each("...", "$")}11.00")]) == ["totals_differ"]
  expect verdicts_of([with_total("Total paid out*****11.00")]) == ["totals_differ"]
  expect verdicts_of([with_total("Total paid out------11.00")]) == ["unreadable"]
  expect verdicts_of([with_total("Total paid out{each("...", "$")}10.00")]) == ["1"]
}

test "a carried-forward balance that's joined to its label is checked, and is in no description" {
  expect contents_of(with_carried("        Balance carried forward...90.00"))
    == ["SHOP -10.00 at 1:8", "GARAGE -20.00 at 2:8"]
  expect verdicts_of(with_carried("        Balance carried forward...91.00")) == ["totals_differ"]
  starred = "        Balance carried forward                                     91.00*"
  expect verdicts_of(with_carried(starred)) == ["unreadable"]
}

// Each has its amount in place of the question mark, and then the amount that's right.
const total_forms: List<(Text, Text)> = [
  ("Total paid out?", "10.00"),
  ("Total paid out? Total paid in 0.00", "10.00"),
  ("Total paid in 0.00   Total paid out (1 item)?", "10.00"),
  ("Totals?", "10.00"),
  ("Page total?   0.00", "10.00"),
  ("Subtotal for January 1999?", "10.00"),
  ("Closing balance at 31 Jan 1999?", "90.00"),
  ("        Balance carried forward?", "90.00"),
  ("        Balance c/f?", "90.00"),
  ("        Balance carried\n        forward?", "90.00"),
]

// Prints the line below an entry of 10.00, on the last page or, if it's carried forward, the first.
fn with_labelled(line: Str) -> List<Text> {
  if line.contains("Balance c") { with_carried(line) } else { [with_total(line)] }
}

const punctuation = "!\"#$%&'()*+,-./:;<=>?@[\\]^_`\{|}~£€¥₹…–—•†"

test "no punctuation that touches an amount hides a wrong total, or makes its line an entry's" {
  (form, right) = each(total_forms)
  mark = "{each(punctuation.char_list())}"

  // With a point after it, 11.01 could be a date.
  for touched in ["M?", "MMM?", " M?", "   MM?", " ?M", "   ?MM", "M?M", "\n        ?M"] {
    line = form.replace("?", touched.replace("?", "11.01").replace("M", mark))
    is_under = touched.starts_with("\n")
    if is_under and (form.contains("in 0.00") or form.ends_with("0.00")) { continue }
    wrong = verdicts_of(with_labelled(line))
    expect wrong is ["totals_differ"] | ["unreadable"]

    // A minus makes a right amount wrong.
    first = contents_of(with_labelled(line.replace("11.01", right)))[0]
    expect first is "SHOP -10.00 at 1:8" | "unreadable"
      or (mark == "-" and first == "totals_differ")
  }
}

test "a right total passes after dots or a currency sign, and before a stop" {
  (form, right) = each(total_forms)
  touched = each(".?", "..?", "...?", "…?", "$?", "£?", "...€?", ":...?", " ...?", " ?,", "...?;")

  // One point between digits is part of a number or a date.
  if touched == ".?" and form.contains("1999?") { return }
  contents = contents_of(with_labelled(form.replace("?", touched.replace("?", right))))
  expect contents[0] == "SHOP -10.00 at 1:8" and not contents.any(one => one.starts_with("note"))
}

test "dots that lead to an amount's currency don't make its line an entry's" {
  line = "        Balance carried forward{each("..", "...", "…")}GBP "
  expect contents_of(with_carried(line + "90.00")) == ["SHOP -10.00 at 1:8", "GARAGE -20.00 at 2:8"]
  expect verdicts_of(with_carried(line + "91.00")) == ["totals_differ"]
}

test "a balance that's joined to its label keeps its sign and its thousands, or is unreadable" {
  (printed, read) = each(
    ("...-1,234.50", "-1234.50"),
    ("...1,234.50-", "-1234.50"),
    ("...(1,234.50)", "-1234.50"),
    ("...1,234.50 DR", "-1234.50"),
    ("$1234.50DR", "-1234.50"),
    ("...1 234.50", "1234.50"),
    ("...1 234 567.50", "1234567.50"),
    ("$.50", "0.50"),
    ("-1,234.50", "unreadable"),
    ("---1,234.50", "unreadable"),
    ("  –1,234.50", "unreadable"),
    ("  1,234.50*", "unreadable"),
    ("  1,234.50, owing", "unreadable"),
    ("...1,2E4.50", "unreadable"),
    ("...1,23,456.50", "unreadable"),
  )

  rows: List<Text> = ["Opening balance{printed}", "Closing balance{printed}"]
  shown = money_of(northgate("1", "1 of 1", rows))
  expect shown == List.filled(if read == "unreadable" { 1 } else { 2 }, Text(read))
}

test "a date or a rate on a total's line isn't one of its amounts" {
  line = each(
    "Closing balance 31.01.   90.00",
    "Closing balance 31.01.99...90.00",
    "Closing balance   90.00   4.50%",
    "Closing balance   90.00   Limit (500.00 agreed)",
    "Totals  10.00  0.00   APR 19.90%",
    "31.01.  Closing balance   90.00",
  )

  expect verdicts_of([with_total(line)]) == ["1"]
}

test "a sum's later amount is checked before a point, even if it could be a date" {
  expect verdicts_of([with_total("Totals  out 10.00, in 11.01.")]) == ["totals_differ"]
}

test "a description keeps the punctuation around its figures, even beside a label's words" {
  text = each("REF...12.50 LEEDS", "TOTALS FUEL $2.78/L", "CLOSING BALANCE FEE (2.50, WAIVED)")
  expect contents_of([
    northgate("1", "1 of 1", [headings, opening, shop, "        {text}", closing_90]),
  ]) == ["SHOP {text} -10.00 at 1:8 1:9"]
}
