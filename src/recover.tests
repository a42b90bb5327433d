import random
import ./bundles { Sorter }
import ./draws { pick }
import ./samples { labels_with, pages_of }

// Returns the entries, or else the reason for the reject. A bar starts a new page.
fn outcome_of(text: Str, period: Str = "January 1999", more_labels: Str = "") -> Text {
  var sorter = Sorter(), bundles = List<Bundle>()
  for page in pages_of(text, period, more_labels) { bundles.append(sorter.add(page)) }
  recovered = recover(bundles[0], labels_with(more_labels)) catch problem {
    return problem.message()
  }

  recovered.contents.entries
    .map(entry => "{entry.date} {entry.description} {entry.amount}")
    .join("; ")
}

const plain = """
  Opening balance  10.00
  Date    Details      Debits  Credits  Balance
  02 Jan  SHOP           1.00              9.00
  Closing balance   9.00
  """

expect outcome_of(plain) == "1999-01-02 SHOP -1.00"

test "a statement needs its period and both of its balances" {
  expect outcome_of(plain, "soon") == "there's no statement period or date with a year"
  expect outcome_of(plain.replace("Opening", "First")) == "there's no opening balance"
  expect outcome_of(plain.replace("Closing", "Last")) == "there's no closing balance"
}

test "a wrong running balance or a second opening balance is a reject" {
  expect outcome_of(plain.replace("    9.00", "    9.01"))
    == "page 1, line 5: the printed balance is 9.01, but the entries give 9.00"
  expect outcome_of(plain + "\nOpening balance  11.00")
    == "page 1, line 7: the printed balance is 11.00, but the entries give 10.00"
}

expect outcome_of(plain, "March 1999")
  == "page 1, line 5: no year fits this date into the statement"

test "a statement may have no entries" {
  expect outcome_of("Opening balance  10.00\nNo transactions\nClosing balance  10.00") == ""
}

test "a ledger's carried-forward debit and credit never become entries" {
  text = """
    Date    Details      Debits  Credits
    01 Jan  B/F                    10.00
    02 Jan  SHOP           1.00
            To next        9.00
    |Date    Details      Debits  Credits
            From last               9.00
    03 Jan  PAY                     5.00
    31 Jan  Closing balance  14.00
    """

  expect outcome_of(text) == "page 1, line 6: this entry looks like a carried-forward line"
  expect outcome_of(text.replace("To next", "C/F    ").replace("From last", "B/F      "))
    == "1999-01-02 SHOP -1.00; 1999-01-03 PAY 5.00"
}

test "dated subtotals settle the years of a long statement" {
  text = """
    Opening balance  10.00
    Date    Details                 Debits  Credits
    02 Mar  SHOP                      1.00
            Subtotal for March 1996   1.00     0.00
    03 Sep  PAY                                5.00
            Subtotal for 1998         0.00     5.00
    Closing balance  14.00
    """

  period = "1 Jan 1995 to 31 Dec 1999"
  expect outcome_of(text, period) == "1996-03-02 SHOP -1.00; 1998-09-03 PAY 5.00"
  expect outcome_of(text.replace("for 1998", "        "), period)
    == "page 1, line 7: more than one year fits this date"
}

test "a page may have no headings and no dated entry" {
  expect outcome_of("""
            Opening balance        10.00
    02 Jan  SHOP
            Page total    0.00
            Carried forward        10.00
    Overdraft limit    500.00
    |        Brought forward        10.00
            HIGH ST       1.00
            Closing balance         9.00
    Overdraft limit    500.00
    """)
    == "1999-01-02 SHOP HIGH ST -1.00"
}

test "a description that starts with a date isn't taken for one on such a page" {
  text =
    plain.replace("Closing balance   9.00", "|        14 JAN LONDON  2.00\nClosing balance   7.00")
  expect outcome_of(text) == "page 2, line 3: this table's dates could be part of its descriptions"
}

test "a carried-forward line closes a statement only if the labels say so, and it ends its page" {
  text = plain.replace("Closing balance", "Balance forward")
  label = "closing: Balance forward"
  expect outcome_of(text) == "there's no closing balance"
  expect outcome_of(text, more_labels: label) == "1999-01-02 SHOP -1.00"
  expect outcome_of(text + "|Date  Balance\nBalance forward   9.00", more_labels: label)
    == "there's no closing balance"
}

test "an account may really be emptied and refilled around a carried-forward line" {
  expect outcome_of("""
    Opening balance  10.00
    Date    Details      Debits  Credits  Balance
    02 Jan  SWEEP         10.00
            C/F                              0.00
    |Date    Details      Debits  Credits  Balance
    03 Jan  SWEEP                  10.00
    Closing balance  10.00
    """)
    == "1999-01-02 SWEEP -10.00; 1999-01-03 SWEEP 10.00"
}

const shop_and_pay = """
  Date    Details          Debits  Credits  Balance
          Opening balance                     10.00
  02 Jan  SHOP               1.00
  03 Jan  PAY                         5.00    14.00

  """

// Each question mark is the last digit of a total. It's right as a 0, and a cent out as a 1.
fn expect_checked(
  text: Str,
  more_labels: Str = "",
  entries: Str = "1999-01-02 SHOP -1.00; 1999-01-03 PAY 5.00",
) {
  right = text.replace("?", "0")
  expect outcome_of(right, more_labels: more_labels) == entries
  for at in 0..text.size {
    if text[at] != '?' { continue }
    wrong = "{right[..at]}1{right[at + 1..]}"
    expect outcome_of(wrong, more_labels: more_labels).contains(", but the entries give ")
  }
}

test "a total is checked on a line that has another label's amount" {
  expect_checked(shop_and_pay + "Closing balance\n14.0?      Total paid out  1.0?")
  expect_checked(shop_and_pay + "Total paid in\n5.0?      Closing balance\n          14.0?")
}

test "an opening or closing balance is checked beside a carried-forward one" {
  expect_checked(shop_and_pay + "C/F  14.0?   Closing balance  14.0?\n|Closing balance  14.00")
  expect_checked(
    shop_and_pay + "|Date   Balance\nB/F  14.0?   Opening balance  10.0?\nClosing balance  14.00"
  )
}

test "one amount that's labelled both ways is only carried forward inside a table" {
  second = "|Date   Balance\nBalance brought forward  14.0?\nClosing balance  14.00"
  expect_checked(shop_and_pay + second, "opening: Balance brought forward")
}

const shop_page = """
  Date    Details          Debits  Credits  Balance
          Opening balance                     10.00
  02 Jan  SHOP               1.00

  """

const pay_page = """
  Date    Details          Debits  Credits  Balance
  03 Jan  PAY                         5.00    14.00
  Closing balance  14.00
  """

test "a sum above a table is checked, as a summary of what follows or of what came before" {
  (first, second) = each(
    ("Totals  1.0?  5.0?", ""),
    ("Totals  5.0?  1.0?  14.0?", ""),
    ("Totals  1.0?  0.0?", "Totals  4.0?"),
    ("Page total  1.0?-", "Page total  0.0?  5.0?"),
    ("Subtotal  1.0?  0.0?", "Subtotal  0.0?  5.0?"),
    ("", "Subtotal  1.0?  0.0?"),
    ("", "Totals  1.0?  0.0?  9.0?"),
  )

  expect_checked("{first}\n{shop_page}|{second}\n{pay_page}")
}

test "a sum above a table isn't right for adding up some other entries" {
  sum = each(
    "Page total  1.00  0.00",
    "Page total  1.00  5.00",
    "Totals  0.00  5.00",
    "Totals  1.00  1.00",
    "Subtotal  1.00  5.00",
  )
  expect outcome_of("{shop_page}|{sum}\n{pay_page}").starts_with("page 2, line 3: the printed")
}

test "a sum is checked on a first page that has no headings, with or without entries" {
  expect_checked(
    "Totals  1.0?  5.0?\n\n" + shop_and_pay.lines()[1..].join("\n") + "\nClosing balance  14.00"
  )
  expect_checked(
    "Opening balance  10.00\nPage total  0.0?  0.0?\n|{shop_and_pay}Closing balance  14.00"
  )
}

test "a carried-forward balance is checked beside an opening or closing one, outside a table" {
  expect_checked(
    "Opening balance  10.0?   C/F  9.0?\n{shop_page}|B/F  9.0?   Closing balance  14.0?\n{pay_page}"
  )
}

test "a sum above a table has to be readable, unless it's just a title" {
  expect_checked("Totals for January 1999\n{shop_page}|{pay_page}")
  expect outcome_of("Totals  1.O0\n{shop_page}|{pay_page}")
    == "page 1, line 3: a date or an amount can't be read"
  expect outcome_of("Totals  1.00  5.00  4.00  14.00\n{shop_page}|{pay_page}")
    == "page 1, line 3: the table's amounts can't be put in columns"
}

const upcoming = """
  Upcoming payments
  02 Feb  RENT       20.00
  03 Feb  GAS         5.00

  """

test "a sum is checked on the line that ends its table, and below it" {
  closed = shop_and_pay + "Closing balance  14.00\n"
  sum = "        {each("Totals    ", "Page total", "Subtotal  ")}         1.0?     5.0?"
  expect_checked(closed + sum, "table end: Totals\ntable end: Page total\ntable end: Subtotal")
  expect_checked(
    closed + "End of items\nOverdraft limit   500.00\n{sum}",
    "table end: End of items",
  )
  expect_checked(closed + upcoming + sum)
  expect_checked(closed + upcoming.replace("payments", "payments\nDate    Amount") + sum)
}

test "a sum below the end of the table may add up the amounts that are listed there" {
  list = each(upcoming, upcoming.replace("payments", "payments\nDate    Amount"))
  sum = each("Totals             25.0?", "Totals  25.0?", "Totals             25.0?-   0.0?")
  expect_checked("{shop_and_pay}Closing balance  14.00\n{list}{sum}")
}

test "a sum below a page's entries isn't a summary of later ones" {
  sum = each("Totals  1.00  5.00", "Subtotal  0.00  5.00", "Page total  0.00  0.00")
  expect outcome_of("{shop_page}Upcoming payments\n{sum}|{pay_page}")
    .starts_with("page 1, line 7: the printed")
}

test "each carried-forward amount is checked, if a line has two" {
  expect_checked("{shop_page}|Date   Balance\nB/F  9.0?   C/F  9.0?\n|{pay_page}")
  expect_checked("{shop_page}|Brought forward  9.0?   Carried forward  14.0?\n{pay_page}")
  expect outcome_of("{shop_page}|B/F  9.00   C/F  14.O0\n{pay_page}")
    == "page 2, line 3: a date or an amount can't be read"
}

test "a carried-forward amount is checked if it stands under its label" {
  expect_checked("{shop_page}        Balance carried forward\n        9.0?|{pay_page}")
  expect_checked(
    "{shop_page}|Brought forward   Carried forward\n9.0?                  14.0?\n{pay_page}"
  )
}

test "an entry under a carried-forward line with no amount is still an entry" {
  pay = each("03 Jan  5.00 BACK", "        5.00 BACK") + "                   5.00"
  text = "{shop_page}|{pay_page.lines()[0]}\n        Brought forward\n{pay}\nClosing balance  14.00"
  expect outcome_of(text).ends_with(" 5.00 BACK 5.00")
}

test "a closing line's sums are checked too, if it's a row of the table" {
  expect_checked(shop_and_pay + "        Closing balance    1.0?     5.0?    14.0?")
}

test "a carried-forward amount in a summary is a balance, and not any other sum" {
  expect_checked("{shop_page}|B/F  10.0?   Closing balance  14.00\n{pay_page}")
  expect outcome_of("{shop_page}|Closing balance  14.00   C/F  5.00\n{pay_page}")
    .starts_with("page 2, line 3: the printed")
}

test "a closing balance beside a brought-forward one doesn't end the table" {
  top = "|Date    Details          Debits  Credits\n        B/F   9.00   Closing balance  14.00\n"
  expect outcome_of(shop_page + top + "        PAY                         5.00")
    == "1999-01-02 SHOP -1.00; 1999-01-02 PAY 5.00"
}

test "a total that was struck over makes a reject" {
  expect outcome_of(shop_and_pay + "Totals   1.00   5.\u{FFFD}\nClosing balance  14.00")
    == "page 1, line 7: a date or an amount can't be read"
}

test "an opening line's date is the start of a statement that prints none" {
  text = plain.replace("Opening balance", "Opening balance on 1 Jan 1997")
  expect outcome_of(plain, "31 Dec 1998") == "1998-01-02 SHOP -1.00"
  expect outcome_of(text, "31 Dec 1998") == "page 1, line 5: more than one year fits this date"
}

const week_before = "days before period: 7"

test "a statement that prints no start has no early entries" {
  text = plain.replace("Opening balance", "Opening balance on 5 Jan 1999")
  expect outcome_of(text, "31 Jan 1999", week_before)
    == "page 1, line 5: no year fits this date into the statement"
  expect outcome_of(plain, "4 Jan 1999", week_before) == "1999-01-02 SHOP -1.00"
  expect outcome_of(plain, "1 Jan 1999", week_before) == "1998-01-02 SHOP -1.00"
}

test "an early entry counts in the totals where it stands, and gives its date to the next" {
  text = """
    Date    Details                Debits  Credits  Balance
            Opening balance                           10.00
    02 Jan  SHOP                     1.00              9.0?
    30 Dec  CARD                     2.00              7.0?
            CARD                     3.00
            Subtotal for Jan 1999    6.0?     0.0?
    Closing balance  4.00
    """

  expect_checked(
    text,
    week_before,
    "1999-01-02 SHOP -1.00; 1998-12-30 CARD -2.00; 1998-12-30 CARD -3.00",
  )
}

test "the period's first day beside a balance is still passed over with early days" {
  second = pay_page.replace("03 Jan", "01 Jan  B/F                                  9.00\n      ")
  expect outcome_of("{shop_page}|{second}", more_labels: week_before)
    == "1999-01-02 SHOP -1.00; 1999-01-02 PAY 5.00"
}

test "a total's label isn't taken for the mark of the amount before it" {
  totals = "Closing balance  14.00\nDebit   1.0?   Credit   5.0?"
  expect_checked(shop_and_pay + totals, "debit total: Debit\ncredit total: Credit")
}

// Each is a total's label, and its amounts at the end of `shop_and_pay`.
const right_totals: List<(Text, List<Text>)> = [
  ("Opening balance", ["10.0?"]),
  ("Closing balance", ["14.0?"]),
  ("Carried forward", ["14.0?"]),
  ("Total paid out", ["1.0?"]),
  ("Total paid in", ["5.0?"]),
  ("Totals", ["1.0?", "5.0?"]),
  ("Page total", ["1.0?", "5.0?", "14.0?"]),
  ("Subtotal", ["1.0?"]),
]

test "every kind of total is checked under its label, whatever label is beside it" {
  (label, amounts) = each(right_totals)
  (heading, value) = each(("", ""), ("Statement date   ", "31 Jan 1999"), ("Branch   ", "LEEDS"))
  (last_heading, last_value) = each(("", ""), ("Overdraft limit", "500.00"))
  top = (heading + label).pad_end(50) + last_heading
  bottom = (value.pad_end(heading.size) + amounts.join("  ")).pad_end(50) + last_value
  expect_checked("{shop_and_pay}Closing balance  14.00\nUpcoming payments\n{top}\n{bottom}")
  if label != "Carried forward" {
    expect_checked("{top}\n{bottom}\n\n{shop_and_pay}Closing balance  14.00")
  }
}

test "a sum or a carried-forward amount is checked in its column, a line below its label" {
  lines = each(
    "        Page total\n                           1.0?     5.0?",
    "        Totals\n                           1.0?     5.0?    14.0?",
    "        Carried forward\n                                            14.0?",
  )

  expect_checked("{shop_and_pay}{lines}\nClosing balance  14.00")
  expect_checked("{shop_and_pay}Closing balance  14.00\n{lines}")
}

test "no count between a sum's amounts hides one" {
  line = "        {each("Totals    ", "Page total", "Subtotal  ")}  {each(" 1", "12")}     1.0?  {each("1", "0")}  5.0?"
  expect_checked("{shop_and_pay}{line}\nClosing balance  14.00")
  expect_checked("{line}\n{shop_and_pay}Closing balance  14.00")
}

// The debits, credits, net and balance at the end of `shop_and_pay`.
const right_sums: List<Text> = ["1.0?", "5.0?", "4.0?", "14.0?"]

const sum_words: List<Text> = ["", "GBP ", "Out: ", "money in  ", "2 cheques ", "of which (net) "]

// Each has a line in place of its question mark.
const sum_places: List<Text> = [
  "?\n{shop_and_pay}Closing balance  14.00",
  "{shop_and_pay}?\nClosing balance  14.00",
  "{shop_and_pay}Closing balance  14.00\n\n?",
  "{shop_and_pay}Closing balance  14.00\n{upcoming}?",
]

test "each amount on a sum's line is checked, whatever words come before it" (seed: u32) {
  var rng = random.new(seed)
  label = pick(edit rng, ["Totals", "Page total:", "Subtotal (2 items)"])

  // The gap puts every amount to the right of the columns.
  var line = label.pad_end(55)
  for index in 0..1 + rng.below(4) {
    choices = if index == 0 { sum_words[1..] } else { sum_words[..] }
    line.add("{pick(edit rng, choices)}{pick(edit rng, right_sums)}{pick(edit rng, ["  ", ",  "])}")
  }

  expect_checked(pick(edit rng, sum_places).replace("?", line))
}

test "amounts with and without words before them are checked together" {
  line = each(
    "Totals  1.0?  In 5.0?",
    "Totals  Total paid out 1.0?  Net 4.0?",
    "Totals  GBP 1.0?  Closing balance 14.0?  Page total  GBP 5.0?",
    "Totals  Debits 1.0?  Credits 5.0?  Balance 14.0?",
  )

  expect_checked(each(sum_places).replace("?", line))
}

test "a column or a label says which of a sum's amounts one is" {
  line = each(
    "Totals  GBP                5.00     1.00",
    "Totals                 GBP 5.00",
    "Totals  Debits 5.00",
    "Totals  GBP 1.00   Paid in: 4.00",
    "Totals  Total paid in 1.00",
  )

  expect outcome_of("{shop_and_pay}{line}\nClosing balance  14.00").contains("the entries give")
}

test "each amount belongs to the nearest sum before it" {
  text = "{shop_page}|{pay_page}\nPage total  Out ?   Totals  Out 1.00"
  expect outcome_of(text.replace("?", "0.00")).ends_with("PAY 5.00")
  expect outcome_of(text.replace("?", "1.00")).contains("the entries give")
}

test "an amount that can't be read isn't passed over for having words before it" {
  expect outcome_of(each(sum_places).replace("?", "Totals  GBP 1.O0")).ends_with("can't be read")
}

test "a sum that's out of line isn't held to a column that has no heading" {
  rows = "Opening balance  10.00\n\n02 Jan  SHOP     1.00     9.00\n03 Jan  PAY      5.00    14.00"
  line = "Totals{" ".repeat(each(2..11))}1.0?{" ".repeat(each(2..9))}5.0?"
  expect_checked("{rows}\n{line}\nClosing balance  14.00")
}

test "with no printed start, a two-digit year is kept just if it's in the last ten years" {
  (date, end) = each(
    ("31 Jan 1999", (1999, 1, 31)),
    ("29 Feb 2004", (2004, 2, 29)),
    ("1 Jan 2060", (2060, 1, 1)),
  )
  (month, day) = each((1, 1), (1, 30), (1, 31), (2, 28), (3, 1))
  opening = each("Opening balance", "Opening balance on 1 Jan 1900")
  for digits in 0..100 {
    text =
      "{opening}  10.00\n\n{day}/{month}/{digits.zero_pad(2)}  SHOP  1.00-\nClosing balance  9.00"
    fitting = List.filled_by(11, back => end.0 - back).filter(year => {
      year % 100 == digits and (year + 10, month, day) >= end and (year, month, day) <= end
    })

    expect outcome_of(text, date) == match fitting {
      [year] => "{year}-{month.zero_pad(2)}-{day.zero_pad(2)} SHOP -1.00"
      else => "page 1, line 5: no year fits this date into the statement"
    }
  }
}

test "such a year is a bad date wherever it stands, and a printed start allows any" {
  fuels = "04 Jan 76 FUELS  1.00-"
  rows = each("{fuels}\n05 Jan  SHOP     1.00-", "03 Jan  SHOP     1.00-\n{fuels}")
  text = "Opening balance  10.00\n\n{rows}\nClosing balance  8.00"
  expect outcome_of(text, "31 Jan 1999").ends_with("no year fits this date into the statement")
  expect outcome_of(
    "Opening balance  10.00\n\n{fuels}\nClosing balance  9.00",
    "1 Jan 1970 to 31 Jan 1999",
  ) == "1976-01-04 FUELS -1.00"
}
