// Opening and closing balances, whose signs and thousands no total may be able to show.
import ./prints { closing_100, headings, northgate, pay, shop }
import ./spool { money_of, outcomes_of, verdicts_by }

// The account goes from 100.00 to 110.00, and only that shows which side its entry is on. Each
// balance is printed in place of the question mark.
fn unsigned_entry_page(form: Str) -> Text {
  northgate("1", "1 of 1", [
    "Date    Details          Amount     Balance",
    "        Opening balance              " + form.replace("?", "100.00"),
    "04 Jan  SHOP              10.00      " + form.replace("?", "110.00"),
    "        Closing balance              " + form.replace("?", "110.00"),
  ])
}

test "an overdraft is still one if its mark has a column of its own" {
  expect money_of(unsigned_entry_page("? | DR")) == ["-100.00", "SHOP -10.00", "-110.00"]
}

test "a balance's mark counts in any spelling, and at any distance" {
  gap = " ".repeat(each(0, 1, 2, 3, 9))
  debit = each("DR", "Dr.", "(DR)", "DB", "D", "OD", "O/D", "overdrawn", "Debit")
  expect money_of(unsigned_entry_page("?{gap}{debit}")) == ["-100.00", "SHOP -10.00", "-110.00"]
  credit = each("CR", "Cr.", "C", "CREDIT")
  expect money_of(unsigned_entry_page("?{gap}{credit}")) == ["100.00", "SHOP 10.00", "110.00"]
}

// Nothing happens in this month, so no total could show the balance's sign.
fn quiet_month(first: Str, last: Str) -> List<Text> {
  money_of(northgate("1", "1 of 1", ["Opening balance  {first}", "Closing balance  {last}"]))
}

test "an overdraft with an unknown mark isn't recorded as credit" {
  for balance in ["100.00 S", "100.00 OVDN", "100.00 owing"] {
    expect quiet_month(balance, balance) == ["unreadable"]
  }

  expect quiet_month("100.00 GBP", "100.00 GBP") == ["100.00", "100.00"]
  expect quiet_month("100.00 DR", "100.00 DR at 31 Jan 1999") == ["-100.00", "-100.00"]
  expect quiet_month("100.00 on 1 Jan 1999", "100.00 at 31 Jan 1999") == ["100.00", "100.00"]
  expect quiet_month("100.00 CR", "100.00 CR") == ["100.00", "100.00"]
}

expect quiet_month("-100.00 overdrawn", "(100.00) DR") == ["-100.00", "-100.00"]

// Each prints an opening or a closing balance in place of its question mark.
const balance_places: List<Text> = [
  "Opening balance  ?\nClosing balance  100.00",
  "Opening balance  100.00\nClosing balance  ?",
  "Opening balance\n?\nClosing balance  100.00",
  "Opening balance  100.00\nClosing balance\n?",
  "Brought forward  ?\nClosing balance  100.00",
  "{headings}\n        Opening balance  ?\n{closing_100}",
  "{headings}\n        Brought forward  100.00\n        Final balance c/f  ?",
]

// Shows the opening and closing balances that are read with this one in its place.
fn balances_read(place: Str, balance: Str) -> List<Text> {
  page = northgate("1", "1 of 1", [place.replace("?", balance)])
  verdicts_by([page], record => "{record.opening} {record.closing}", "closing: Final balance c/f")
}

test "a balance is unreadable if the word after it could say that it's overdrawn" {
  word = each("S", "(S)", "in debit", "Ovd", "gbp", "OVDN", "0D", "dû", "on loan", "as at")
  balance =
    each("100.00 {word}", "100.00 CR {word}", "100.00 DR,", "100.00 GBP DR", "100.00 GBP   DR")
  expect balances_read(each(balance_places), balance) == ["unreadable"]
}

test "a mark, a label, a currency or a date may follow a balance, and anything after a gap" {
  date = each("", "at ", "on ", "as at ", "AS OF ") + each("31 Jan 1999", "Jan 31", "31/01/99")
  after = each(date, "({date})", "EUR {date}", "CR", "GBP", "GBP CR", "Page 1", "***", " owing us")
  expect balances_read(each(balance_places), "100.00 {after}") == ["100.00 100.00"]
}

// A dash that stands apart may be a minus in a fixed column, or only fill an empty one.
const dashed_forms: List<Text> = ["-   ?", "-$   ?", "-  $  ?", "?   -"]

test "a dash beside a balance isn't passed over, if the statement adds up either way" {
  form = each(dashed_forms)
  expect money_of(unsigned_entry_page(form)) == ["ambiguous"]
  balance = form.replace("?", "100.00")
  quiet: List<Text> = ["{each("Opening balance", "B/F")}  {balance}", "Closing balance  {balance}"]
  expect money_of(northgate("1", "1 of 1", quiet)) == ["ambiguous"]
}

test "a dash beside a balance is no minus, if its entries, its mark or another dash show that" {
  dashed: List<Text> = [
    headings,
    "        Opening balance   -                                        100.00",
    shop,
    pay,
    "        Closing balance   -                                        140.00",
  ]

  expect money_of(northgate("1", "1 of 1", dashed))
    == ["100.00", "SHOP -10.00", "PAY 50.00", "140.00"]
  (balance, read) = each(("-   5.00 CR", "5.00"), ("-   -   5.00", "5.00"), ("-   0.00", "0.00"))
  quiet: List<Text> = ["Opening balance  {balance}", "Closing balance  {balance}"]
  expect money_of(northgate("1", "1 of 1", quiet)) == [read, read]
}

test "a balance doesn't lose its thousands" {
  rows: List<Text> = [
    "Opening balance    1 234.56",
    headings,
    "04 Jan  SHOP                                 10.00",
    "Closing balance    1 224.56",
  ]
  expect money_of(northgate("1", "1 of 1", rows)) == ["1234.56", "SHOP -10.00", "1224.56"]
}

// The entries cancel out, so no total could show that any figure had lost its thousands.
test "an amount is read whole or not at all, however its digits are grouped" {
  (decimal, point) = each(("point", "."), ("comma", ","))
  group = each("", " ", "'", if point == "." { "," } else { "." })
  (sign, whole) = (each("", "-"), each("1|234", "12|034|567"))
  balance = "{sign}{whole.replace("|", group)}{point}00"
  amount = "1{group}010{point}00"
  link = each("    ", " ", ": ", " at 31 Jan ", "\n")
  rows: List<Text> = [
    "Opening balance{link}{balance}",
    "Date    Details      Paid out     Paid in",
    "04 Jan  RENT         {amount}",
    "20 Jan  PAY                      {amount}",
    "Closing balance{link}{balance}",
  ]

  outcomes = outcomes_of(northgate("1", "1 of 1", rows), "decimal: {decimal}")
  [:accepted(record)] = outcomes else {
    // After one blank, a number may belong to the words before it.
    expect group == " " and not link.ends_with("  ") and link != "\n"
    expect outcomes is [:rejected(reject, _)] and reject.reason == "unreadable"
    return
  }

  expect [record.opening, record.closing].all(
    read => "{read}" == "{sign}{whole.replace("|", "")}.00"
  )
  expect record.entries.map(entry => "{entry.description} {entry.amount}")
    == ["RENT -1010.00", "PAY 1010.00"]
}
