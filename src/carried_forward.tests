// Carried-forward lines, which are checked and never become entries.
import ./prints {
  brought, carried, closing, closing_70, closing_90, first_half, garage, gas, headings, lettings,
  northgate, opening, pay, refund, second_half, shop,
}
import ./spool { contents_of, money_of, spooled, verdicts_of }

// A ledger strikes its balance in the middle of a page, as a debit and then a credit.
fn struck(down: Str, up: Str, balance: Str) -> List<Text> {
  rows: List<Text> = [
    "        {down}".pad_end(45) + balance,
    "        {up}".pad_end(56) + balance,
    garage,
  ]

  [northgate("1", "1 of 1", [headings, opening, shop, rows.join("\n"), closing_70])]
}

test "a balance that's carried down isn't a debit and a credit" {
  (down, up) = each(
    ("Balance c/d", "Balance b/d"),
    ("Balance carried down", "Balance brought down"),
    ("Balance fwd", "Balance fwd"),
  )

  expect contents_of(struck(down, up, "90.00")) == ["SHOP -10.00 at 1:8", "GARAGE -20.00 at 1:11"]
  expect contents_of(struck(down, up, "91.00")) == ["totals_differ"]
}

// No labels file has to give these.
const usual_wordings: List<Text> = [
  "Carried forward",
  "Brought forward",
  "Balance forward",
  "Carried fwd",
  "Brought fwd",
  "Balance fwd",
  "Balance c/f",
  "Balance b/f",
  "Balance c/fwd",
  "Balance b/fwd",
  "Balance c/d",
  "Balance b/d",
  "Balance carried down",
  "Balance brought down",
]

test "no usual wording becomes an entry or part of one, wherever it stands, and each is checked" {
  plain = each(usual_wordings)
  wording = each(
    plain,
    plain.upper_ascii(),
    plain.replace("/", ".") + ".",
    plain.replace(" ", "\n        "),
  )
  (balance, is_right) = each(("90.00", true), ("90.01", false))
  last_line = wording.size - (wording.bytes.find_last('\n').map(at => at + 9) else 0)
  [debit, credit, own] = [37, 48, 60].map(width => {
    "        {wording}{" ".repeat(width - last_line)}{balance}"
  }) else panic("there are three")

  rest = "{garage}\n{closing_70}"
  for tables in [
    [Text("{shop}\n{debit}\n{credit}\n{rest}")] + List<Text>(),
    ["{shop}\n{own}\n{rest}"],
    ["{shop}\n{debit}", "{credit}\n{rest}"],
    ["{shop}\n        {wording}", "{own}\n{rest}"],
  ] {
    pages = List.filled_by(tables.size, at => {
      northgate("1", "{at + 1} of {tables.size}", [
        headings,
        if at == 0 { opening } else { "" },
        tables[at],
      ])
    })

    if is_right {
      expect money_of(spooled(pages)) == ["100.00", "SHOP -10.00", "GARAGE -20.00", "70.00"]
    } else {
      expect verdicts_of(pages) == ["totals_differ"]
    }
  }
}

test "any word may follow a balance that's only carried to the next page" {
  expect verdicts_of([
    northgate("1", "1 of 2", [headings, opening, shop, carried + " to page 2"]),
    northgate("1", "2 of 2", [headings, brought + " from page 1", pay, closing]),
  ]) == ["1"]
}

test "entries aren't lost below a brought-forward line that has text above it" {
  second: List<Text> = [headings, lettings, brought, gas, refund, pay, closing]
  pages = [northgate("1", "1 of 2", first_half), northgate("1", "2 of 2", second)]
  expect money_of(spooled(pages))[2..] == ["GAS -5.00", "REFUND 5.00", "PAY 50.00", "140.00"]
}

test "a carried-forward line that wraps stays out of the descriptions" {
  forward = "        FORWARD                                                     90.00"
  expect contents_of([
    northgate("1", "1 of 2", [headings, opening, shop, "        BALANCE CARRIED", forward]),
    northgate("1", "2 of 2", [headings, "        BALANCE BROUGHT", forward, pay, closing]),
  ]) == ["SHOP -10.00 at 1:8", "PAY 50.00 at 2:9"]
}

// Each bar is where the wording wraps.
const wrapped_wordings: List<Text> = [
  "CARRIED|FORWARD",
  "Balance|carried forward",
  "BALANCE|BROUGHT|FORWARD",
  "Balance|  c/f",
  "** Balance|forward **",
  "Amount carried|forward",
  "CARRIED FOR-|WARD TO PAGE 2",
  "To next|page",
]

// In the columns of entries, the two amounts would cancel out.
test "a carried-forward wording is one line wherever it wraps, and its amount is checked" {
  pieces = each(wrapped_wordings).split('|').list()
  (with_amount, ends) = (each(0, pieces.size - 1), each((73, 73), (50, 61)))
  amount = each("90.00", "90.01")
  [foot, top] = [ends.0, ends.1].map(end => {
    var lines = pieces.map(piece => "        {piece}")
    lines[with_amount] = lines[with_amount].pad_end(end - amount.size) + amount
    lines.join("\n")
  }) else panic("there are two")

  contents = contents_of([
    northgate("1", "1 of 2", [headings, opening, shop, foot]),
    northgate("1", "2 of 2", [headings, top, lettings, pay, closing]),
  ])

  if amount != "90.00" {
    expect contents == ["totals_differ"]
    return
  }

  below = 7 + pieces.size
  expect contents
    == ["SHOP RIVERSIDE LETTINGS -10.00 at 1:8 2:{below}", "PAY 50.00 at 2:{below + 1}"]
}

test "a description that only ends or starts like such a wording is kept" {
  (first, second) = each(
    ("GOODS CARRIED", "FORWARD"),
    ("GOODS CARRIED", "FORWARD FREIGHT"),
    ("TRANSFER OF", "BALANCE"),
  )

  rows: List<Text> = [
    headings,
    opening,
    "04 Jan  {first.pad_end(37)}10.00                  90.00",
    "        {second}",
  ]
  expect contents_of([
    northgate("1", "1 of 2", [rows.join("\n"), carried]),
    northgate("1", "2 of 2", second_half),
  ]) == ["{first} {second} -10.00 at 1:8 1:9", "PAY 50.00 at 2:8"]
}

test "a wording that wraps is a note if it has other words and no amount" {
  rows: List<Text> = [
    headings,
    opening,
    shop,
    "        BALANCE",
    "        FORWARD CONTRACT",
    pay,
    closing,
  ]
  expect contents_of([northgate("1", "1 of 1", rows)])
    == ["SHOP -10.00 at 1:8", "PAY 50.00 at 1:11", "note BALANCE FORWARD CONTRACT at 1:9 1:10"]
}

test "a carried-forward label with no amount is a note, even if a month follows it" {
  rows: List<Text> = [headings, opening, shop, pay, "        CARRIED FORWARD FROM DEC", closing]
  expect contents_of([northgate("1", "1 of 1", rows)])
    == ["SHOP -10.00 at 1:8", "PAY 50.00 at 1:9", "note CARRIED FORWARD FROM DEC at 1:10"]
}

// The entries below it have no dates and cancel out, so no total could show that they were lost.
test "a carried-forward label with any words and no amount is a note, and the table goes on" {
  label = each("CARRIED FORWARD", "Balance b/f", "BF")
  rest =
    each(" FROM DEC", " to page 2", " 1998", " 31 Dec", " - THE MILL", " GOODRICH", "  FROM DEC")
  rows: List<Text> = [headings, opening, shop, "        {label}{rest}", gas, refund, closing_90]
  note = "{label}{rest}".words().list().join(" ")
  expect contents_of([northgate("1", "1 of 1", rows)])
    == ["SHOP -10.00 at 1:8", "GAS -5.00 at 1:10", "REFUND 5.00 at 1:11", "note {note} at 1:9"]
}

test "a carried-forward label with only punctuation or another label after it is no note" {
  line = "        Carried forward{each("", ":", " ***", "    -", "    Continued overleaf")}"
  expect contents_of([northgate("1", "1 of 1", [headings, opening, shop, line, closing_90])])
    == ["SHOP -10.00 at 1:8"]
}
