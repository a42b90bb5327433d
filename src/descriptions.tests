// What's kept in a description, and what's left out of one.
import random
import ./draws { pick }
import ./prints {
  after_standing_order, brought, carried, closing, closing_90, gas, headings, northgate, opening,
  pay, refund, shop,
}
import ./spool { contents_of, records_of, spooled }

test "a line of a description isn't lost for looking like a label" {
  tyres: List<Text> = [
    headings,
    opening,
    shop,
    "        BF GOODRICH TYRES",
    "        LEEDS",
    pay,
    closing,
  ]
  expect contents_of([northgate("1", "1 of 1", tyres)])
    == ["SHOP LEEDS -10.00 at 1:8 1:10", "PAY 50.00 at 1:11", "note BF GOODRICH TYRES at 1:9"]
  abroad: List<Text> = [headings, opening, shop, "        DATE 03/01  AMOUNT USD 15", pay, closing]
  expect contents_of([northgate("1", "1 of 1", abroad)])
    == ["SHOP DATE 03/01 AMOUNT USD 15 -10.00 at 1:8 1:9", "PAY 50.00 at 1:10"]
}

// Each has a label's words in it.
const lookalikes: List<Text> = [
  "BF GOODRICH",
  "C F MARTIN GUITARS",
  "BALANCE FORWARD CONTRACT",
  "DATE 03/01  AMOUNT USD 15",
  "DETAILS ON FILE  BALANCE 2 OF 3",
  "TOTALS",
  "PAGE TURNERS",
  "END OF STATEMENT FEE",
]

test "every word and entry among a table's rows is kept, and no label of the page's" (seed: u32) {
  var rng = random.new(seed), printed = List<Text>()
  var pages: List<List<Text>> = [[headings, opening, shop], [headings, brought, gas, refund, pay]]
  for _ in 0..1 + rng.below(3) {
    text = pick(edit rng, lookalikes)
    printed.push(text)
    (page, first) = if rng.chance(0.3) { (0, 3) } else { (1, 1) }
    pages[page].insert(first + rng.below(pages[page].size + 1 - first), "        {text}")
  }

  pages[0].push(carried)
  pages[1].extend(["        End of statement", Text(closing)])
  file = spooled(List.filled_by(2, at => northgate("1", "{at + 1}", [pages[at].join("\n")])))
  [record] = records_of(file) else panic("it was rejected")
  expect record.entries.map(entry => entry.amount.units) == [-1000, -500, 500, 5000]
  kept = record.entries.map(entry => entry.description) + record.notes.map(note => note.text)
  expect kept.join(" ").words().list().sorted()
    == "SHOP GAS REFUND PAY {printed.join(" ")}".words().list().sorted()
}

test "dashes that fill an empty column stay out of the description" {
  rent = "04 Jan  RENT - JANUARY                       10.00          -       90.00"
  paid = "20 Jan  PAY                                     --      50.00      140.00"
  expect contents_of([northgate("1", "1 of 1", [headings, opening, rent, paid, closing])])
    == ["RENT - JANUARY -10.00 at 1:8", "PAY 50.00 at 1:9"]
}

test "any dashes may fill the empty columns, and those of a description are kept" {
  dashes = each("-", "--", "-----", "–", "—", "-.--", "- -")

  // Each cell is ten columns wide, and the dashes stand anywhere that's clear of an amount.
  empty = (dashes + " ".repeat(each(0, 1, 2))).pad_start(10)
  description = each("RENT - MAY", "RENT  -  MAY", "RENT -", "RENT  -", "- RENT")
  rows = [
    ("        Opening balance", "", "", "100.00"),
    ("04 Jan  {description}", "10.00", empty, "90.00"),
    ("        LEEDS", empty, empty, empty),
    ("20 Jan  GAS", "5.00", empty, empty),
    ("", empty, empty, "85.00"),
    ("21 Jan  PAY", empty, "55.00", "140.00"),
  ]

  var lines = rows.map(((text, debit, credit, balance)) => {
    text.pad_end(30) + debit.pad_start(10) + credit.pad_start(10) + balance.pad_start(10)
  })

  if each(true, false) {
    lines.insert(0, "Date    Details                 Paid out   Paid in   Balance")
  }

  page = northgate("1", "1 of 1", [lines.join("\n"), closing])
  [record] = records_of(page) else panic("it was rejected")
  expect record.entries.map(entry => "{entry.description} {entry.amount}")
    == ["{description.words().list().join(" ")} LEEDS -10.00", "GAS -5.00", "PAY 55.00"]
  expect record.notes.is_empty()
}

test "a column may have nothing but dashes, and no heading" {
  rows: List<Text> = [
    opening,
    "20 Jan  PAY                                    --       50.00      150.00",
  ]
  expect contents_of([northgate("1", "1 of 1", rows + ["Closing balance 150.00"])])
    == ["PAY 50.00 at 1:7"]
}

test "a line with such dashes isn't taken for a second line of headings" {
  rest = "        RIVERSIDE LETTINGS                       -          -"
  expect contents_of(after_standing_order([[headings, rest, closing_90]]))
    == ["STANDING ORDER TO RIVERSIDE LETTINGS -10.00 at 1:8 2:7"]
}
