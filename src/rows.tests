import ./samples { labels_with, lines_of }

fn contents_of(text: Str) -> Contents { read(lines_of(text), labels_with()) }

// Shows each row, with a plus if it touches the one before it.
fn rows_of(text: Str) -> List<Text> {
  contents_of(text).tables.flat_map(part => part.rows.map(row => {
    lead: Text = if row.kind is not :item {
      "{row.kind.name} "
    } else if row.touches {
      "+"
    } else {
      ""
    }

    lead + words.text_of(row.words)
  }))
}

test "headings, summaries and advertising are stripped" {
  text = """
    Account number 1         Opening balance  10.00
    Overdraft limit                          500.00
    Date    Details            Paid out     Balance
            and reference           ($)         ($)
    -----------------------------------------------
            Brought forward                   10.00
            END OF AN EARLIER ENTRY
    02 Jan  SHOP                   1.00        9.00
            *** SAVE WITH US ***
    Ask about loans of up to 5,000.00
    1 March sees our new rates
            CAFE                   2.00
              HIGH ST
            Page 1 of 2
            Page total             3.00
            Carried forward                    7.00
            Borrow up to         900.00
    """

  expect rows_of(text) == [
    "carried 10.00",
    "+END OF AN EARLIER ENTRY",
    "+SHOP 1.00 9.00",
    "CAFE 2.00",
    "+HIGH ST",
    "page_total 3.00",
    "carried 7.00",
  ]

  contents = contents_of(text)
  expect contents.summaries == [Summary { kind: :opening, line: 1, amount: 10.00, date: none }]
  expect contents.carried_lines == [6, 16] and contents.damaged_line is none
}

test "a table with no headings starts at its first entry" {
  expect rows_of("""
    14 Jan 1999      Page 2
            MR A SMITH

            REST OF AN ENTRY
    02 Jan  SHOP       1.00
    """)
    == ["+REST OF AN ENTRY", "+SHOP 1.00"]
}

test "dated entries are never dropped, unless a label ends the table" {
  text = "02 Jan  SHOP     1.00\nClosing balance  9.00\nMORE\n03 Jan  GAS      2.00"
  expect rows_of(text) == ["+SHOP 1.00", "GAS 2.00"]
  expect rows_of(text.replace("MORE", "Upcoming payments")) == ["+SHOP 1.00"]
}

test "an entry with a damaged date or amount is noticed" {
  second = each("O3 Jan  GAS      2.00", "O3 Jan  GAS", "03 Jan  GAS      2.O0")
  expect contents_of("02 Jan  SHOP     1.00\n{second}").damaged_line == 2
}

test "what follows the end of the table is stripped, even if it has headings of its own" {
  text = "02 Jan  SHOP     1.00\nUpcoming payments\nDate   Amount\n03 Feb   2.00"
  expect rows_of(text) == ["+SHOP 1.00"]
}

test "a table may be drawn in boxes, and have more columns before its descriptions" {
  text = """
    | Date   | Value  | Ref | Details | Amount |
    +--------+--------+-----+---------+--------+
    | 02 Jan | 03 Jan | DD  | GAS     |  -1.00 |
    |        |        |     | METER 7 |        |
    """

  expect rows_of(text) == ["+03 Jan DD GAS -1.00", "+METER 7"]
}

test "each labelled amount is listed, wherever it stands" {
  contents = contents_of("""
    Totals  1.00  2.00     Total paid in  3.00  4.00
    Date    Details            Paid out     Balance
            Brought forward
            5.00
    02 Jan  SHOP                   6.00        7.00
            Closing balance        8.00        9.00
    Continued overleaf   Totals   10.00
    Upcoming payments    Subtotal  11.00
    Totals  12.00        Opening balance  13.00
    """)

  expect contents.labelled.map(one => "{one.line} {one.kind.name} {one.figure.magnitude}") == [
    "1 total 1.00",
    "1 total 2.00",
    "1 total 4.00",
    "1 credit_total 3.00",
    "3 carried 5.00",
    "6 closing 9.00",
    "8 subtotal 11.00",
    "9 opening 13.00",
  ]

  expect contents.carried_lines == [3, 4]
}
