import ./samples { page_of }

// Shows each reading as the sides of its entries, with "=" for each figure that can be checked.
fn readings_of(text: Str) -> List<Text> {
  part = page_of("A/C No 1   Page 1\n\n{text}").tables[0]
  shown = readings(part.headings, part.rows).map(reading => {
    reading
      .map(meaning => "{meaning.movement?.side.name else ""}{"=".repeat(meaning.stated.size)}")
      .join(" ")
  })

  Set.of(shown).keys()
}

test "clear headings leave one reading" {
  expect readings_of("""
    Date    Details       Paid in  Paid out   Balance
    02 Jan  SHOP             0.00      1.00      9.00
    03 Jan  A VERY LONG ONE  2.00
    04 Jan  EUR  3.00                  2.50
    05 Jan  REVERSAL                   2.50-
    """)
    == ["debit= credit debit credit"]
}

test "with no headings, each column may be either side, and the last may be the balance" {
  expect readings_of("""
    02 Jan  SHOP   1.00          9.00
    03 Jan  PAY           2.00  11.00
    """)
    == ["debit= debit=", "debit= credit=", "credit= debit=", "credit= credit="]
}

test "a column's signs say what its plain amounts are" {
  text = "Date    Details  Amount\n02 Jan  SHOP       1.00\n03 Jan  PAY        2.00"
  expect readings_of(text + "CR") == ["debit credit"]
  expect readings_of(text + "-") == ["credit debit"]
  expect readings_of(text) == ["debit debit", "credit credit", "either either"]
}

test "a long run of plain amounts isn't settled one by one" {
  text = "Date    Details  Amount" + "\n02 Jan  SHOP       1.00".repeat(max_unsigned_run + 1)
  expect not readings_of(text).any(reading => reading.contains("either"))
}

test "amounts that are out of line are read in their order" {
  expect readings_of("""
    02 Jan  SHOP  1.00  9.00
    03 Jan  PAYMENT  2.00-  7.00
    04 Jan  GAS  3.00  4.00
    """)
    == ["either= debit= either="]
}

test "a dated line's only amount isn't text, even if a description reaches its column" {
  expect readings_of("""
    02 Jan  SHOP       1.00
    03 Jan  A LONG DESCRIPTION   2.00
    """)
    == [
      "debit =", "debit debit", "debit credit", "credit =", "credit debit", "credit credit",
      "either =",
    ]
}
