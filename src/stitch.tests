import ./samples { body_of }

const heading = "Date    Details     Paid out  Balance\n"

fn january() -> Reach {
  Reach { period: dates.parse_period("January 1999", :day_first) else panic("that's a period") }
}

// Shows each entry with its day, and then each note. A bar starts a new page.
fn stitched_from(text: Str, amount_line: AmountLine? = none) -> List<Text> {
  whole = body_of(heading + text.replace("|", "|" + heading))
  result = stitch(whole, settle.settle(whole, 10.00).meanings, january(), amount_line)
  result.drafts.map(draft => "{draft.date.day} {draft.description} {draft.amount}")
    + result.notes.map(note => "note {note.text}")
}

test "a description runs on below its amount, and over a page break" {
  expect stitched_from("""
    02 Jan  SHOP            1.00
            HIGH ST
            GAS             2.00
            Carried forward          7.00
    |        Brought forward          7.00
            METER 7
    """)
    == ["2 SHOP HIGH ST -1.00", "2 GAS METER 7 -2.00"]
}

test "a description leads down to its amount, and over a page break" {
  expect stitched_from("""
    02 Jan  SHOP
            HIGH ST         1.00
            GAS
    |        METER 7         2.00
    """)
    == ["2 SHOP HIGH ST -1.00", "2 GAS METER 7 -2.00"]
}

test "text that could go either way needs the labels to say which" {
  text = """
    02 Jan  SHOP
            HIGH ST         1.00
            LEEDS
            GAS             2.00
            METER 7
    """

  expect stitched_from(text) fails :ambiguous_wrapping(Place { page: 1, line: 6 })
  expect stitched_from(text, :first_line) == ["2 SHOP HIGH ST LEEDS -1.00", "2 GAS METER 7 -2.00"]
}

test "notices, and carried-forward lines in unknown words, are only notes" {
  expect stitched_from("""
    01 Jan  RATE IS NOW 3%
    02 Jan  SHOP            1.00
            Uebertrag                9.00
    |        Uebertrag                9.00
            HIGH ST
    03 Jan  GAS             2.00
            METER 7                  7.00
    """)
    == [
      "2 SHOP HIGH ST -1.00",
      "3 GAS METER 7 -2.00",
      "note RATE IS NOW 3%",
      "note Uebertrag",
      "note Uebertrag",
    ]
}

test "stray text at the foot of a page stays out of the entries" {
  expect stitched_from("""
    02 Jan  SHOP            1.00

            ASK ABOUT LOANS
    |        GAS             2.00
    """)
    == ["2 SHOP -1.00", "2 GAS -2.00", "note ASK ABOUT LOANS"]
}

test "the first entry needs a date, which may be the opening line's" {
  expect stitched_from("        SHOP            1.00") fails :undated_entry(_)
  expect stitched_from("01 Jan  B/F                     10.00\n        SHOP            1.00")
    == ["1 SHOP -1.00"]
}

test "a balance that starts a day gives its date to that day's entries" {
  expect stitched_from("""
    02 Jan  SHOP            1.00
    05 Jan                           9.00
            GAS             2.00
    """)
    == ["2 SHOP -1.00", "5 GAS -2.00"]
}

test "an entry's balance is never the one from before its amount" {
  whole = body_of(
    heading + """
      02 Jan  SHOP            1.00
                                       9.00
              GAS
              METER 7         2.00     7.00
      """
  )

  drafts = stitch(whole, settle.settle(whole, 10.00).meanings, january(), :last_line).drafts
  expect drafts[1].description == "GAS METER 7" and drafts[1].balance == 7.00
}
