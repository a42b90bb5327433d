// Later pages that have no column headings, and may finish the last description.
import ./bank { Original, made_up }
import ./prints {
  after_standing_order, brought, carried, closing, closing_100, closing_90, headings, lettings,
  northgate, opening, pay, shop, undated_pay,
}
import ./spool { contents_of, records_of, spooled, verdicts_of }

const hartley_rest = "        LTD                                             50.00      140.00"
const telephone = "   *** Telephone banking: call 0345 000 111 ***"

test "a description may end on a page that has nothing else but the closing balance" {
  expect contents_of(after_standing_order([[lettings, closing_90]]))
    == ["STANDING ORDER TO RIVERSIDE LETTINGS -10.00 at 1:8 2:6"]
}

test "a description may end above any foot of a page, whatever is around it" {
  above =
    each("", "{telephone}\n", "***  Borrow  900.00  today  ***\n\n", "        Continued overleaf\n")
  total = each("", "        Page total                            0.00       0.00\n")
  below = each("", "\n\nOverdraft limit      500.00", "\n        Thank you for your custom")
  text = "{above}{lettings}\n          LEEDS\n{total}"
  pages = if each(true, false) {
    after_standing_order([[text + closing_90 + below]])
  } else {
    after_standing_order([[text + carried + below], [closing_90]])
  }

  line = 6 + above.count("\n")
  expect contents_of(pages)
    == ["STANDING ORDER TO RIVERSIDE LETTINGS LEEDS -10.00 at 1:8 2:{line} 2:{line + 1}"]
}

test "a description may end above a sum that's above a bare page's foot" {
  sum = "        {each("Subtotal", "Totals  ")}                             10.00       0.00"
  expect contents_of(after_standing_order([[lettings, sum, closing_90]]))
    == ["STANDING ORDER TO RIVERSIDE LETTINGS -10.00 at 1:8 2:6"]
}

test "a closing balance in a page's heading isn't its foot" {
  pages = after_standing_order([[lettings, closing_90]])
  expect contents_of([pages[0], pages[1].replace("1999\n\n", "1999\n{closing_90}\n\n")])
    == ["STANDING ORDER TO RIVERSIDE LETTINGS -10.00 at 1:8 2:7"]
}

test "other text on a bare page stays out of the description" {
  text = each(
    "RIVERSIDE LETTINGS",
    "          RIVERSIDE LETTINGS",
    "        RIVERSIDE LETTINGS\n",
    "        *** SAVE WITH US ***",
    "        Account number 10023456",
    "        End of statement",
  )

  expect contents_of(after_standing_order([[text, closing_90]]))
    == ["STANDING ORDER TO -10.00 at 1:8"]
}

test "a description on a bare page isn't stripped for starting with the last page's words" {
  expect contents_of(after_standing_order([["        END OF STATEMENT FEE", closing_90]]))
    == ["STANDING ORDER TO END OF STATEMENT FEE -10.00 at 1:8 2:6"]
}

test "a page's heading, a first page and a page that brings a balance forward give no such text" {
  plain: List<Text> = ["STANDING ORDER TO -10.00 at 1:8"]
  pages = after_standing_order([[lettings, closing_90]])
  expect contents_of([pages[0], pages[1].replace("1999\n\n", "1999\n")]) == plain
  expect contents_of([pages[0], "\n{lettings}\n\n" + pages[1].replace(lettings, "")]) == plain
  expect contents_of(after_standing_order([[lettings, "", brought, pay, closing]]))
    == ["STANDING ORDER TO -10.00 at 1:8", "PAY 50.00 at 2:9"]
  expect contents_of([northgate("1", "1 of 1", [opening, lettings, "", shop, closing_90])])
    == ["SHOP -10.00 at 1:9"]
  quiet: List<Text> = [opening, "        No transactions", closing_100]
  expect contents_of([northgate("1", "1 of 1", quiet)]).is_empty()
}

test "text that stands alone above a later page's first entry is a note" {
  expect contents_of(after_standing_order([[lettings, "", telephone, "", pay, closing]]))
    == ["STANDING ORDER TO -10.00 at 1:8", "PAY 50.00 at 2:10", "note RIVERSIDE LETTINGS at 2:6"]
}

test "a note doesn't come between an entry and its amount on the next page" {
  expect contents_of([
    northgate("1", "1 of 2", [headings, opening, "04 Jan  CARD PAYMENT"]),
    northgate("1", "2 of 2", [
      lettings,
      "        LEEDS",
      "",
      "        SHOP                                 10.00                  90.00",
      closing_90,
    ]),
  ]) == ["CARD PAYMENT SHOP -10.00 at 1:8 2:9", "note RIVERSIDE LETTINGS LEEDS at 2:6 2:7"]
}

test "an entry may start above a bare page's total, and have its amount on the next page" {
  total = "        Page total                            0.00       0.00"
  expect contents_of(after_standing_order([
    [lettings, "20 Jan  HARTLEY", total, carried],
    [hartley_rest, closing],
  ])) == ["STANDING ORDER TO RIVERSIDE LETTINGS -10.00 at 1:8 2:6", "HARTLEY LTD 50.00 at 2:7 3:6"]
}

test "advertising that lines up with an amount in the footer is still stripped" {
  advert = "See page 9 of our leaflet"
  carried_140 = "        Balance carried forward                                    140.00"
  foot = "{carried_140}\n\nOverdraft limit      500.00"
  expect contents_of(after_standing_order([
    [advert, "", undated_pay, "", advert, "", foot],
    [closing],
  ])) == ["STANDING ORDER TO -10.00 at 1:8", "PAY 50.00 at 2:8"]
}

test "a footer doesn't set the margins of a bare page whose only entry has its amount overleaf" {
  subtotal = "        Subtotal                             10.00       0.00"
  foot = "{carried}\n\nOverdraft limit      500.00"
  expect contents_of(after_standing_order([
    [subtotal, "", "See page 9 of our leaflet", "", "20 Jan  HARTLEY", foot],
    [hartley_rest, closing],
  ])) == ["STANDING ORDER TO -10.00 at 1:8", "HARTLEY LTD 50.00 at 2:10 3:6"]
}

test "every sum is checked on a bare page that has no entries" {
  (label, amounts) =
    each(("Totals", "10.00  0.00"), ("Subtotal", "10.00  0.00"), ("Page total", "0.00  0.00"))
  line = "        {label}{each("", " (1 item)")}".pad_end(45) + amounts
  above = each("", lettings)
  expect verdicts_of(after_standing_order([[above, line, closing_90]])) == ["10023456"]
  wrong = line.trim_suffix("0") + "1"
  expect verdicts_of(after_standing_order([[above, wrong, closing_90]])) == ["totals_differ"]
}

// Leaves out the column headings and the brought-forward line of every page but the first.
fn with_bare_pages(original: Original) -> Text {
  later = original.pages[1..].map(page => {
    page.lines()
      .filter(line => not line.contains(original.wording.brought) and not line.contains("Details"))
      .join("\n")
  })

  spooled(original.pages[..1] + later)
}

test "most statements whose later pages are bare are accepted" {
  files = List.filled_by(100, seed => with_bare_pages(made_up(u32(seed))))
  expect files.count(file => records_of(file).size == 1) >= 80
}

test "no word of a description is lost on a bare page" (seed: u32) {
  original = made_up(seed)
  for record in records_of(with_bare_pages(original)) {
    expect record.entries.map(entry => entry.amount.units)
      == original.transactions.map(real => real.cents)
    kept = record.entries.map(entry => entry.description) + record.notes.map(note => note.text)
    printed = original.transactions.flat_map(real => real.description)
    expect kept.join(" ").words().list().sorted() == printed.join(" ").words().list().sorted()
  }
}
