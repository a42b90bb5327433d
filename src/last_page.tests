// The words that only a statement's last page has.
import random
import ./draws { pick }
import ./prints { gas, headings, northgate, refund, summarized }
import ./samples { header_of }
import ./spool { money_of, spooled, verdicts_of }

expect header_of("A/C No 1   Page 1\n*** End of statement ***").says_last

const cancelling: List<Text> = [headings, gas, refund]

test "the end of a statement's period isn't the end of the statement" {
  first = summarized("1", "End of statement period  31 Jan 1999")
  expect verdicts_of([first]) == ["missing_page"]
  last = northgate("1", "2", cancelling + ["", "*** End of statement ***"])
  expect money_of(spooled([first, last]))
    == ["100.00", "SHOP -10.00", "GAS -5.00", "REFUND 5.00", "90.00"]
}

// What may follow the last page's words, and what makes them the start of some other phrase.
const endings: List<Text> = [
  "31 Jan 1999", "31/01/99", "(Jan 31)", "January 1999", "12", "#4", "90.00 CR", "***", "-",
]

const other_words: List<Text> = ["period", "date:", "(fee)", "may", "on", "A4", "No.2"]

test "the last page's words count just if no other word shares their cell" (seed: u32) {
  var rng = random.new(seed), cell = rng.sample(endings, rng.below(4))
  is_last = rng.chance(0.5)
  if not is_last {
    word = pick(edit rng, other_words)

    // Beside a number, "may" would be a month.
    cell = if word == "may" { [word, "follow"] } else { cell }
    cell.insert(rng.below(cell.size + 1), word)
  }

  beside = pick(edit rng, ["", "  Thank you"])
  page = summarized("1", "End of statement {cell.join(" ")}{beside}")
  expect verdicts_of([page]) == [Text(if is_last { "1" } else { "missing_page" })]
}
