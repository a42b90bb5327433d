// Account numbers, with their pieces and their masks.
import random { Rng }
import ./draws { pick }
import ./prints {
  brought, carried, first_half, headings, northgate, page_with, second_half, whole_table,
}
import ./samples { header_of }
import ./spool { verdicts_of }

fn account_of(text: Str) -> Text { header_of("Page 1\nA/C No {text}").owner.account }

test account_of {
  "1234        01"                              => "1234 01"
  "1234         01"                             => "1234"
  "20-45-67  1234 01"                           => "20-45-67 1234 01"
  "1234  -  01  -"                              => "1234 - 01"
  "1234    01    (continued)"                   => "1234 01"
  "1234    56 78"                               => "1234"
  "1234    01  140 MILL LANE"                   => "1234 01"
  "1234  12-03-45"                              => "1234 12-03-45"
  "1234    12-03-45"                            => "1234"
  "1234    1999-01-31"                          => "1234"
  "   Sort code\n1234          7"               => "1234"
  "            Branch\n1234    01         0412" => "1234 01"
  "   ---\n1234      01"                        => "1234 01"
}

test "two accounts at one branch aren't duplicates" {
  expect verdicts_of([
    northgate("20-45-67    10023456", "1 of 1", whole_table),
    northgate("20-45-67    10099999", "1 of 1", whole_table, "MR D PRYCE"),
  ]) == ["20-45-67 10023456", "20-45-67 10099999"]
}

test "pages of accounts that differ in a suffix aren't put together" {
  expect verdicts_of([
    northgate("10023456  01", "1 of 2", first_half),
    northgate("10023456  02", "2 of 2", second_half, "MR D PRYCE"),
  ]) == ["missing_page", "missing_page"]
}

test "an address, a date or a branch beside an account isn't part of it" {
  period = "Statement period  1 Jan 1999 to 31 Jan 1999\n\n"
  expect verdicts_of([
    "Page 1 of 3\nAccount number  10023456     14 MILL LANE\n{period}{first_half.join("\n")}",
    "Page 2 of 3\nAccount number....10023456     31-01-99\n{period}{headings}\n{brought}\n{carried}",
    "Page 3 of 3\nAccount number  Branch\n10023456        0412\n{period}{second_half.join("\n")}",
  ]) == ["10023456"]
}

const account_pieces: List<Text> = ["20-45-67", "10023456", "0412", "01", "7", "5-500", "A", "é"]

const account_neighbors: List<Text> = ["", "14 MILL LANE", "A SMITH", "GB", "31-01-99", "1 Feb"]

// Prints a page with the account beside its label or under it, with any gaps between its pieces,
// and something else after them.
fn with_account(edit rng: Rng, pieces: [Text], page: Str, rest: [Text]) -> Text {
  var number = copy pieces[0]
  for piece in pieces[1..] { number.add(" ".repeat(2 + rng.below(7)) + piece) }
  gap = " ".repeat(4 + rng.below(5))
  neighbor = pick(edit rng, account_neighbors)
  width = max(number.char_count(), 6)
  heading = match rng.below(3) {
    0 => "THE NORTHGATE SAVINGS BANK OF LEEDS\nA/C No  {number}{gap}{neighbor}"
    1 => "A/C No\n{number}{gap}{neighbor}"
    else => "{"A/C No".pad_end(width)}{gap}Branch\n{number.pad_end(width)}{gap}0412"
  }

  page_with("Page {page}\n{heading}", rest, "Statement period January 1999")
}

test "every piece of an account is recorded, and tells its pages from another's" (seed: u32) {
  var rng = random.new(seed)
  mine = [Text("12345678")] + rng.sample(account_pieces, rng.below(5))
  var theirs = copy mine
  theirs[rng.below(mine.size)] = "99"

  my_first = with_account(edit rng, mine, "1 of 2", first_half)
  their_first = with_account(edit rng, theirs, "1 of 2", first_half)
  my_second = with_account(edit rng, mine, "2 of 2", second_half)
  their_second = with_account(edit rng, theirs, "2 of 2", second_half)
  expect verdicts_of([my_first, their_second]) == ["missing_page", "missing_page"]
  expect verdicts_of([my_first, their_first, my_second, their_second])
    == [mine.join(" "), theirs.join(" ")]
}

test "the address below an account isn't taken for it" {
  address = "1 HIGH STREET BRANCH"
  expect verdicts_of([
    page_with("Page 1 of 2\nAccount number  SAV 10000001\n{address}", first_half),
    page_with("Page 2 of 2\nAccount number  SAV 20000002\n{address}", second_half),
    page_with("Page 1 of 1\nAccount number  SAV  10000003\n{address}", whole_table),
    page_with("Page 1 of 1\nAccount number  Branch\n10000004        LEEDS", whole_table),
    page_with("Account number  Page 1 of 1\n10000005", whole_table),
  ]) == ["unplaced_page", "unplaced_page", "unplaced_page", "10000004", "10000005"]
}

// Each has the account's label and number in place of its question mark. The rest is the same for
// all of a branch's customers.
const branch_headings: List<Text> = [
  "?",
  "?\n1 HIGH STREET BRANCH",
  "?\n20-45-67",
  "?\n   0345 000 111   LEEDS",
  "?\n*** LEEDS ***",
  "A/C No 20-45-67\n?\n20-45-67",
  "?\n\nA/C No 20-45-67",
]

test "accounts that start with words are never taken for one, whatever the branch prints around them" (
  seed: u32,
) {
  var rng = random.new(seed), lead = ""
  for word in rng.sample(["SAV", "ISA", "(current)", "No.", "É", "-"], 2 + rng.below(2)) {
    gap = if rng.chance(0.2) { ".".repeat(4 + rng.below(20)) } else { " ".repeat(1 + rng.below(8)) }
    lead.add(if lead.is_empty() { gap.pad_end(2) } else { gap })
    lead.add(word)
  }

  number = pick(edit rng, ["1000000?", "A?", "****345?", "12-03-4?"])
  line = "Account number{lead}{" ".repeat(1 + rng.below(8))}{number}"
  heading = pick(edit rng, branch_headings).replace("?", line)
  expect verdicts_of([
    page_with("Page 1 of 2   Held by SMITH\n{heading.replace("?", "1")}", first_half),
    page_with("Page 2 of 2   Held by SMITH\n{heading.replace("?", "2")}", second_half),
  ]) == ["unplaced_page", "unplaced_page"]
}

test "an account still stands under its label if the digits beside that are something else's" {
  lines = each(
    "Account number  Branch\n10023456",
    "Account number         Sort code 20-45-67\n10023456",
    "Account number  Branch         0412\n10023456",
    "Account number  Branch  Statement date 31 Jan 1999\n10023456",
    "Account number  31 Jan 1999\n10023456",
    "Account number\n10023456\nAccount number queries: call 0345 000 111",
  )

  expect verdicts_of([page_with("Page 1 of 1\n{lines}", whole_table)]) == ["10023456"]
}

test "a masked account needs a customer beside it" {
  text = "A/C No {each("****1234", "**** 1234", "XXXX-1234")}   Page 1\nName: A SMITH"
  expect header_of(text) fails :masked_account
  expect header_of(text, "customer: Name").owner.customer == "A SMITH"
}

test "a masked number is recorded with its mask, unless that's a leader" {
  (printed, recorded) = each(
    ("...3456", "...3456"),
    ("…3456", "…3456"),
    ("......3456", "3456"),
    (": ••••  ••••  7788", "•••• •••• 7788"),
    ("\n•••• 7788", "•••• 7788"),
    ("\n....3456", "3456"),
  )

  text = "Page 1   Name A\nA/C No {printed}"
  expect header_of(text) fails :masked_account
  expect header_of(text, "customer: Name").owner.account == recorded
}

expect header_of("A/C No 3456   Page 1\nA/C No....3456") fails :masked_account
expect header_of("A/C No • 7788   Page 1") fails :masked_account
expect account_of("• 10023456") == "10023456"

test "punctuation around a whole number isn't a mask" {
  line = each(
    "A/C No # 1234",
    "A/C No. 1234",
    "A/C No ...... 1234",
    "A/C No 1234 *",
    "A/C No 1234......Leeds",
    "A/C No 1234 *** continued ***",
    "*** A/C No 1234 ******",
  )

  expect header_of("Page 1\n{line}").owner.account == "1234"
}

test "pages with dotted or bulleted masks aren't given to anyone" {
  expect verdicts_of([
    northgate("...3456", "1 of 2", first_half),
    northgate("...3456", "2 of 2", second_half, "MR D PRYCE"),
    northgate("••••7788", "1 of 1", whole_table),
  ]) == ["unplaced_page", "unplaced_page", "unplaced_page"]
}

test "no mask passes for a whole number, wherever it is" {
  mask = each("*", "X", "x", "#", "•", "\u{95}", "\u{FFFD}").repeat(each(2, 4))
  shape = each("?3456", "? 3456", "?-3456", "?  ?  3456", "?          3456", "1002 ?", "10?56", "?")
  expect verdicts_of([northgate(shape.replace("?", mask), "1 of 1", whole_table)])
    == ["unplaced_page"]
}

test "dots mask a short number, and only lead to a long one" {
  dots = ".".repeat(each(2, 3, 4, 9))
  short = each("6", "3456", "34-56")
  long = each("23456", "10023456", "1002 3456", "12-03-45")
  expect verdicts_of([
    northgate(dots + short, "1 of 1", whole_table),
    northgate("20-45-67 " + dots.first_bytes(7) + short, "1 of 1", whole_table),
    northgate(dots + long, "1 of 2", first_half),
    northgate(long, "2 of 2", second_half),
  ]) == ["unplaced_page", "unplaced_page", long]
}

test "pages aren't put together by their sort code, if a mask follows it after a gap" {
  expect verdicts_of([
    northgate("20-45-67    ****3456", "1 of 2", first_half),
    northgate("20-45-67    ****9999", "2 of 2", second_half, "MR D PRYCE"),
  ]) == ["unplaced_page", "unplaced_page"]
}

test "a masked piece of an account is taken after any gap that a plain one would be" {
  mask = each("*", "X", "x", "#", "•", "\u{FFFD}").repeat(each(2, 4))
  shape =
    each("?3456", "? 3456", "?-3456", "?  ?  3456", "1002 ? 3456", "10?3456", "...3456", "…3456")
  printed = "20-45-67{" ".repeat(each(1, 2, 4, 8))}{shape.replace("?", mask)}"
  expect verdicts_of([northgate(printed, "1 of 1", whole_table)]) == ["unplaced_page"]

  // With a customer, the digits that are shown still tell two accounts apart.
  accounts = [printed, printed.replace("3456", "9999")]
  pages = accounts.map(account => northgate("{account}\nHeld by A SMITH", "1 of 1", whole_table))
  expect verdicts_of(pages) == accounts.map(account => account.words().list().join(" "))
}

test "marks that are a gap away from a whole number aren't part of it" {
  beside = each(
    "*",
    "•   0345 000 111",
    "*** NEW RATES ***",
    "EXXON HOUSE",
    "Ref #12",
    "*** continued ***",
  )
  expect verdicts_of([northgate("10023456    {beside}", "1 of 1", whole_table)]) == ["10023456"]
}
