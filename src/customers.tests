// Customers, who tell apart the pages that an account number alone wouldn't.
import random { Rng }
import ./bank
import ./draws { pick }
import ./prints { closing_100, first_half, northgate, opening, page_with, second_half, whole_table }
import ./samples { header_of, sample_labels }
import ./spool { verdicts_by }

// Shows each record's customer, or else why the pages were rejected.
fn customers_of(pages: [Text]) -> List<Text> {
  verdicts_by(pages, record => record.customer else "nobody")
}

// Prints a page of the masked account ****3456, which only its customer tells from others.
fn held_by(name: Str, page: Str, rest: [Text]) -> Text {
  northgate("****3456", page, rest, "Held by  {name}  ")
}

test "two customers with the same title aren't taken for one" {
  quiet: List<Text> = [opening, closing_100]
  expect customers_of([
    held_by("MR  A SMITH", "1 of 2", first_half),
    held_by("MR  D PRYCE", "2 of 2", second_half),
    held_by("MR  A SMITH", "1 of 1", quiet).replace("Jan", "Mar"),
    held_by("MR  D PRYCE", "1 of 1", quiet).replace("Jan", "Mar"),
  ]) == ["missing_page", "missing_page", "MR A SMITH", "MR D PRYCE"]
}

const name_pieces: List<Text> = ["MR", "A", "A PAGE", "MAY", "& SONS", "20-45-67", "1999", "É ROY"]

const name_neighbors: List<Text> = [
  "",
  "  Page ?",
  "   - Sheet ? -",
  "  A/C No ****3456",
  "    31 Jan 1999",
  "  (31/01/99)",
  "   January 1999",
  "  (continued)",
  "         LEEDS",
]

// Prints a page with the customer beside its label or under it, with any gaps between its pieces,
// and something else after them.
fn with_customer(edit rng: Rng, pieces: [Text], page: Str, rest: [Text]) -> Text {
  var name = copy pieces[0]
  for piece in pieces[1..] { name.add(" ".repeat(2 + rng.below(7)) + piece) }
  neighbor = pick(edit rng, name_neighbors).replace("?", page)
  width = max(name.char_count(), 7) + 2 + rng.below(7)
  heading = match rng.below(4) {
    0 => "Held by  {name}{neighbor}"
    1 => "Held by\n{name}{neighbor}"
    2 => "{"Held by".pad_end(width)}A/C No\n{name.pad_end(width)}****3456"
    else => "{"Held by".pad_end(width + 4)}Details\n{name.pad_end(width)}ST ANNS SQUARE"
  }

  "A/C No ****3456   Page {page}   Statement period January 1999\n{heading}\n\n{rest.join("\n")}"
}

test "every piece of a customer is recorded, and tells their pages from another's" (seed: u32) {
  var rng = random.new(seed)
  var mine = rng.sample(name_pieces, 1 + rng.below(4))

  // Punctuation straight after a label is the label's.
  if mine[0] == "& SONS" { mine[0] = "LEE & SONS" }
  var theirs = copy mine
  theirs[rng.below(mine.size)] = "PRYCE"

  my_first = with_customer(edit rng, mine, "1 of 2", first_half)
  their_first = with_customer(edit rng, theirs, "1 of 2", first_half)
  my_second = with_customer(edit rng, mine, "2 of 2", second_half)
  their_second = with_customer(edit rng, theirs, "2 of 2", second_half)
  expect customers_of([my_first, their_second]) == ["missing_page", "missing_page"]
  expect customers_of([my_first, their_first, my_second, their_second])
    == [mine.join(" "), theirs.join(" ")]
}

test "a customer whose name starts like a label is still a customer" {
  expect customers_of([
    page_with("Page 1 of 2\nAccount number  10000001\nHeld by: PAGE J", first_half),
    page_with("Page 2 of 2\nAccount number  10000001\nHeld by: PAGE K", second_half),
    page_with("Page 1 of 1\nAccount number  10000002\nHeld by: B F SMITH", whole_table),
    page_with("Page 1 of 1\nAccount number  10000002\nHeld by  SHEET METAL CO", whole_table),
    page_with("Page 1 of 1\nHeld by   Account number\nPAGE J    10000002", whole_table),
  ]) == ["missing_page", "B F SMITH", "SHEET METAL CO", "PAGE J", "missing_page"]
}

// Returns every wording in the labels file, and the words that mark a page as a later one.
fn known_wordings() -> List<Text> {
  file = "{sample_labels.utf8_lossy()}\n{bank.more_labels}"
  given = file.lines().filter_map(line => line.cut(':').1.map(value => Text(value.trim())))
  given + ["Cont", "Continued", "Carried forward"]
}

test "a name is recorded and tells its pages from another's, whatever it starts with" {
  start = each(known_wordings())
  form = each("Held by: ?", "Held by   ?", "Held by\n?", "Held by      Details\n?")
  [mine, theirs] =
    ["LEE", "ROY"].map(name => form.replace("?", "{start} {name}")) else panic("there are two")
  pages = [(mine, 1), (theirs, 1), (mine, 2), (theirs, 2)].map(((name, page)) => {
    page_with(
      "A/C No 1   Page {page} of 2\n{name}",
      if page == 1 { first_half } else { second_half },
    )
  })

  expect customers_of(pages) == ["{start} LEE", "{start} ROY"]
}

test "a label, or a label with a digit after it, is never a name" {
  beside = each("Page 1 of 1", "Details", "Details:", "Details (continued)", "(continued)")
  heading = "A/C No 1   Page 1 of 1\nHeld by   {beside}\nA SMITH"
  expect customers_of([page_with(heading, whole_table)]) == ["A SMITH"]
}

test "the label beside a customer's label isn't taken for the name" {
  text = "A/C No ****1234\nName        Page 1"
  expect header_of(text, "customer: Name") fails :masked_account
  expect header_of("{text}\nA SMITH", "customer: Name").owner.customer == "A SMITH"
}
