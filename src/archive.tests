// Whole statements from the pretend bank, and which pages belong together. Each other subject has a
// file of its own, such as accounts.tests.
import random
import ./bank { Customer, Original, made_up }
import ./draws { pick }
import ./prints {
  after_standing_order, brought, carried, closing_90, first_half, northgate, whole_table,
}
import ./spool { outcomes_of, records_of, spooled, verdicts_of }

// If the account numbers are masked, only the names tell the two apart.
fn neighbors(is_masked: Bool) -> (Customer, Customer) {
  if is_masked {
    (Customer { name: "A SMITH" }, Customer { name: "A SMYTH" })
  } else {
    (Customer { account: 1001 }, Customer { account: 1002 })
  }
}

// With no headings, a description that starts with a date can be rejected in several ways.
fn has_false_date(pages: [Text]) -> Bool {
  pages.any(page => not page.contains("Details") and page.contains("14 DEC"))
}

fn expect_same(record: Record, original: Original) {
  expect record.account == original.account and record.customer == original.name
  expect record.period == Period { start: original.start, end: original.end }
  expect record.opening.units == original.opening
  expect record.closing.units == original.opening + original.transactions.sum(real => real.cents)
  expect record.pages.map(page => page.page else 0)
    == List.filled_by(original.pages.size, at => at + 1)
  expect record.entries.map(entry => "{entry.date} {entry.description} {entry.amount.units}")
    == original.transactions.map(real => "{real.date} {real.description.join(" ")} {real.cents}")
  expect record.notes.is_empty()
}

test "a statement reads back exactly, unless its print is unclear and allows two answers" (
  seed: u32,
  is_masked: Bool,
) {
  original = made_up(seed, neighbors(is_masked).0)
  outcomes = outcomes_of(spooled(original.pages))
  if outcomes is [:accepted(record)] { return expect_same(record, original) }
  expect not original.is_clear or not original.gives_years
  for outcome in outcomes {
    expect outcome is :rejected(reject, _)
      and (reject.reason == "ambiguous" or has_false_date(original.pages))
  }
}

test "allowing early entries never moves an entry that's inside its period" (
  seed: u32,
  days_before: dates.DaysBefore,
) {
  original = made_up(seed)
  before = outcomes_of(spooled(original.pages))
  after = outcomes_of(spooled(original.pages), "days before period: {days_before}")
  is_long = original.start.months_until(original.end) > 1
  if days_before > 0 and is_long and after is [:rejected(reject, _)] and after != before {
    expect reject.message.ends_with("more than one year fits this date")
  } else {
    expect after == before
  }
}

test "most unclear statements are settled" {
  unclear = List
    .filled_by(200, seed => made_up(u32(seed)))
    .filter(original => not original.is_clear and original.gives_years)
  accepted = unclear.count(original => records_of(spooled(original.pages)).size == 1)
  expect accepted * 10 >= unclear.size * 8
}

test "a statement that has lost any page is never accepted" (seed: u32, lost: u8) {
  var pages = made_up(seed).pages
  _ = pages.remove(lost % pages.size)
  expect records_of(spooled(pages)).is_empty()
}

// The twins have the same entries and balances, so no total could show that a page is the other's.
test "a page never goes to another customer, even one with the same figures" (
  seed: u32,
  lost: u8,
  is_masked: Bool,
) {
  (me, neighbor) = neighbors(is_masked)
  mine = made_up(seed, me)
  twin = made_up(seed, neighbor)
  gap = lost % mine.pages.size
  var replaced = copy mine.pages
  replaced[gap] = twin.pages[gap]
  if replaced.size > 1 { expect records_of(spooled(replaced)).is_empty() }

  mixed = List.filled_by(mine.pages.size, at => spooled([mine.pages[at], twin.pages[at]]))
  records = records_of(spooled(mixed))
  if mine.pages.size > 1 and not mine.repeats_period {
    expect records.is_empty()
  } else if mine.is_clear and mine.gives_years {
    expect records.size == 2
  }

  for index, record in records {
    expect_same(record, if index == 0 { mine } else { twin })
    expect record.pages.all(page => (page.sheet - 1) % 2 == index)
  }
}

// The reasons show that the pages stayed apart, and weren't just rejected for their entries' dates.
test "a page never goes to another period's statement, even one with the same figures" (
  seed: u32,
  cut: u8,
  is_next_month: Bool,
) {
  earlier = made_up(seed)
  later = made_up(seed, periods_later: if is_next_month { 1 } else { 12 })
  kept = 1 + cut % earlier.pages.size
  if kept == earlier.pages.size or kept >= later.pages.size { return }

  // With no period to go by, it takes somebody else's page between them to show the loss.
  var pages = copy earlier.pages[..kept]
  if not later.repeats_period { pages.push(northgate("7", "1 of 2", first_half)) }
  pages.extend(later.pages[kept..])
  verdicts = verdicts_of(pages)

  // After a false date, "ACCOUNT NUMBER 555" can pass for a second account on its page.
  is_misread = has_false_date(pages)
    and verdicts.has("unplaced_page")
    and verdicts.all(verdict => verdict == "missing_page" or verdict == "unplaced_page")
  expect is_misread
    or verdicts == List.filled(if later.repeats_period { 2 } else { 3 }, Text("missing_page"))
}

// A page of one of the statements in a run.
data Printed { statement: Size, page: Size }

test "of two customers' mixed statements, just those that are whole and can be followed are accepted" (
  seed: u32,
  is_masked: Bool,
) {
  (me, neighbor) = neighbors(is_masked)
  originals = [
    made_up(seed, me),
    made_up(seed, me, 1),
    made_up(seed, neighbor),
    made_up(seed, neighbor, 1),
  ]

  // Each customer's pages stay in order, and one of them may be lost.
  var rng = random.new(seed), run = List<Printed>()
  var queues = [0, 2].map(first => [first, first + 1].flat_map(statement => {
    List.filled_by(originals[statement].pages.size, page => Printed { statement, page })
  }))

  for edit queue in queues {
    if rng.chance(0.5) { _ = queue.remove(rng.below(queue.size)) }
  }

  while queues.any(queue => not queue.is_empty()) {
    edit queue = queues[rng.below(2)]
    for _ in 0..min(1 + rng.below(4), queue.size) { run.push(queue.remove(0)) }
  }

  records = records_of(spooled(run.map(at => originals[at.statement].pages[at.page])))
  var matched = 0
  for statement, original in originals {
    sheets =
      List.filled_by(run.size, at => at + 1).filter(sheet => run[sheet - 1].statement == statement)
    is_followed = sheets.size == original.pages.size
      and (original.repeats_period or sheets[sheets.size - 1] - sheets[0] == sheets.size - 1)
    record = records.first_where(record => record.pages.map(page => page.sheet) == sheets) else {
      expect not is_followed or records_of(spooled(original.pages)).is_empty()
      continue
    }

    expect is_followed
    expect_same(record, original)
    matched += 1
  }

  expect records.size == matched
}

// January's second page is lost, and February's first can't be read. The balances happen to agree.
test "a page with no period isn't attached across a page that couldn't be placed" {
  first = northgate("10023456", "1 of 2", first_half)
  second = "Account number 10023456   Page 2 of 2\n\n{brought}\n{closing_90}"
  unplaced = each(northgate("", "1 of 2", first_half), northgate("10023456", "l of 2", first_half))
  expect verdicts_of([first, unplaced, second]) == ["unplaced_page", "missing_page", "missing_page"]
  expect verdicts_of([first, "JOB 4471 START", second]) == ["skipped", "10023456"]
}

test "a spare first or last page is rejected alone, but a spare middle page rejects its statement" {
  [first, middle, last] =
    after_standing_order([[brought, carried], [brought, closing_90]]) else panic("there are three")
  expect verdicts_of([first, first, middle, last]) == ["missing_page", "10023456"]
  expect verdicts_of([first, middle, last, last]) == ["10023456", "missing_page"]
  expect verdicts_of([first, middle, middle, last]) == ["missing_page", "missing_page"]
}

test "only a statement with the same account and last day is a duplicate" {
  january = northgate("10023456", "1 of 1", whole_table)
  expect verdicts_of([
    january.replace("140.00", "140.01"),
    january,
    january.replace("Jan", "Mar"),
    january.replace("1999", "2000"),
    january.replace("  1 Jan 1999 to", "  2 Jan 1999 to"),
  ]) == ["totals_differ", "10023456", "10023456", "10023456", "duplicate"]
}

// Returns the position of the last digit of each balance, total and entry's amount.
fn last_cents(file: Str) -> List<Int> {
  var positions = List<Int>(), start = 0
  for line in file.split('\n') {
    is_other_money = line.contains("Borrow") or line.contains("Overdraft")
    for at in 3..line.size {
      is_amount = line[at - 3].is_digit() and line[at - 2] == '.' and line[at].is_digit()
      is_quoted =
        line.bytes[..at + 1].ends_with("USD 25.00") or line.bytes[..at + 1].ends_with("AT 1.52")
      if is_amount and not is_other_money and not is_quoted { positions.push(start + at) }
    }

    start += line.size + 1
  }

  positions
}

fn expect_rejected_if_misprinted(file: Str, last_digit: Int) {
  var misprinted = copy file.bytes
  misprinted[last_digit] ^= 1
  expect records_of(misprinted).is_empty()
}

test "a statement with any figure that's a cent out is never accepted" (seed: u32, which: u8) {
  file = spooled(made_up(seed).pages)
  positions = last_cents(file)
  expect_rejected_if_misprinted(file, positions[which % positions.size])
}

test "every figure of some statements is checked" {
  file = spooled(made_up(u32(each(0..24))).pages)
  for position in last_cents(file) { expect_rejected_if_misprinted(file, position) }
}

const total_labels: List<Text> = [
  "Opening balance", "Closing balance", "Carried forward", "Brought forward", "Total paid out",
  "Total paid in", "Totals", "Page total", "Subtotal",
]

// No sum of the bank's amounts is this large. The line may come between any two of a page's, or
// the total may be added to the end of one that the labels don't ignore.
test "a wrong total makes a reject, wherever it stands on any page" (seed: u32, placing: u32) {
  var pages = made_up(seed).pages, rng = random.new(placing)
  edit page = pages[rng.below(pages.size)]
  var lines = page.lines().map(line => Text(line))
  label = pick(edit rng, total_labels)
  total = " ".repeat(2 + rng.below(30)) + label + " ".repeat(1 + rng.below(40)) + "999,999.99"
  if rng.chance(0.7) {
    lines.insert(rng.below(lines.size + 1), total[rng.below(3)..])
  } else {
    lines[rng.below(lines.size)].add(total)
  }

  page = lines.join("\n")
  expect records_of(spooled(pages)).is_empty()
}

test "one damaged byte never loses an entry, or changes an amount whose sign is printed" (
  seed: u32,
  position: u32,
  byte: u8?,
) {
  original = made_up(seed)
  var file = spooled(original.pages).into_bytes()
  at = position % file.size
  if byte is some(replacement) { file[at] = replacement } else { _ = file.remove(at) }

  // A total of 0.00 whose label is damaged looks just like an entry of 0.00.
  for record in records_of(file) {
    amounts = record.entries.map(entry => entry.amount.units).filter(cents => cents != 0)
    expect amounts.size == original.transactions.size

    // Where totals settle the signs, a changed amount and a changed sign can make another statement
    // that's just as valid.
    if not record.entries.any(entry => entry.is_inferred) {
      expect amounts == original.transactions.map(real => real.cents)
    }
  }
}
