// What a page says about whose it is, and about where it belongs in their statement.
import json { Json }
import time { Date }
import ./accounts
import ./customers
import ./dates { Period }
import ./fields { Value, first_cell, without_continued }
import ./labels { Labels }
import ./lines { Line }
import ./words { Span, Word }

// Two pages are the same customer's only if all of this is equal.
pub data Owner is Json { account: Text, customer: Text? = none }

pub data PageNumber { number: Int, count: Int? = none } where number >= 1

pub data Header { owner: Owner, page: PageNumber, period: Period?, says_last: Bool }

// Why a page can't be given to any statement.
pub table Unplaced | message: Str {
  no_header        | "the page has no account number and no page number"
  no_account       | "the page has no account number"
  worded_account   | "words come between an account's label and its number"
  masked_account   | "the account number is masked, and nothing else says whose page it is"
  two_customers    | "the page names more than one account or customer"
  no_page_number   | "the page has no page number"
  two_page_numbers | "the page has more than one page number"
  no_line_ends     | "a line is far wider than any paper, so the file may have lost its line ends"
  two_periods      | "the page has more than one period"
}

// Takes the lines that aren't part of an entry, since a description can name another account.
pub fn read(lines: [Line], labels: Labels) -> Header {
  all_accounts = accounts.find_all(lines, labels)
  all_customers = customers.find_all(lines, labels)
  var numbers = List<PageNumber>()
  for line in lines {
    for number in page_numbers(line) { numbers.push_unique(number) }
  }

  if all_accounts.is_empty() and numbers.is_empty() { fail Unplaced.no_header }
  account = all_accounts.first() else fail Unplaced.no_account
  if lines.any(accounts.has_worded_number) { fail Unplaced.worded_account }
  if all_accounts.any(other => other.number != account.number) or all_customers.size > 1 {
    fail Unplaced.two_customers
  }

  if all_accounts.any(other => other.is_masked) and all_customers.is_empty() {
    fail Unplaced.masked_account
  }

  page = numbers.first() else fail Unplaced.no_page_number
  if numbers.size > 1 { fail Unplaced.two_page_numbers }

  // A statement's date may be the day that it was printed, so a whole period comes first.
  var periods = fields.values(lines, :period, value => period_in(value, labels))
  if periods.any(period => period.start is not none) {
    periods.retain(period => period.start is not none)
  }

  if periods.size > 1 { fail Unplaced.two_periods }
  Header {
    owner: Owner { account: account.number, customer: all_customers.first() },
    page,
    period: periods.first(),
    says_last: lines.any(line => says_last(line, labels)),
  }
}

// Returns true if the lines give an account, a customer, a period or a page number.
pub fn is_on(lines: [Line], labels: Labels) -> Bool {
  lines.any(line => not page_numbers(line).is_empty())
    or not accounts.find_all(lines, labels).is_empty()
    or not customers.find_all(lines, labels).is_empty()
    or not fields.values(lines, :period, value => period_in(value, labels)).is_empty()
}

// Another word in their cell makes the last page's words part of some other phrase, such as "End of
// statement period".
pub fn says_last(line: Line, labels: Labels) -> Bool {
  line.captions(:last_page)
    .any(found => is_wordless(line.words[found.end..words.cell_end(line.words, found.at)], labels))
}

// Returns true if there's nothing but dates, numbers, amounts and punctuation.
fn is_wordless(cell: [Word], labels: Labels) -> Bool {
  var dated_until = 0
  for at, word in cell {
    if dates.date_word_count(cell[at..].first_items(dates.max_words), labels.order) is some(count) {
      dated_until = max(dated_until, at + count)
    }

    if at >= dated_until and word.has_letter() and word.figure is none { return false }
  }

  true
}

// A period's start must never pass for the statement's date, or its entries would be a year early.
// So the period has to fill its cell, and may go on after a gap or on the next line.
fn period_in(value: Value, labels: Labels) -> Period? {
  range = if value.words.first()?.key == "from" { value.words[1..] } else { value.words }
  cell = first_cell(range)
  last = try cell.last()
  text = words.text_of(cell)
  alone = dates.parse_period(text, labels.order)
  is_one_date = alone?.start is none
  beside = range[cell.size..]
  below = words_below(value, last)
  if beside.last() is some(link)
      and dates.link_size(beside) == beside.size
      and joined(text, beside + words_below(value, link), labels) is some(period) {
    return period
  }

  for more in [beside, below] {
    if joined(text, more, labels) is some(period) { return period }

    // What follows a link may be an end that can't be read.
    link_size = dates.link_size(more)
    if link_size == 0 and not text.ends_with("-") { continue }
    end = first_cell(more[link_size..])
    could_be_date = is_one_date and end.first() is some(word) and dates.could_start_date(word)
    if could_be_date or dates.parse_period(words.text_of(end), labels.order) is not none {
      return none
    }
  }

  if not is_one_date { return alone }
  date = (try alone).end
  is_start = range.size < value.words.size
    or value.label.last()?.key == "from"
    or (starts_later(beside, date, labels) and not value.is_under_other(beside[0].span))
    or starts_later(below, date, labels)
  if is_start { none } else { alone }
}

// Returns the period that the text starts, if the next words give its end.
fn joined(text: Str, more: [Word], labels: Labels) -> Period? {
  link_size = dates.link_size(more)
  end = dates.with_plain_links(words.text_of(first_cell(more[link_size..])))
  if dates.parse_period(end.trim(), labels.order) is none { return none }
  period = try dates.parse_period("{text} {words.text_of(more[..link_size])} {end}", labels.order)
  if period.start is none { none } else { period }
}

// Returns what the next line has under the label and its value, past any other period's label.
fn words_below(value: Value, last: Word) -> [Word] {
  line = value.next_line else return []
  rest = line.under(Span { start: value.label[0].span.start, end: last.span.end })
  found = line.captions(:period).first_where(found => found.at == line.words.size - rest.size)
    else return rest
  line.words[found.end..]
}

fn starts_later(line: [Word], date: Date, labels: Labels) -> Bool {
  (printed, _) = dates.leading_date(line, labels.order) else return false
  printed.in_full() is some(other) and other > date
}

// Reads "Page 2", "Page 2 of 3" and "Page 2/3", where that's all that the cell says.
pub fn page_numbers(line: Line) -> List<PageNumber> {
  line.captions(:page).filter_map(found => page_number_in(line.words[line.after(found)..]))
}

fn page_number_in(value: [Word]) -> PageNumber? {
  // Printers pad numbers to a fixed width, as in "Page   2 of   3".
  has_count = value.get(1) is some(link) and (link.key == "of" or link.text == "/")
  end = if has_count { min(3, value.size) } else { first_cell(value).size }
  text = without_continued(value[..end]).lower_ascii().replace("of", "/")
  (number_text, count_text) = text.cut('/')
  number = try number_text.trim().to_int()
  if number < 1 { return none }
  digits = count_text else return PageNumber { number }
  PageNumber { number, count: try digits.trim().to_int() }
}
