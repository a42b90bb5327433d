// The labels file, which says in what words a bank prints each part of a statement.
import ./dates { DaysBefore, Order }
import ./figures { Notation }
import ./words { Word }

// A kind's name, with blanks for its underscores, is its name in the file.
pub type Kind =
  | account
  | customer
  | period
  | page
  | last_page
  | opening
  | closing
  | carried
  | debit_total
  | credit_total
  | total
  | page_total
  | subtotal
  | date_column
  | description_column
  | debit_column
  | credit_column
  | amount_column
  | balance_column
  | table_end
  | ignore

pub fn is_column(kind: Kind) -> Bool {
  kind is :date_column | :description_column | :debit_column | :credit_column | :amount_column
    | :balance_column
}

// The line of a wrapped entry that has its amount.
pub type AmountLine = first_line | last_line

data Label { kind: Kind, key: Text }

pub type Labels {
  pub readonly order: Order,
  pub readonly notation: Notation,
  pub readonly amount_line: AmountLine?,
  pub readonly days_before: DaysBefore,
  pub readonly longest_period: Int,     // In days, for a statement that prints no start.
  pub readonly total_keys: List<Text>,  // A total's label may be a word such as "Credit".
  longest_first: List<Label>,
}

// A label that covers a line's words from `at` up to, but not including, `end`.
pub data Found { kind: Kind, at: Size, end: Size }

pub data InvalidLabels { message: Text }

const usual_longest_period = 35
const required: List<Kind> = [:account, :period, :page]

// These are known whatever the file says, so that a missing label can't turn one into an entry.
const usual_carried_labels: List<Text> = [
  "carried forward",
  "brought forward",
  "balance forward",
  "carried fwd",
  "brought fwd",
  "balance c/f",
  "balance b/f",
  "balance c/fwd",
  "balance b/fwd",
  "balance fwd",
  "balance c/d",
  "balance b/d",
  "balance carried down",
  "balance brought down",
]

pub fn parse(text: Str) -> Labels {
  var labels = List<Label>(), notation = Notation.point, longest_period = usual_longest_period
  var order: Order? = none, amount_line: AmountLine? = none, days_before: DaysBefore = 0
  for index, line in text.lines() {
    if line.is_blank() or line.trim().starts_with("#") { continue }
    (name, some(value)) = line.cut(':') else fail invalid(index, "expected NAME: VALUE")
    match case_name(name) {
      "dates" => order = Order.from_name(case_name(value))
        else fail invalid(index, "expected day first or month first")
      "decimal" => notation =
        Notation.from_name(case_name(value)) else fail invalid(index, "expected point or comma")
      "amounts" => amount_line = AmountLine.from_name(case_name(value))
        else fail invalid(index, "expected first line or last line")
      "longest_period" => longest_period =
        parse_days(value.trim()) else fail invalid(index, "expected a whole number of days, from 1")
      "days_before_period" => days_before = parse_days_before(value.trim()) else fail invalid(
        index,
        "expected a whole number of days, from 0 to {dates.max_days_before}",
      )
      else => labels.push(parse_label(index, name, value))
    }
  }

  for kind in required {
    if not labels.any(label => label.kind == kind) {
      fail InvalidLabels { message: "there's no label for {kind.name}" }
    }
  }

  for phrase in usual_carried_labels {
    labels.push(Label { kind: :carried, key: words.key_of(phrase) })
  }

  labels.sort_by(label => -label.key.size)
  Labels {
    order: order else fail InvalidLabels { message: "add dates: day first, or dates: month first" },
    notation,
    amount_line,
    days_before,
    longest_period,
    total_keys: labels
      .filter(label => label.kind is :debit_total | :credit_total)
      .map(label => label.key),
    longest_first: labels,
  }
}

fn case_name(text: Str) -> Text { text.lower_ascii().words().list().join("_") }

fn parse_days(text: Str) -> Int? {
  if text.trim_start_chars("0").is_empty() or not figures.is_digits(text) { return none }

  // No two dates are this far apart, so a number that's too large for an Int means the same.
  text.to_int() else Int.max_value()
}

fn parse_days_before(text: Str) -> DaysBefore? { DaysBefore.of(try text.parse_digits(10)) }

fn invalid(index: Int, message: Str) -> InvalidLabels {
  InvalidLabels { message: "line {index + 1}: {message}" }
}

fn parse_label(index: Int, name: Str, value: Str) -> Label {
  kind = Kind.from_name(case_name(name)) else fail invalid(index, "unknown name: {name.trim()}")
  key = words.key_of(value)
  if key.is_empty() { fail invalid(index, "a label needs a letter or a digit") }
  Label { kind, key }
}

pub fn Labels.has(self, kind: Kind) -> Bool { @longest_first.any(label => label.kind == kind) }

// Returns false if no carried-forward wording has the one word straight before the other. Any of
// them may start with "Balance".
pub fn Labels.could_wrap(self, first: Word, second: Word) -> Bool {
  pair = first.key + second.key
  first.key == "balance"
    or @longest_first.any(label => label.kind is :carried and label.key.contains(pair))
}

// Returns every label on the line, from the left. Of those that start at one word, the longest is
// first. Case, punctuation and single blanks don't count, and a label stays inside one cell.
pub fn Labels.find_all(self, line: [Word]) -> List<Found> {
  var found = List<Found>()
  for at, word in line {
    if word.is_ornament() { continue }
    for label in @longest_first {
      if label.key[0] != word.key[0] { continue }
      if end_of(label.key, line, at) is some(end) {
        found.push(Found { kind: label.kind, at, end })
      }
    }
  }

  found
}

fn end_of(key: Str, line: [Word], at: Size) -> Size? {
  var rest = key
  for index in at..line.size {
    if index > at and line[index].starts_cell { return none }
    rest = try rest.strip_prefix(line[index].key)
    if rest.is_empty() { return index + 1 }
  }

  none
}
