// Reads the period or the statement's date that a page prints.
import time { Date }
import ./dates { Period }
import ./fields { Value, first_cell }
import ./labels { Labels }
import ./lines { Line }
import ./links
import ./words { Span, Word }

// A statement's date may be the day that it was printed, so it only counts with no whole period.
pub fn find_all(lines: [Line], labels: Labels) -> List<Period> {
  var all = fields.values(lines, :period, value => period_in(value, labels))
  if all.any(period => period.start is not none) { all.retain(period => period.start is not none) }
  all
}

// A period's start must never pass for the statement's date, or its entries would be a year early.
// So the period has to fill its cell, and may go on after a gap or on the next line.
fn period_in(value: Value, labels: Labels) -> Period? {
  follows_from = value.words.first()?.key == "from"
  range = if follows_from { value.words[1..] } else { value.words }
  cell = first_cell(range)
  (beside, below) = (range[cell.size..], words_below(value, try cell.last()))
  text = words.text_of(cell)
  alone = dates.parse_period(text, labels.order)
  is_one_date = alone?.start is none

  if joined(text, with_wrapped_end(beside, value), labels) is some(period) { return period }
  if could_go_on(text, is_one_date, beside, labels) { return none }
  if joined(text, below, labels) is some(period) { return period }
  if could_go_on(text, is_one_date, below, labels) { return none }

  if not is_one_date { return alone }
  date = (try alone).end
  is_start = follows_from
    or value.label.last()?.key == "from"
    or (starts_later(beside, date, labels) and not value.is_under_other(beside[0].span))
    or starts_later(below, date, labels)
  if is_start { none } else { alone }
}

fn joined(text: Str, more: [Word], labels: Labels) -> Period? {
  links.split(more).period_from(text, labels.order)
}

// A link that ends its line leaves the period's end for the next one. That may start as far right
// as the link, and so needn't be under the first date.
fn with_wrapped_end(beside: [Word], value: Value) -> List<Word> {
  linked = links.split(beside)
  if linked.end.is_empty() and linked.link.last() is some(last) {
    beside + words_below(value, last)
  } else {
    beside
  }
}

// Returns true if a link follows the text, and then what may be an end that couldn't be joined.
fn could_go_on(text: Str, is_one_date: Bool, more: [Word], labels: Labels) -> Bool {
  linked = links.split(more)
  if linked.link.is_empty() and not text.ends_with("-") { return false }
  (is_one_date and linked.end.first() is some(word) and dates.could_start_date(word))
    or dates.parse_period(words.text_of(linked.end), labels.order) is not none
}

// Returns what the next line has under the label and its value, past any other period's label.
fn words_below(value: Value, last: Word) -> [Word] {
  line = value.next_line else return []
  rest = line.under(Span { start: value.label[0].span.start, end: last.span.end })
  found = line.captions(:period).first_where(found => found.at == line.words.size - rest.size)
    else return rest
  line.words[found.end..]
}

fn starts_later(line: [Word], date: Date, labels: Labels) -> Bool {
  (printed, _) = dates.leading_date(line, labels.order) else return false
  printed.in_full() is some(other) and other > date
}
