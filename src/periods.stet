// Reads the period or the statement's date that a page prints.
import time { Date }
import ./dates { Period }
import ./fields { Value, first_cell }
import ./labels { Labels }
import ./lines { Line }
import ./words { Span, Word }

// A statement's date may be the day that it was printed, so it only counts with no whole period.
pub fn find_all(lines: [Line], labels: Labels) -> List<Period> {
  var all = fields.values(lines, :period, value => period_in(value, labels))
  if all.any(period => period.start is not none) { all.retain(period => period.start is not none) }
  all
}

// A period's start must never pass for the statement's date, or its entries would be a year early.
// So the period has to fill its cell, and may go on after a gap or on the next line.
fn period_in(value: Value, labels: Labels) -> Period? {
  range = if value.words.first()?.key == "from" { value.words[1..] } else { value.words }
  cell = first_cell(range)
  last = try cell.last()
  text = words.text_of(cell)
  alone = dates.parse_period(text, labels.order)
  is_one_date = alone?.start is none
  beside = range[cell.size..]
  below = words_below(value, last)
  if beside.last() is some(link)
      and dates.link_size(beside) == beside.size
      and joined(text, beside + words_below(value, link), labels) is some(period) {
    return period
  }

  for more in [beside, below] {
    if joined(text, more, labels) is some(period) { return period }

    // What follows a link may be an end that can't be read.
    link_size = dates.link_size(more)
    if link_size == 0 and not text.ends_with("-") { continue }
    end = first_cell(more[link_size..])
    could_be_date = is_one_date and end.first() is some(word) and dates.could_start_date(word)
    if could_be_date or dates.parse_period(words.text_of(end), labels.order) is not none {
      return none
    }
  }

  if not is_one_date { return alone }
  date = (try alone).end
  is_start = range.size < value.words.size
    or value.label.last()?.key == "from"
    or (starts_later(beside, date, labels) and not value.is_under_other(beside[0].span))
    or starts_later(below, date, labels)
  if is_start { none } else { alone }
}

// Returns the period that the text starts, if the next words give its end.
fn joined(text: Str, more: [Word], labels: Labels) -> Period? {
  link_size = dates.link_size(more)
  end = dates.with_plain_links(words.text_of(first_cell(more[link_size..])))
  if dates.parse_period(end.trim(), labels.order) is none { return none }
  period = try dates.parse_period("{text} {words.text_of(more[..link_size])} {end}", labels.order)
  if period.start is none { none } else { period }
}

// Returns what the next line has under the label and its value, past any other period's label.
fn words_below(value: Value, last: Word) -> [Word] {
  line = value.next_line else return []
  rest = line.under(Span { start: value.label[0].span.start, end: last.span.end })
  found = line.captions(:period).first_where(found => found.at == line.words.size - rest.size)
    else return rest
  line.words[found.end..]
}

fn starts_later(line: [Word], date: Date, labels: Labels) -> Bool {
  (printed, _) = dates.leading_date(line, labels.order) else return false
  printed.in_full() is some(other) and other > date
}
