// Reads what a page prints to tell its customer from others, such as a name or a sort code.
import ./dates
import ./fields { Value, first_cell, is_continued, max_piece_gap, without_continued }
import ./labels { Labels }
import ./lines { Line }
import ./words { Span, Word }

pub fn find_all(lines: [Line], labels: Labels) -> List<Text> {
  fields.values(lines, :customer, value => customer_in(value, labels))
}

fn customer_in(value: Value, labels: Labels) -> Text? {
  cell = first_cell(value.words)
  first = try cell.find_where(word => not word.is_ornament())
  if is_other_field(cell, first, labels) { return none }
  var end = cell.size
  while continues_customer(value, end, labels) { end = words.cell_end(value.words, end) }
  without_continued(value.words[..end], kept: first + 1)
}

// A name may start like a label, as "PAGE J" does. A label is alone, or has a value with a digit.
fn is_other_field(cell: [Word], first_word: Size, labels: Labels) -> Bool {
  label_end = labels.find_all(cell).first_where(found => found.at == 0)?.end
  if label_end is none and not is_continued(cell[first_word]) { return false }
  cell.any(word => word.has_digit())
    or cell[(label_end else 0)..].all(word => word.is_ornament() or is_continued(word))
}

// The print can't always show where a name ends. README.md gives this rule's limits.
fn continues_customer(value: Value, at: Size, labels: Labels) -> Bool {
  piece = first_cell(value.words[at..])
  last = piece.last() else return false
  lead = piece.find_where(word => not word.is_ornament()) else 0
  value.gap_before(at) <= max_piece_gap
    and not starts_with_label(piece[lead..], labels)
    and dates.date_word_count(value.words[at + lead..], labels.order) is none
    and not value.is_under_other(Span { start: piece[0].span.start, end: last.span.end })
}

fn starts_with_label(cell: [Word], labels: Labels) -> Bool {
  labels.find_all(cell).any(found => found.at == 0)
}
