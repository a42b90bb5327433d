// Finds the lines on which a statement prints its balances and totals.
import ./balance_marks
import ./dates { Period }
import ./figures
import ./labels { Found, Kind, Labels }
import ./ledger { Measure }
import ./lines { Line }
import ./touching
import ./words { Span, Word }

// A label with its amounts, such as "Subtotal for March 1998   12.00   30.00".
pub data Printed {
  kind: Kind,
  figures: List<Word>,
  period: Period?,
  later: List<Later> = [],   // Those of a sum's figures that have other words before them.
  is_damaged: Bool = false,  // An amount that should be there is missing or can't be read.
  uses_next_line: Bool = false,
  has_unread_mark: Bool = false,  // As a balance, its last amount could be overdrawn.
  could_be_text: Bool = false,    // It has no amount, and goes on as a description might.
}

// It has a measure if a column's label is straight before it, as in "Paid out 10.00".
pub data Later { word: Word, measure: Measure? }

// These are about the whole statement, wherever they're printed.
pub fn is_summary(kind: Kind) -> Bool { kind is :opening | :closing | :debit_total | :credit_total }

// These are about the entries above them, and have an amount in each column that they add up.
pub fn is_sum(kind: Kind) -> Bool { kind is :total | :page_total | :subtotal }

// Returns true if the amount at `at`, of those that follow a label, is one that the label is about.
pub fn is_value(kind: Kind, at: Int, count: Int) -> Bool {
  is_sum(kind) or at == if kind is :debit_total | :credit_total { 0 } else { count - 1 }
}

const connecting_words: List<Text> = [
  "as", "at", "for", "from", "month", "of", "on", "period", "statement", "the", "this", "to",
]

// The most words in a period, as in "December 15, 1998 up to January 14, 1999".
const max_period_words = 8

// The label starts its cell and has an amount straight after it, on a line with no count of items.
spec fn is_plain(line: Line, found: Found) -> Bool {
  found.at < found.end < line.words.size
    and line.words[found.at].starts_cell
    and line.words[found.end].figure is not none
    and every word in line.words { not is_count_noun(word) }
}

spec fn reads(printed: Printed, line: Line, found: Found) -> Bool {
  printed.kind == found.kind
    and printed.figures.size > 0
    and line.words.get(found.end) == printed.figures[0]
}

spec fn is_total(kind: Kind) -> Bool {
  kind is :opening | :closing | :debit_total | :credit_total | :total | :page_total | :subtotal
}

// Of two totals' labels that share words, the longer comes first, and only that has to count.
spec fn counts(line: Line, at: Int) -> Bool {
  0 <= at < line.found.size
    and (line.found[at].kind is :carried
      or (is_total(line.found[at].kind) and every earlier in line.found[..at] {
        not is_total(earlier.kind) or earlier.end <= line.found[at].at
      }))
}

pub fn find_all(lines: [Line], index: Size, labels: Labels) -> List<Printed> {
  require index < lines.size

  // A plain total is always found, whatever else is on its line.
  claim every at, found in lines[index].found {
    if counts(lines[index], at) and is_plain(lines[index], found) {
      any printed in result { reads(printed, lines[index], found) }
    }
  }

  line = lines[index]
  var all = List<Printed>(), covered = 0
  for at, found in line.found {
    invariant covered == 0
      or any earlier in line.found[..at] { is_total(earlier.kind) and earlier.end == covered }

    if found.kind is :carried {
      printed = carried_at(line, found, lines.get(index + 1), labels) else continue
      if not all.any(earlier => earlier.kind is :carried and repeats(printed, earlier)) {
        all.push(printed)
      }
    } else if found.at >= covered and (is_summary(found.kind) or is_sum(found.kind)) {
      own = total_at(line, found, lines.get(index + 1), labels)
      all.push(with_later_amounts(own, line, found, labels) else continue)
      covered = found.end
    }
  }

  all
}

// Two labels may lead to the same amounts, as in "Balance b/f".
fn repeats(printed: Printed, earlier: Printed) -> Bool {
  printed.figures == earlier.figures or (printed.figures.is_empty() and not printed.is_damaged)
}

// The label counts wherever it is on a line that has an amount. If it's really part of an entry,
// the totals won't agree, which is safer than making an entry of a carried-forward line.
fn carried_at(line: Line, found: Found, below: read Line?, labels: Labels) -> Printed? {
  claim if found.kind is :carried and is_plain(line, found) {
    result is some(printed) and reads(printed, line, found)
  }

  rest = line.words[found.end..]
  first = rest.find_where(is_amount) else rest.size
  if first == rest.size and below is some(next) and carried_under(line, found, next) is some(word) {
    return printed_with([word], line, found, labels, next)
  }

  if not leads_to_carried(line.words[..found.at]) and line.words.all(word => word.figure is none) {
    return none
  }

  Printed {
    ..printed_with(amounts_at(rest[first..]), line, found, labels),
    could_be_text: first == rest.size and has_words_after(line, found),
  }
}

// Another label that starts a cell, such as a page's number, is no part of this one's phrase.
fn has_words_after(line: Line, found: Found) -> Bool {
  distance = line.words[found.end..].find_where(word => not word.is_ornament()) else return false
  at = found.end + distance
  line.cell_start(at) < found.end or not line.found.any(other => other.at == at)
}

fn leads_to_carried(before: [Word]) -> Bool {
  before.all(word => is_filler(word) or word.key == "balance")
}

// The label may have no amount at all, so one that starts the next entry's description isn't its.
fn carried_under(line: Line, found: Found, next: Line) -> Word? {
  start = line.cell_start(found.at)
  if not leads_to_carried(line.words[start..found.at]) { return none }
  under = if next.words.size == 1 and is_alone_above_amounts(line, next) {
    next.words[..]
  } else {
    next.under(Span { ..line.span_of(found), start: line.words[start].span.start })
  }

  word = try under.first()
  if word.figure is not none and words.cell_end(under, 0) == 1 { word } else { none }
}

// Those amounts can only be the label's, so they may be in their own columns and not under it.
fn is_alone_above_amounts(label: Line, next: Line) -> Bool {
  words.cell_spans(label.words).size == 1 and next.words.all(is_amount)
}

// Only dates, counts and the like may share the label's cell, so "TOTAL FUEL STOP" is still a
// description.
fn total_at(line: Line, found: Found, below: read Line?, labels: Labels) -> Printed? {
  claim if is_plain(line, found) { result is some(printed) and reads(printed, line, found) }

  if follows_text(line, found, labels) { return none }
  cell = line.words[found.at..words.cell_end(line.words, found.at)]
  rest = without_counts(line.words[found.end..], labels)
  first = rest.find_where(word => is_amount(word) or not is_filler(word)) else rest.size
  amounts = amounts_at(rest[first..], has_counts: is_sum(found.kind))
  shares_cell = rest.get(first) is some(word) and word.span.start < cell[cell.size - 1].span.end
  if amounts.is_empty() and shares_cell { return none }

  printed = printed_with(amounts, line, found, labels)
  if not printed.figures.is_empty() or printed.is_damaged { return printed }

  // With no date or count, a sum's label may be a title or a line of a description.
  could_be_text = is_sum(found.kind) and not rest[..first].any(word => word.has_digit())
  under = if below is some(next) { words_under(line, found, next) } else { [] }
  shares_text = not under.is_empty() and not under[..words.cell_end(under, 0)].all(is_amount)
  if not (under.first() is some(word) and is_amount(word)) or (could_be_text and shares_text) {
    return if could_be_text { none } else { Printed { ..printed, is_damaged: true } }
  }

  own = if is_sum(found.kind) { amounts_at(under, has_counts: true) } else { under[..1] }
  printed_with(own, line, found, labels, below)
}

fn follows_text(line: Line, found: Found, labels: Labels) -> Bool {
  before = without_counts(line.words[line.cell_start(found.at)..found.at], labels)
  lead = before.find_last_where(word => word.figure is not none).map(at => at + 1) else 0
  not before[lead..].all(is_filler)
}

// A sum's label with a gap after it is about every later amount on its line that no other total is.
fn with_later_amounts(take own: Printed?, line: Line, found: Found, labels: Labels) -> Printed? {
  claim if (old own) is some(plain) and reads(plain, line, found) {
    result is some(printed) and reads(printed, line, found)
  }

  if not is_sum_with_gap(line, found, labels) { return own }
  later = later_amounts(line, found, own.map(printed => printed.figures) else [], labels)
  if later.is_empty() { return own }
  var printed = match take own {
    some(plain) if plain.uses_next_line or not plain.figures.is_empty() => plain
    else => printed_with([], line, found, labels)
  }

  printed.is_damaged = printed.is_damaged or later.any(one => is_damaged(one.word))
  printed.later = later.filter(one => one.word.figure is not none)
  printed.figures.append(printed.later.map(one => one.word))
  printed
}

// A date or a count may come between the label and the gap.
fn is_sum_with_gap(line: Line, found: Found, labels: Labels) -> Bool {
  is_sum(found.kind)
    and not follows_text(line, found, labels)
    and without_counts(line.words[found.end..words.cell_end(line.words, found.at)], labels)
      .all(word => is_filler(word) and not is_amount(word))
}

fn later_amounts(line: Line, found: Found, own: [Word], labels: Labels) -> List<Later> {
  var taken = Set.of(own.map(word => word.span))
  var named = Map<Size, Measure>()
  var end = line.words.size
  for other in line.found {
    if other.at < found.end { continue }
    if is_sum_with_gap(line, other, labels) {
      end = other.at
      break
    }

    taken.extend(values_of(line, other, labels).map(word => word.span))
    starts_phrase = line.words[other.at].starts_cell or is_amount(line.words[other.at - 1])
    if starts_phrase and measure_under(other.kind) is some(measure) {
      named[line.after(other)] = measure
    }
  }

  var later = List<Later>()
  for at in found.end..end {
    word = touching.without_stop(line.words[at], labels)
    if is_amount(word) and not taken.has(word.span) {
      later.push(Later { word, measure: named.get(at) })
    }
  }

  later
}

// Returns the amounts on the line that this label is about, if it's a total's.
fn values_of(line: Line, found: Found, labels: Labels) -> List<Word> {
  if found.kind is :carried {
    return carried_at(line, found, none, labels)?.figures else []
  }

  if not is_summary(found.kind) and not is_sum(found.kind) { return [] }
  amounts = total_at(line, found, none, labels)?.figures else return []
  var values = List<Word>()
  for at, word in amounts {
    if is_value(found.kind, at, amounts.size) { values.push(word) }
  }

  values
}

table measure_under(column: Kind) -> Measure? {
  :debit_column   => :debits
  :credit_column  => :credits
  :balance_column => :balance
  else            => none
}

// Returns the next line's words from under the label or its count, up to the next label's.
fn words_under(line: Line, found: Found, next: Line) -> [Word] {
  from next

  if is_sum(found.kind) and is_alone_above_amounts(line, next) { return next.words }
  cell_end = words.cell_end(line.words, found.at)
  span = line.span_of(found)
  end = max(span.end, line.words[found.at..cell_end].last_where(is_count_noun)?.span.end else 0)
  under = next.under(Span { ..span, end })
  other = line.words[cell_end..].first_where(word => not is_filler(word)) else return under
  under[
    ..under.find_where(word => word.span.start >= end and word.span.end > other.span.start)
      else under.size
  ]
}

// Takes the next line too, if the amounts are on that.
fn printed_with(
  amounts: [Word],
  line: Line,
  found: Found,
  labels: Labels,
  next: read Line? = none,
) -> Printed {
  claim result.kind == found.kind
  claim if amounts.size > 0 and amounts[0].figure is not none {
    result.figures.size > 0 and result.figures[0] == amounts[0]
  }

  Printed {
    kind: found.kind,
    figures: amounts.filter(word => word.figure is not none),
    period: period_on(without_counts(line.words_of(found), labels), labels),
    is_damaged: amounts.any(is_damaged),
    uses_next_line: next is not none,
    has_unread_mark: amounts.last_where(word => word.figure is not none) is some(last)
      and balance_marks.has_unread(next else line, last, labels),
  }
}

fn is_amount(word: Word) -> Bool { word.figure is not none or word.is_damaged_amount() }

fn is_damaged(word: Word) -> Bool {
  word.is_damaged_amount() or word.may_be_cut or word.has_doubtful_sign
}

// Returns the amounts that the words start with, along with any punctuation among them. A sum may
// have a bare count before each of its amounts.
fn amounts_at(rest: [Word], has_counts: Bool = false) -> [Word] {
  end = rest.find_where(word => {
    not (is_amount(word) or word.is_ornament() or (has_counts and figures.is_digits(word.text)))
  })

  rest[..end else rest.size]
}

// Leaves out each count such as "(2 items)", which is never checked, nor read as part of a date.
fn without_counts(line: [Word], labels: Labels) -> List<Word> {
  claim if every word in line { not is_count_noun(word) } { result == line }

  var kept = List<Word>()
  for word in line {
    if is_count_noun(word)
        and kept.last() is some(number)
        and figures.is_whole_number(
          number.text.trim_start_chars(ascii_set("([")),
          labels.notation,
        ) {
      _ = kept.pop()
    } else {
      kept.push(word)
    }
  }

  kept
}

fn is_count_noun(word: Word) -> Bool { word.key == "item" or word.key == "items" }

fn is_filler(word: Word) -> Bool {
  word.is_ornament()
    or word.has_digit()
    or connecting_words.has(word.key)
    or dates.month_named(word.key) is not none
}

// Returns the first date, month or year among the words, if it has a year.
fn period_on(line: [Word], labels: Labels) -> Period? {
  for at, word in line {
    if not is_filler(word) or word.figure is not none { continue }
    last = min(at + max_period_words, words.cell_end(line, at))
    for end in reverse at + 1..last + 1 {
      text = words.text_of(line[at..end]).trim_chars(ascii_set("():"))
      if dates.parse_period(text, labels.order) is some(period) { return period }
    }
  }

  none
}
