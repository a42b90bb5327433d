// Picks a page's table rows out from among its headings, summaries and advertising.
part bare_pages, marking, total_rows, unread_dates

import time { Date }
import ./dates { Period, PrintedDate }
import ./figures { Figure }
import ./geometry { Geometry, Heading }
import ./header
import ./labels { Kind, Labels }
import ./ledger { Money, Tally }
import ./lines { Line }
import ./sums { OpenAmount }
import ./totals { Printed }
import ./words { Word }

// An item is a line of an entry, or else text or a balance that's printed among the entries.
// A balance is an opening or closing one that has sums beside it.
pub type RowKind = item | carried | balance | total | page_total | subtotal

pub data Row {
  line: Int,
  wraps_onto: List<Int> = [],
  kind: RowKind,
  date: PrintedDate?,
  words: List<Word>,            // Only the amounts that stand in a column have a figure.
  open: List<OpenAmount> = [],  // A sum's other amounts, which can't be in a column.
  period: Period? = none,
  touches: Bool = false,  // Nothing separates this item from the one before it.
  has_closing_label: Bool = false,
  has_unread_mark: Bool = false,
}

pub data Table { headings: List<Heading>, rows: List<Row> }

// A balance or a total of the whole statement.
pub data Summary { kind: Kind, line: Int, amount: Money, date: Date? }

pub data Contents {
  tables: List<Table> = [],
  loose_rows: List<Row> = [],    // Text that's kept, but is never part of an entry.
  loose_totals: List<Row> = [],  // Totals that aren't rows of a table.
  summaries: List<Summary> = [],
  labelled: List<Labelled> = [],
  carried_lines: List<Int> = [],
  damaged_line: Int? = none,
  headings_line: Int? = none,  // The first line of column headings.
  has_ended: Bool = false,     // A label has ended the page's tables.
  listed: List<Word> = [],     // The amounts below that label.
  outside: List<Line> = [],    // The lines that aren't items.
}

// Where a line stands in relation to its section's table.
type State =
  | above
  | sums_only  // On a bare page with no entries, where sums are about the pages before it.
  | inside
  | paused  // Below a foot, where the only item is a dated one.
  | ended

type Event = first_line | item | brought_forward | carried_forward | closing | end_label

// How a table starts, pauses, resumes and ends.
table next_state(state: State, event: Event) -> State {
  :above or :sums_only | :first_line                  => :inside
  :inside              | :carried_forward or :closing => :paused
  :paused              | :item or :brought_forward or :carried_forward => :inside
  _                    | :end_label                   => :ended
  _                    | _                            => state
}

pub fn read(page: [Line], labels: Labels) -> Contents {
  // Whatever is found on a line is listed for the last check, wherever the line stands.
  claim every index, line in page {
    if is_searched(line) and totals.find_all(page, index, labels) returns found {
      every total in found {
        lists(result.labelled, line.number, total, found)
          or (total.kind is :total | :page_total | :subtotal
            and any above in page[..index] { above.starts_with(:table_end) })
      }
    }
  }

  claim every index, line in page {
    if is_searched(line) and totals.find_all(page, index, labels) returns found {
      if found.any(total => total.kind is :carried) { result.carried_lines.has(line.number) }
    }
  }

  all = mark(page, labels)
  var contents = Contents {}, start = 0
  var headings: [Heading] = []
  for index, marked in all {
    if marked.headings.is_empty() { continue }
    contents.add_section(all[start..index], headings, labels, is_last: false)
    contents.outside.push(marked.line)
    contents.headings_line = contents.headings_line else marked.line.number
    start = index + 1
    headings = marked.headings
  }

  contents.add_section(all[start..], headings, labels, is_last: true)
  contents.labelled = labelled_on(all)
  contents.carried_lines = carried_lines_on(all)
  contents
}

fn Marked.could_be_item(self) -> Bool {
  is_page_number = @line.date is none and not header.page_numbers(@line).is_empty()
  @totals.is_empty() and not @is_ignored and not is_page_number and not @line.is_just(:last_page)
}

fn Marked.has_amount(self) -> Bool {
  @could_be_item() and not is_boxed(@line) and geometry.has_amount(@line.words)
}

// Returns true if the total's amounts have a carried-forward label, perhaps as well as its own.
fn Marked.is_carried(self, total: Printed) -> Bool {
  @totals.any(other => other.kind is :carried and other.figures == total.figures)
}

fn Marked.has_total(self, kind: Kind) -> Bool { @totals.any(total => total.kind == kind) }

fn Marked.ends_table(self) -> Bool { @line.starts_with(:table_end) }

// A section is what's under one line of headings, or above the first.
fn Contents.add_section(
  edit self,
  section: [Marked],
  headings: [Heading],
  labels: Labels,
  is_last: Bool,
) {
  end = if @has_ended {
    0
  } else {
    section.find_where(marked => marked.ends_table()) else section.size
  }

  (shape, start) = locate_table(section[..end], headings, is_last)
  is_bare = is_last and headings.is_empty() and is_later_page(section)
  if is_bare {
    @loose_rows = loose_rows(section[..end], start, shape, labels)
  }

  lacks_entries = is_bare and not has_entries(section[..end], shape)
  (rest_start, rest_end) = if lacks_entries {
    description_rest(section[..end], shape, labels) else (0, 0)
  } else {
    (0, 0)
  }

  last_row = section[..end].find_last_where(
    marked => marked.is_foot() or is_dated_item(marked, shape)
  ) else 0
  var rows = List<Row>(), touches = false, undated = List<Size>()
  var state: State = if lacks_entries { :sums_only } else { :above }
  for index, marked in section {
    if index == start { state = next_state(state, :first_line) }
    if index == end { state = next_state(state, :end_label) }
    line = marked.line
    if rest_start <= index < rest_end and marked.totals.is_empty() {
      rows.push(item_row(line, shape, touches: true))
      continue
    }

    if state is :inside and lacks_headed_date(line, shape) and marked.could_be_item() {
      undated.push(index)
    }

    is_subheading = index == 0 and continues_headings(line, headings)
    if marked.could_be_item() and not is_subheading and is_item(line, shape, state) {
      is_first = not rows.any(row => row.kind is :item) and not @has_items()
      rows.push(
        item_row(
          line,
          shape,
          if is_first { continues_page(section, index, shape) } else { touches },
        )
      )
      if shape.body(line).any(word => word.is_damaged_amount() and shape.is_on_edge(word)) {
        @mark_damaged(line)
      }

      state = next_state(state, :item)
      touches = true
      continue
    }

    if state is :inside and marked.could_be_item() and is_damaged_entry(line, shape) {
      @mark_damaged(line)
    }

    if state is :ended and marked.has_amount() {
      @listed.append(line.words.filter(word => word.figure is not none))
    }

    // "BF GOODRICH" could be a carried-forward line, so it can't be part of an entry.
    if state is :inside
        and not marked.totals.is_empty()
        and marked.totals.all(total => total.could_be_text) {
      @loose_rows.push(item_row(line, shape, touches: false))
      if index < last_row {
        rows.push(Row { line: line.number, kind: :carried, date: date_of(line, shape), words: [] })
        @outside.push(line)
        continue
      }
    }

    if @add_totals(marked, shape, state, edit rows, table_goes_on: index < last_row)
        is some(event) {
      state = next_state(state, event)
    }

    @outside.push(line)
    touches = false
  }

  if find_unread_date(section[..end], undated, shape, labels) is some(index) {
    @mark_damaged(section[index].line)
  }

  if end < section.size and (start < end or not @tables.is_empty()) { @has_ended = true }
  if not rows.is_empty() { @tables.push(Table { headings: copy headings, rows }) }
}

// Returns the table's geometry, and the index of its first line.
fn locate_table(section: [Marked], headings: [Heading], is_last: Bool) -> (Geometry, Size) {
  var shape = measure(section, headings), reach = section.size

  // With no dated entries to go by, an amount at the foot of the page mustn't set the margins.
  if not shape.has_dated_entries {
    reach = last_balance(section).map(index => index + 1) else section.size
    shape = measure(section[..reach], headings)
  }

  if not headings.is_empty() { return (shape, 0) }

  // The top of a page is only a table if it has dated entries, or if no other table follows.
  if not is_last and not shape.has_dated_entries { return (shape, section.size) }
  start = first_row(section[..reach], shape) else section.size
  (shape, start)
}

fn measure(section: [Marked], headings: [Heading]) -> Geometry {
  geometry.measure(
    headings,
    section.filter(marked => marked.could_be_item()).map(marked => marked.line),
    section.filter(marked => not marked.totals.is_empty()).map(marked => marked.line),
  )
}

// Returns the line that closes the section's balance or carries it forward, as opposed to one that
// brings it forward.
fn last_balance(section: [Marked]) -> Size? {
  is_balance =
    section.map(marked => marked.totals.any(total => total.kind is :opening | :carried | :closing))
  last = try is_balance.find_last_where(is_one => is_one)
  follows_amount =
    is_balance[..last].has(true) or section[..last].any(marked => marked.has_amount())

  // An entry may start above it, and have its amount on the next page.
  follows_date = section[last].is_foot() and section[..last].any(marked => {
    marked.could_be_item() and geometry.text_column(marked.line) == section[last].foot_column()
  })

  if follows_amount or follows_date or section[last].totals.any(total => total.kind is :closing) {
    last
  } else {
    none
  }
}

fn Contents.has_items(self) -> Bool { @tables.any(part => part.rows.any(row => row.kind is :item)) }

fn Contents.mark_damaged(edit self, line: Line) { @damaged_line = @damaged_line else line.number }

// Returns where a table with no headings starts: at its first amount or carried-forward line, or at
// the description that leads down to that.
fn first_row(section: [Marked], shape: Geometry) -> Size? {
  var start = try section.find_where(marked => {
    if not marked.totals.is_empty() { return marked.totals.all(total => total.kind is :carried) }
    is_item_inside(marked, shape) and geometry.has_amount(shape.body(marked.line))
  })

  // An entry whose amount is on the next page may come straight after the opening balance.
  if section[..start].find_where(marked => marked.totals.any(total => total.kind is :opening))
      is some(opening) {
    dated = section[opening..start].find_where(marked => is_dated_item(marked, shape))
    if not shape.has_dated_entries and dated is some(distance) { start = opening + distance }
  }

  while start > 0 and is_item_inside(section[start - 1], shape) { start -= 1 }
  start
}

fn is_dated_item(marked: Marked, shape: Geometry) -> Bool {
  marked.could_be_item() and shape.is_dated(marked.line)
}

fn is_item_inside(marked: Marked, shape: Geometry) -> Bool {
  marked.could_be_item() and is_item(marked.line, shape, :inside)
}

fn is_item(line: Line, shape: Geometry, state: State) -> Bool {
  if state is :above | :sums_only | :ended or line.words.is_empty() { return false }
  if shape.is_dated(line) { return true }
  if state is :paused { return false }
  if geometry.text_starts(line.words).is_empty() { return true }
  shape.is_aligned(line) and not is_boxed(line)
}

fn is_boxed(line: Line) -> Bool {
  line.words.first()?.is_ornament() == true and line.words.last()?.is_ornament() == true
}

// Headings can take a second line, as when "($)" is printed under each column of amounts.
fn continues_headings(line: Line, headings: [Heading]) -> Bool {
  line.date is none and line.words.all(word => not word.has_digit()) and line.words.any(word => {
    word.starts_cell
      and not figures.is_dashes(word.text)
      and headings.any(heading => heading.is_money() and heading.span.overlaps(word.span))
  })
}

// A page's first item may finish the last page's entry, unless it's text that stands all alone.
fn continues_page(section: [Marked], first: Size, shape: Geometry) -> Bool {
  if first == 0 or not section[first - 1].line.words.is_empty() { return true }
  for marked in section[first..] {
    if not is_item_inside(marked, shape) { return not marked.totals.is_empty() }
    if shape.is_dated(marked.line) or geometry.has_amount(marked.line.words) { return true }
  }

  false
}

fn item_row(line: Line, shape: Geometry, touches: Bool) -> Row {
  body = shape.body(line)
  var row = Row {
    line: line.number,
    wraps_onto: line.wraps_onto,
    kind: :item,
    date: date_of(line, shape),
    words: copy body,
    touches,
  }

  for at in 0..body.size {
    if not shape.is_column_amount(body, at) { row.words[at].figure = none }
  }

  row.words = shape.without_fillers(take row.words)
  row
}

fn date_of(line: Line, shape: Geometry) -> PrintedDate? {
  if shape.is_dated(line) { line.date } else { none }
}

// A line that isn't an item is stripped, unless it's too much like an entry whose date is damaged.
fn is_damaged_entry(line: Line, shape: Geometry) -> Bool {
  first = line.words.first() else return false
  for at, word in line.words {
    if word.starts_cell and shape.is_column_amount(line.words, at) and shape.is_on_edge(word) {
      return true
    }
  }

  shape.is_in_date_column(first)
    and line.words[..words.cell_end(line.words, 0)].any(word => word.has_digit())
    and geometry.text_starts(line.words)
      .any(start => start > first.span.start and shape.margins.has(start))
}
