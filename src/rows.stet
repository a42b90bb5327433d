// Picks a page's table rows out from among its headings, summaries and advertising.
part bare_pages, marking, sections, total_rows, unread_dates

import time { Date }
import ./dates { Period, PrintedDate }
import ./figures { Figure }
import ./geometry { Geometry, Heading }
import ./header
import ./labels { Kind, Labels }
import ./last_page
import ./ledger { Money, Tally }
import ./lines { Line }
import ./page_numbers
import ./sums { OpenAmount }
import ./totals { Printed }
import ./words { Word }

// An item is a line of an entry, or else text or a balance that's printed among the entries.
// A balance is an opening or closing one that has sums beside it.
pub type RowKind = item | carried | balance | total | page_total | subtotal

pub data Row {
  line: Int,
  wraps_onto: List<Int> = [],
  kind: RowKind,
  date: PrintedDate?,
  words: List<Word>,            // Only the amounts that stand in a column have a figure.
  open: List<OpenAmount> = [],  // A sum's other amounts, which can't be in a column.
  period: Period? = none,
  touches: Bool = false,  // Nothing separates this item from the one before it.
  has_closing_label: Bool = false,
  has_unread_mark: Bool = false,
}

pub data Table { headings: List<Heading>, rows: List<Row> }

// A balance or a total of the whole statement.
pub data Summary { kind: Kind, line: Int, amount: Money, date: Date? }

pub data Contents {
  tables: List<Table> = [],
  loose_rows: List<Row> = [],    // Text that's kept, but is never part of an entry.
  loose_totals: List<Row> = [],  // Totals that aren't rows of a table.
  summaries: List<Summary> = [],
  labelled: List<Labelled> = [],
  carried_lines: List<Int> = [],
  damaged_line: Int? = none,
  headings_line: Int? = none,  // The first line of column headings.
  has_ended: Bool = false,     // A label has ended the page's tables.
  listed: List<Word> = [],     // The amounts below that label.
  outside: List<Line> = [],    // The lines that aren't items.
}

// Where a line stands in relation to its section's table.
type State =
  | above
  | sums_only  // On a bare page with no entries, where sums are about the pages before it.
  | inside
  | paused  // Below a carried-forward or closing line, where only a dated line is an item.
  | ended

type Event = first_line | item | brought_forward | carried_forward | closing | end_label

// How a table starts, pauses, resumes and ends.
table next_state(state: State, event: Event) -> State {
  :above or :sums_only | :first_line                  => :inside
  :inside              | :carried_forward or :closing => :paused
  :paused              | :item or :brought_forward or :carried_forward => :inside
  _                    | :end_label                   => :ended
  _                    | _                            => state
}

type Role =
  | item
  | description_rest  // On a bare page with no entries, it finishes the last page's entry.
  | totals
  | label_or_text
  | stripped

// A section's table, as far as it has been read.
data OpenTable { rows: List<Row> = [], follows_item: Bool = false }

pub fn read(page: [Line], labels: Labels) -> Contents {
  // Whatever is found on a line is listed for the last check, wherever the line stands.
  claim every index, line in page {
    if is_searched(line) and totals.find_all(page, index, labels) returns found {
      every total in found {
        lists(result.labelled, line.number, total, found)
          or (total.kind is :total | :page_total | :subtotal
            and any above in page[..index] { above.starts_with(:table_end) })
      }
    }
  }

  claim every index, line in page {
    if is_searched(line) and totals.find_all(page, index, labels) returns found {
      if found.any(total => total.kind is :carried) { result.carried_lines.has(line.number) }
    }
  }

  all = mark(page, labels)
  var contents = Contents {}, start = 0
  var headings: [Heading] = []
  for index, marked in all {
    if marked.headings.is_empty() { continue }
    contents.add_section(all[start..index], headings, labels, is_last: false)
    contents.outside.push(marked.line)
    contents.headings_line = contents.headings_line else marked.line.number
    start = index + 1
    headings = marked.headings
  }

  contents.add_section(all[start..], headings, labels, is_last: true)
  contents.labelled = labelled_on(all)
  contents.carried_lines = carried_lines_on(all)
  contents
}

fn Marked.could_be_item(self) -> Bool {
  is_page_number = @line.date is none and not page_numbers.find_all(@line).is_empty()
  @totals.is_empty() and not @is_ignored and not is_page_number and not @line.is_just(:last_page)
}

fn Marked.has_amount(self) -> Bool {
  @could_be_item() and not is_boxed(@line) and geometry.has_amount(@line.words)
}

// Returns true if the total's amounts have a carried-forward label, perhaps as well as its own.
fn Marked.is_carried(self, total: Printed) -> Bool {
  @totals.any(other => other.kind is :carried and other.figures == total.figures)
}

fn Marked.has_total(self, kind: Kind) -> Bool { @totals.any(total => total.kind == kind) }

fn Marked.ends_table(self) -> Bool { @line.starts_with(:table_end) }

// Follows the table's state down the section. Nothing else changes it.
fn Contents.add_section(
  edit self,
  lines: [Marked],
  headings: [Heading],
  labels: Labels,
  is_last: Bool,
) {
  section = section_of(lines, headings, labels, is_last, has_ended: @has_ended)
  @loose_rows.extend(section.bare.loose_rows)
  var state: State = if section.bare.lacks_entries { :sums_only } else { :above }
  var open = OpenTable {}, inside = List<Size>()
  for index in 0..lines.size {
    if index == section.start { state = next_state(state, :first_line) }
    if index == section.end { state = next_state(state, :end_label) }
    if state is :inside { inside.push(index) }
    if @add_line(section, index, state, edit open) is some(event) {
      state = next_state(state, event)
    }
  }

  if find_headed_misprint(section, inside, labels) is some(index) {
    @mark_damaged(lines[index].line)
  }

  if state is :ended and (not inside.is_empty() or not @tables.is_empty()) { @has_ended = true }
  if not open.rows.is_empty() {
    @tables.push(Table { headings: copy headings, rows: take open.rows })
  }
}

// Returns what the line does to the table, if anything.
fn Contents.add_line(
  edit self,
  section: Section,
  index: Size,
  state: State,
  edit open: OpenTable,
) -> Event? {
  marked = section.lines[index]
  match section.role_of(index, state) {
    :item => {
      @add_item(section, index, edit open)
      :item
    }
    :description_rest => {
      open.rows.push(item_row(marked.line, section.shape, touches: true))
      none
    }
    :totals => @add_totals(section, index, state, edit open)
    :label_or_text => @add_label_or_text(section, index, edit open)
    :stripped => {
      @strip(marked, section.shape, state, edit open)
      none
    }
  }
}

fn Section.role_of(self, index: Size, state: State) -> Role {
  marked = @lines[index]
  if not marked.totals.is_empty() {
    could_be_text = state is :inside and marked.totals.all(total => total.could_be_text)
    return if could_be_text { :label_or_text } else { :totals }
  }

  if @bare.is_description_rest(index) { return :description_rest }
  if index == 0 and continues_headings(marked.line, @shape.headings) { return :stripped }
  if marked.could_be_item() and is_item(marked.line, @shape, state) { :item } else { :stripped }
}

fn Contents.add_item(edit self, section: Section, index: Size, edit open: OpenTable) {
  (line, shape) = (section.lines[index].line, section.shape)
  is_first = not open.rows.any(row => row.kind is :item) and not @has_items()
  touches = if is_first { continues_page(section.lines, index, shape) } else { open.follows_item }
  open.rows.push(item_row(line, shape, touches))
  open.follows_item = true
  if shape.body(line).any(word => word.is_damaged_amount() and shape.is_on_edge(word)) {
    @mark_damaged(line)
  }
}

// "BF GOODRICH" could be a carried-forward line, so it's a note and not part of an entry. With more
// of the table below it, it neither pauses the table nor parts the items on either side.
fn Contents.add_label_or_text(
  edit self,
  section: Section,
  index: Size,
  edit open: OpenTable,
) -> Event? {
  (line, shape) = (section.lines[index].line, section.shape)
  @loose_rows.push(item_row(line, shape, touches: false))
  if not section.goes_on_below(index) { return @add_totals(section, index, :inside, edit open) }
  open.rows.push(Row { line: line.number, kind: :carried, date: date_of(line, shape), words: [] })
  @outside.push(line)
  none
}

fn Contents.strip(edit self, marked: Marked, shape: Geometry, state: State, edit open: OpenTable) {
  line = marked.line
  if state is :inside and marked.could_be_item() and is_stripped_entry(line, shape) {
    @mark_damaged(line)
  }

  // A sum further down may be of these amounts, and not of the entries.
  if state is :ended and marked.has_amount() {
    @listed.append(line.words.filter(word => word.figure is not none))
  }

  @outside.push(line)
  open.follows_item = false
}

fn Contents.has_items(self) -> Bool { @tables.any(part => part.rows.any(row => row.kind is :item)) }

fn Contents.mark_damaged(edit self, line: Line) { @damaged_line = @damaged_line else line.number }

fn is_dated_item(marked: Marked, shape: Geometry) -> Bool {
  marked.could_be_item() and shape.is_dated(marked.line)
}

fn is_item_inside(marked: Marked, shape: Geometry) -> Bool {
  marked.could_be_item() and is_item(marked.line, shape, :inside)
}

fn is_item(line: Line, shape: Geometry, state: State) -> Bool {
  if state is :above | :sums_only | :ended or line.words.is_empty() { return false }
  if shape.is_dated(line) { return true }
  if state is :paused { return false }
  if geometry.text_starts(line.words).is_empty() { return true }
  shape.is_aligned(line) and not is_boxed(line)
}

fn is_boxed(line: Line) -> Bool {
  line.words.first()?.is_ornament() == true and line.words.last()?.is_ornament() == true
}

// Headings can take a second line, as when "($)" is printed under each column of amounts.
fn continues_headings(line: Line, headings: [Heading]) -> Bool {
  line.date is none and line.words.all(word => not word.has_digit()) and line.words.any(word => {
    word.starts_cell
      and not figures.is_dashes(word.text)
      and headings.any(heading => heading.is_money() and heading.span.overlaps(word.span))
  })
}

// A page's first item may finish the last page's entry, unless it's text that stands all alone.
fn continues_page(section: [Marked], first: Size, shape: Geometry) -> Bool {
  if first == 0 or not section[first - 1].line.words.is_empty() { return true }
  for marked in section[first..] {
    if not is_item_inside(marked, shape) { return not marked.totals.is_empty() }
    if shape.is_dated(marked.line) or geometry.has_amount(marked.line.words) { return true }
  }

  false
}

fn item_row(line: Line, shape: Geometry, touches: Bool) -> Row {
  body = shape.body(line)
  var row = Row {
    line: line.number,
    wraps_onto: line.wraps_onto,
    kind: :item,
    date: date_of(line, shape),
    words: copy body,
    touches,
  }

  for at in 0..body.size {
    if not shape.is_column_amount(body, at) { row.words[at].figure = none }
  }

  row.words = shape.without_fillers(take row.words)
  row
}

fn date_of(line: Line, shape: Geometry) -> PrintedDate? {
  if shape.is_dated(line) { line.date } else { none }
}
