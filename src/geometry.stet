// Works out where a table's dates, descriptions and amounts are on the page.
import ./dates
import ./figures
import ./labels { Found, Kind }
import ./lines { Line }
import ./words { Span, Word }

pub data Heading { kind: Kind, span: Span }

pub data Geometry {
  headings: List<Heading>,
  has_dated_entries: Bool = false,
  date_start: Int? = none,
  has_short_months: Bool = false,  // No entry spells out its month.
  margins: List<Int> = [],         // The columns where descriptions start.
  edges: List<Int> = [],           // The columns where amounts end.
}

// Days may be aligned on their last digit.
const date_slack = 2

// How far a wrapped line may be indented past its description.
pub const max_indent = 4

// The most blanks before a dash that ends a description, in a table with no headings.
const max_dash_gap = 4

// A description may follow a second date and a code such as DD, and wrap under its own cell.
const margins_per_line = 3

pub fn Heading.is_money(self) -> Bool {
  @kind is :debit_column | :credit_column | :amount_column | :balance_column
}

fn Heading.is_text(self) -> Bool { @kind is :date_column | :description_column }

// Returns the line's column headings, or nothing if it isn't a line of headings.
pub fn headings_on(line: Line) -> List<Heading> {
  if line.words.any(word => word.figure is not none) { return [] }
  var headings = List<Heading>(), covered = 0, label_words = 0, has_text = false, has_money = false
  for found in line.found {
    heading = Heading { kind: found.kind, span: line.span_of(found) }
    if found.at < covered or not labels.is_column(found.kind) { continue }
    headings.push(heading)
    covered = found.end
    label_words += found.end - found.at
    has_text = has_text or (heading.is_text() and not is_part_of_period(line, found))
    has_money = has_money or (heading.is_money() and not has_value(line, found))
  }

  // A sentence can mention a date and a balance, but it has other words and no gaps.
  is_heading = has_money
    and has_text
    and line.words.count(word => word.starts_cell) >= 2
    and label_words * 3 >= line.words.count(word => not word.is_ornament())
  if is_heading { headings } else { [] }
}

// A description may quote a figure, as in "AMOUNT USD 15".
fn has_value(line: Line, found: Found) -> Bool {
  line.words[found.end..words.cell_end(line.words, found.end - 1)].any(word => word.has_digit())
}

// "Statement date" heads a summary, and not a column of dates.
fn is_part_of_period(line: Line, found: Found) -> Bool {
  line.found.any(other => {
    other.kind is :period
      and other.at <= found.at
      and found.end <= other.end
      and other.end - other.at > found.end - found.at
  })
}

// Takes the lines that could be entries, and the totals, in order. Dated entries are the surest
// guide, so the other lines only count on a page that has none.
pub fn measure(headings: [Heading], lines: [Line], totals: [Line]) -> Geometry {
  var geometry = Geometry { headings: copy headings }
  var anchors = dated_entries(lines, headings)
  if anchors.any(((first, _)) => not could_be_prose(lines[first])) {
    anchors.retain(((first, _)) => not could_be_prose(lines[first]))
    geometry.has_short_months = anchors.all(((first, _)) => not spells_month(lines[first]))
  }

  geometry.has_dated_entries = not anchors.is_empty()
  geometry.date_start = if geometry.has_dated_entries {
    anchors.map(((first, _)) => lines[first].words[0].span.start).min()
  } else {
    // An entry may still start here, and have its amount on the next page.
    dated = (lines + totals).filter(line => {
      could_be_dated(line, headings) and (not headings.is_empty() or text_column(line) is not none)
    })

    dated.map(line => line.words[0].span.start).min()
  }

  for (first, last) in anchors {
    if not geometry.is_dated(lines[first]) { continue }
    geometry.add_margins(lines[first])
    if last != first { geometry.add_margins(lines[last]) }
  }

  if geometry.margins.is_empty() { geometry.guess_margins(lines, totals) }
  for line in lines {
    if geometry.is_dated(line) or geometry.is_aligned(line) { geometry.add_edges(line) }
  }

  for heading in headings {
    if heading.is_money() { geometry.edges.push_unique(heading.span.end) }
  }

  geometry
}

// Returns the index of each dated entry's first line, and of the line with its amount.
fn dated_entries(lines: [Line], headings: [Heading]) -> List<(Size, Size)> {
  text_columns = Set.of(lines.filter_map(text_column))
  var entries = List<(Size, Size)>()
  for index, line in lines {
    if not could_be_dated(line, headings) or text_columns.has(line.words[0].span.start) { continue }
    if amount_line(lines, index) is some(last) { entries.push((index, last)) }
  }

  entries
}

// Returns where a dated line's description starts, if a gap sets it off from the date.
pub fn text_column(line: Line) -> Int? {
  word = try line.words.get(line.date_size)
  if line.date is not none and word.starts_cell and word.figure is none {
    word.span.start
  } else {
    none
  }
}

// A wrapped description may start with a date too, but it's under another heading.
fn could_be_dated(line: Line, headings: [Heading]) -> Bool {
  if line.date is none { return false }
  date_at = headings.find_where(heading => heading.kind is :date_column) else return true
  next =
    headings[date_at..].first_where(heading => heading.kind is not :date_column) else return true
  line.words[0].span.start < next.span.start
}

// A sentence can start with a date, as in "1 March sees our new rates".
fn could_be_prose(dated: Line) -> Bool {
  body = dated.words[dated.date_size..]
  body.first() is some(word) and not word.starts_cell and not has_amount(body)
}

fn spells_month(dated: Line) -> Bool {
  dated.words[..dated.date_size].any(
    word => word.key.size > 3 and dates.month_named(word.key) is not none
  )
}

// Returns the line that has the amount for the dated line at `first`, if there is one.
fn amount_line(lines: [Line], first: Size) -> Size? {
  dated = lines[first]
  if has_amount(dated.words[dated.date_size..]) { return first }
  for index in first + 1..lines.size {
    word = try lines[index].words.first()
    if word.span.start <= dated.words[dated.date_size - 1].span.end { return none }
    if has_amount(lines[index].words) { return index }
  }

  none
}

fn Geometry.guess_margins(edit self, lines: [Line], totals: [Line]) {
  for line in lines {
    if @is_dated(line) or has_amount(line.words) { @add_margins(line) }
  }

  if not @margins.is_empty() { return }
  for heading in @headings.filter(heading => heading.kind is :description_column) {
    @margins.push(heading.span.start)
  }

  if not @margins.is_empty() { return }
  for line in totals { @add_margins(line) }
}

fn Geometry.add_margins(edit self, line: Line) {
  for start in text_starts(@body(line)).first_items(margins_per_line) {
    @margins.push_unique(start)
  }
}

fn Geometry.add_edges(edit self, line: Line) {
  body = @body(line)
  for at, word in body {
    if stands_apart(body, at) { @edges.push_unique(word.edge()) }
  }
}

// Returns the first heading of this kind.
pub fn Geometry.heading(self, kind: Kind) -> Heading? {
  @headings.first_where(heading => heading.kind == kind)
}

pub fn Geometry.is_in_date_column(self, word: Word) -> Bool {
  @date_start is some(start) and (word.span.start - start).abs() <= date_slack
}

pub fn Geometry.is_dated(self, line: Line) -> Bool {
  if line.date is none or not @is_in_date_column(line.words[0]) { return false }
  not (@has_short_months and spells_month(line) and could_be_prose(line))
}

// Returns the words that come after the line's date.
pub fn Geometry.body(self, line: Line) -> [Word] {
  from line

  if @is_dated(line) { line.words[line.date_size..] } else { line.words }
}

// Returns true if the line's text starts where descriptions do.
pub fn Geometry.is_aligned(self, line: Line) -> Bool {
  start = text_starts(@body(line)).first() else return false
  @margins.any(margin => margin <= start <= margin + max_indent)
}

pub fn Geometry.is_on_edge(self, word: Word) -> Bool { @edges.has(word.edge()) }

// Returns true if the word at `at` is an amount in a column, and not one that a description quotes.
pub fn Geometry.is_column_amount(self, body: [Word], at: Size) -> Bool {
  stands_apart(body, at) or (body[at].figure is not none and @is_on_edge(body[at]))
}

// Leaves out the dashes that fill an empty column of amounts.
pub fn Geometry.without_fillers(self, take body: List<Word>) -> List<Word> {
  if not body.any(is_dashes) { return body }
  text_end = body.last_where(word => word.is_text())?.span.end else @margins.min() else 0
  var kept = List<Word>(), at = 0
  while at < body.size {
    cell = body[at..words.cell_end(body, at)]
    has_text = cell.any(word => word.is_text())
    kept.append(
      cell.filter(word => has_text or not (is_dashes(word) and @is_among_amounts(word, text_end)))
    )
    at += cell.size
  }

  kept
}

fn is_dashes(word: Word) -> Bool { word.is_ornament() and figures.is_dashes(word.text) }

fn Geometry.is_among_amounts(self, word: Word, text_end: Int) -> Bool {
  money = @headings.filter(heading => heading.is_money())
  if @is_on_edge(word) or money.any(heading => heading.span.overlaps(word.span)) { return true }

  // With no heading, nothing else may show where a column is that has only dashes.
  first = money.first() else return word.span.start - text_end > max_dash_gap
  word.span.start > max(first.span.start, text_end)
}

pub fn has_amount(body: [Word]) -> Bool {
  for at in 0..body.size {
    if stands_apart(body, at) { return true }
  }

  false
}

// Returns true for an amount that shares its cell with no text.
fn stands_apart(body: [Word], at: Size) -> Bool {
  if body[at].figure is none { return false }
  start = body[..at + 1].find_last_where(word => word.starts_cell) else 0
  not body[start..words.cell_end(body, at)].any(word => word.is_text())
}

// Returns the column of each cell that holds text.
pub fn text_starts(body: [Word]) -> List<Int> {
  var starts = List<Int>(), at = 0
  while at < body.size {
    end = words.cell_end(body, at)
    if body[at..end].any(word => word.is_text()) { starts.push(body[at].span.start) }

    at = end
  }

  starts
}
