// The rows and totals of all of a statement's pages, as one run.
import ./geometry { Heading }
import ./labels { Kind }
import ./ledger { Money, Place }
import ./pages { Page }
import ./problems { Problem }
import ./rows { Row, Summary }

// The rows from `first` up to, but not including, `end`, which share their columns.
pub data Layout { headings: List<Heading>, first: Size, end: Size }

pub data Body {
  rows: List<Row> = [],
  row_pages: List<Int> = [],  // The page number of each row.
  layouts: List<Layout> = [],
  loose_rows: List<(Place, Row)> = [],
  loose_totals: List<(Place, Row)> = [],
  summaries: List<(Place, Summary)> = [],
  page_count: Size,
}

pub fn of(pages: [Page]) -> Body {
  var body = Body { page_count: pages.size }
  for page in pages {
    if page.is_torn { fail Problem.torn_page(page.number()) }
    if page.damaged_line is some(line) {
      fail Problem.damaged_line(Place { page: page.number(), line })
    }

    for part in page.tables {
      first = body.rows.size
      body.rows.extend(part.rows)
      body.row_pages.grow_to(body.rows.size, page.number())
      body.layouts.push(Layout { headings: part.headings, first, end: body.rows.size })
    }

    for row in page.loose_rows {
      body.loose_rows.push((Place { page: page.number(), line: row.line }, row))
    }

    for row in page.loose_totals {
      body.loose_totals.push((Place { page: page.number(), line: row.line }, row))
    }

    for summary in page.summaries {
      body.summaries.push((Place { page: page.number(), line: summary.line }, summary))
    }
  }

  body.check_dates()
  body
}

// A page with no headings and no dated entries can't tell a description such as "14 DEC LONDON"
// from a date and its text. The other pages can, if they set their dates off by a gap.
fn Body.check_dates(self) {
  dated = @layouts.map(layout => {
    @rows[layout.first..layout.end].filter_map(
      row => if row.kind is :item and row.date is not none {
        row.words.first()?.starts_cell
      } else {
        none
      }
    )
  })

  if not dated.any(gaps => gaps.has(true) and not gaps.has(false)) { return }
  for index, layout in @layouts {
    if layout.headings.is_empty() and dated[index].has(false) and not dated[index].has(true) {
      fail Problem.ambiguous_dates(@place(layout.first))
    }
  }
}

pub fn Body.place(self, row: Size) -> Place {
  Place { page: @row_pages[row], line: @rows[row].line }
}

pub fn Body.summary(self, kind: Kind) -> Summary? {
  (_, summary) = try @summaries.first_where(((_, summary)) => summary.kind == kind)
  summary
}

// Without a label of its own, the opening balance is one that's brought forward before any entry.
pub fn Body.opening(self) -> Money {
  if @summary(:opening) is some(summary) { return summary.amount }
  first = @rows.find_where(has_balance_or_entry) else fail Problem.no_opening_balance
  @carried_balance(first, page: 1) else fail Problem.no_opening_balance
}

// A carried-forward line usually means that more follows. So the last one only closes a statement
// if the labels give its words for the closing balance too.
pub fn Body.closing(self) -> (Place, Money) {
  if @summaries.first_where(((_, summary)) => summary.kind is :closing) is some((place, summary)) {
    return (place, summary.amount)
  }

  last = @rows.find_last_where(has_balance_or_entry) else fail Problem.no_closing_balance

  // A page's first balance is brought forward. If that's also its last, the page was cut short.
  follows_row = @rows[..last].find_last_where(has_balance_or_entry) is some(before)
    and @row_pages[before] == @page_count
  if not follows_row or not @rows[last].has_closing_label { fail Problem.no_closing_balance }
  balance = @carried_balance(last, page: @page_count) else fail Problem.no_closing_balance
  (@place(last), balance)
}

fn has_balance_or_entry(row: Row) -> Bool {
  row.kind is :item | :carried and row.words.any(word => word.figure is not none)
}

fn Body.carried_balance(self, row: Size, page: Int) -> Money? {
  if @rows[row].kind is not :carried or @row_pages[row] != page { return none }
  if @rows[row].has_unread_mark { fail Problem.damaged_line(@place(row)) }
  @rows[row].words.last()?.figure?.signed()
}
