// Reads one sheet as a page of somebody's statement.
import ./header { Header, Unplaced }
import ./labels { Labels }
import ./lines
import ./page_numbers
import ./printer { Sheet }
import ./rows { Labelled, Row, Summary, Table }
import ./words { Word }

// Only `read` makes one, so nothing that was found on it can be changed before the last check.
pub type Page {
  pub readonly sheet: Sheet,
  pub readonly header: Header,
  pub readonly tables: List<Table>,
  pub readonly loose_rows: List<Row>,
  pub readonly loose_totals: List<Row>,
  pub readonly summaries: List<Summary>,
  pub readonly labelled: List<Labelled>,
  pub readonly carried_lines: List<Int>,
  pub readonly damaged_line: Int?,
  headings_line: Int?,
  pub is_torn: Bool = false,  // The sheet after it may be the rest of it.
}

pub Page is Equal

// An insert is a sheet with no sign of being part of a statement, such as a banner or a leaflet.
pub type Reading = page(Page) | unplaced(Unplaced) | insert

// No printer comes near this, and the time to search a line grows with the square of its length.
const max_line_bytes = 100_000

pub fn read(sheet: Sheet, labels: Labels) -> Reading {
  claim if result is :page(page) { page.sheet == sheet }
  claim if result is :page(page)
      and rows.read(lines.read_all(sheet.lines, labels), labels) returns found {
    page.labelled == found.labelled and page.carried_lines == found.carried_lines
  }

  if sheet.lines.any(line => line.size > max_line_bytes) { return :unplaced(:no_line_ends) }
  contents = rows.read(lines.read_all(sheet.lines, labels), labels)
  page_header = header.read(contents.outside, labels) catch reason {
    is_statement_like = not contents.summaries.is_empty()
      or not contents.loose_totals.is_empty()
      or contents.tables.any(
        part => part.rows.any(row => row.date is not none or row.kind is not :item)
      )
    return if reason is :no_header and not is_statement_like { :insert } else { :unplaced(reason) }
  }

  :page(Page {
    sheet,
    header: page_header,
    tables: take contents.tables,
    loose_rows: take contents.loose_rows,
    loose_totals: take contents.loose_totals,
    summaries: take contents.summaries,
    labelled: take contents.labelled,
    carried_lines: take contents.carried_lines,
    damaged_line: contents.damaged_line,
    headings_line: contents.headings_line,
  })
}

pub fn Page.number(self) -> Int { @header.page.number }

// Returns true if the page breaks off, and the sheet has an amount in one of its columns.
pub fn Page.could_go_on(self, sheet: Sheet, labels: Labels) -> Bool {
  if @has_foot() { return false }
  edges = Set.of(@tables.flat_map(part => part.rows.flat_map(row => amount_edges(row.words))))
  lines.read_all(sheet.lines, labels).any(line => edges.has_any(Set.of(amount_edges(line.words))))
}

// Returns true if the sheet prints this page's number, as the page's foot might.
pub fn Page.is_numbered_like(self, sheet: Sheet, labels: Labels) -> Bool {
  lines.read_all(sheet.lines, labels)
    .any(line => page_numbers.find_all(line).any(printed => printed.number == @number()))
}

fn amount_edges(line: [Word]) -> List<Int> {
  line.filter(word => word.figure is not none and word.starts_cell).map(word => word.edge())
}

// Returns true if a line below the page's entries carries its balance forward or closes it.
pub fn Page.has_foot(self) -> Bool {
  items = @tables.flat_map(part => part.rows.filter(row => row.kind is :item).map(row => row.line))
  last = items.last() else @carried_lines.first() else @headings_line else 0
  @carried_lines.any(line => line > last)
    or @summaries.any(summary => summary.kind is :closing and summary.line > last)
}
