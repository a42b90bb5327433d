// Reads one sheet as a page of somebody's statement.
import ./header { Header, Unplaced }
import ./labels { Labels }
import ./lines
import ./printer { Sheet }
import ./rows { Summary, Table }

pub data Page {
  sheet: Sheet,
  header: Header,
  tables: List<Table> = [],
  summaries: List<Summary> = [],
  carried_lines: List<Int> = [],
  damaged_line: Int? = none,
}

// An insert is a sheet with no sign of being part of a statement, such as a banner or a leaflet.
pub type Reading = page(Page) | unplaced(Unplaced) | insert

pub fn read(sheet: Sheet, labels: Labels) -> Reading {
  all_lines = lines.read_all(sheet.lines, labels)
  contents = rows.read(all_lines, labels)
  page_header = header.read(contents.outside, labels) catch reason {
    is_statement_like = not contents.summaries.is_empty()
      or contents.tables.any(
        part => part.rows.any(row => row.date is not none or row.kind is not :item)
      )
      or all_lines.any(line => not header.page_numbers(line).is_empty())
    return if reason is :no_account and not is_statement_like { :insert } else { :unplaced(reason) }
  }

  :page(Page {
    sheet,
    header: page_header,
    tables: take contents.tables,
    summaries: take contents.summaries,
    carried_lines: take contents.carried_lines,
    damaged_line: contents.damaged_line,
  })
}

pub fn Page.number(self) -> Int { @header.page.number }
