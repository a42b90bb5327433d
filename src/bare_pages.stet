// A bare page is a later page with no column headings. Unless it brings a balance forward, only a
// blank line shows where its heading stops, and the last page's description may go on.
part of rows

// What's kept from such a page besides its table. Any other section has the defaults.
data BarePage {
  loose_rows: List<Row> = [],
  lacks_entries: Bool = false,
  rest: (Size, Size)? = none,  // The first line of the description's rest, and the foot below it.
}

// Takes the index of the table's first line.
fn bare_page(page: [Marked], start: Size, shape: Geometry, labels: Labels) -> BarePage {
  lacks_entries = not has_entries(page, shape)
  BarePage {
    loose_rows: loose_rows(page, start, shape, labels),
    lacks_entries,
    rest: if lacks_entries { description_rest(page, shape, labels) } else { none },
  }
}

fn BarePage.is_description_rest(self, index: Size) -> Bool {
  @rest is some((first, foot)) and first <= index < foot
}

fn is_later_page(page: [Marked]) -> Bool {
  page.any(marked => page_numbers.find_all(marked.line).any(printed => printed.number > 1))
}

// Returns the text that stands alone above the first entry, given where the table starts.
fn loose_rows(page: [Marked], start: Size, shape: Geometry, labels: Labels) -> List<Row> {
  distance = page[start..].find_where(marked => is_entry(marked, shape)) else return []
  if page[..start + distance].any(marked => marked.totals.any(total => total.kind is :carried)) {
    return []
  }

  var rows = List<Row>(), touches = false
  for marked in page[heading_end(page[..start], labels) else start..start] {
    is_kept = marked.is_text(labels) and shape.is_aligned(marked.line)
    if is_kept { rows.push(item_row(marked.line, shape, touches)) }
    touches = is_kept
  }

  rows
}

// Returns the first line of the text that's directly above the page's foot, and the foot's line.
fn description_rest(page: [Marked], shape: Geometry, labels: Labels) -> (Size, Size)? {
  var searched = 0
  for foot, marked in page {
    if not marked.is_foot() { continue }

    // The heading may have a closing balance of its own.
    distance = heading_end(page[searched..foot], labels) else {
      searched = foot
      continue
    }

    column = marked.foot_column()

    // The text's later lines may be indented.
    var first: Size? = none
    for index in reverse searched + distance..foot {
      if page[index].totals.any(total => totals.is_sum(total.kind)) { continue }
      start = geometry.text_starts(shape.body(page[index].line)).first() else break
      if not page[index].is_text(labels) or not (column <= start <= column + geometry.max_indent) {
        break
      }

      if start == column { first = index }
    }

    return (try first, foot)
  }

  none
}

// An amount below the page's foot isn't an entry. But a lone carried-forward line may be one that's
// brought forward, so what touches it counts.
fn has_entries(page: [Marked], shape: Geometry) -> Bool {
  if shape.has_dated_entries { return true }
  foot = page.find_last_where(marked => marked.is_foot()) else page.size
  reach = last_balance(page) else first_blank(page, foot) else page.size
  page[..reach].any(marked => marked.has_amount())
}

// Returns the blank line below the page's heading, which may have blank lines of its own.
fn heading_end(above: [Marked], labels: Labels) -> Size? {
  lines = above.map(marked => marked.line)
  for index in reverse 0..lines.size {
    // A value may stand under its label.
    if header.is_on(lines[index..].first_items(2), labels) { return first_blank(above, index) }
  }

  first_blank(above, try lines.find_where(line => not line.words.is_empty()))
}

fn first_blank(page: [Marked], from_line: Size) -> Size? {
  from_line + try page[from_line..].find_where(marked => marked.line.words.is_empty())
}

fn is_entry(marked: Marked, shape: Geometry) -> Bool {
  is_item_inside(marked, shape) and (shape.is_dated(marked.line) or marked.has_amount())
}

fn Marked.is_text(self, labels: Labels) -> Bool {
  @could_be_item() and not is_boxed(@line) and not last_page.is_said_on(@line, labels)
}

fn is_foot_kind(kind: Kind) -> Bool { kind is :closing | :carried | :page_total }

fn Marked.is_foot(self) -> Bool { @totals.any(total => is_foot_kind(total.kind)) }

// Returns where the foot's label starts, along with any words that lead up to it, but not a date.
fn Marked.foot_column(self) -> Int {
  found =
    @line.found.first_where(found => is_foot_kind(found.kind)) else panic("a total has a label")
  at = min(max(@line.cell_start(found.at), @line.date_size), found.at)
  @line.words[at].span.start
}
