// A section is what's under one line of headings, or above the first. It has at most one table.
part of rows

data Section {
  lines: [Marked],
  shape: Geometry,
  start: Size,     // The table's first line, or `end` if there's no table.
  end: Size,       // The line from which a label has ended the page's tables, or the lines' count.
  last_row: Size,  // The table's last dated item or foot.
  bare: BarePage,
}

fn section_of(
  lines: [Marked],
  headings: [Heading],
  labels: Labels,
  is_last: Bool,
  has_ended: Bool,
) -> Section {
  end = if has_ended {
    0
  } else {
    lines.find_where(marked => marked.ends_table()) else lines.size
  }

  (shape, start) = locate_table(lines[..end], headings, is_last)
  last_row =
    lines[..end].find_last_where(marked => marked.is_foot() or is_dated_item(marked, shape)) else 0
  is_bare = is_last and headings.is_empty() and is_later_page(lines)
  bare = if is_bare { bare_page(lines[..end], start, shape, labels) } else { BarePage {} }
  Section { lines, shape, start, end, last_row, bare }
}

fn Section.goes_on_below(self, index: Size) -> Bool { index < @last_row }

// Returns the table's geometry, and the index of its first line.
fn locate_table(lines: [Marked], headings: [Heading], is_last: Bool) -> (Geometry, Size) {
  var shape = measure(lines, headings), reach = lines.size

  // With no dated entries to go by, an amount at the foot of the page mustn't set the margins.
  if not shape.has_dated_entries {
    reach = last_balance(lines).map(index => index + 1) else lines.size
    shape = measure(lines[..reach], headings)
  }

  if not headings.is_empty() { return (shape, 0) }

  // The top of a page is only a table if it has dated entries, or if no other table follows.
  if not is_last and not shape.has_dated_entries { return (shape, lines.size) }
  start = first_row(lines[..reach], shape) else lines.size
  (shape, start)
}

fn measure(lines: [Marked], headings: [Heading]) -> Geometry {
  geometry.measure(
    headings,
    lines.filter(marked => marked.could_be_item()).map(marked => marked.line),
    lines.filter(marked => not marked.totals.is_empty()).map(marked => marked.line),
  )
}

// Returns the line that closes the section's balance or carries it forward, as opposed to one that
// brings it forward.
fn last_balance(lines: [Marked]) -> Size? {
  is_balance =
    lines.map(marked => marked.totals.any(total => total.kind is :opening | :carried | :closing))
  last = try is_balance.find_last_where(is_one => is_one)
  follows_amount = is_balance[..last].has(true) or lines[..last].any(marked => marked.has_amount())

  // An entry may start above it, and have its amount on the next page.
  follows_date = lines[last].is_foot() and lines[..last].any(marked => {
    marked.could_be_item() and geometry.text_column(marked.line) == lines[last].foot_column()
  })

  if follows_amount or follows_date or lines[last].totals.any(total => total.kind is :closing) {
    last
  } else {
    none
  }
}

// Returns where a table with no headings starts: at its first amount or carried-forward line, or at
// the description that leads down to that.
fn first_row(lines: [Marked], shape: Geometry) -> Size? {
  var start = try lines.find_where(marked => {
    if not marked.totals.is_empty() { return marked.totals.all(total => total.kind is :carried) }
    is_item_inside(marked, shape) and geometry.has_amount(shape.body(marked.line))
  })

  // An entry whose amount is on the next page may come straight after the opening balance.
  if lines[..start].find_where(marked => marked.totals.any(total => total.kind is :opening))
      is some(opening) {
    dated = lines[opening..start].find_where(marked => is_dated_item(marked, shape))
    if not shape.has_dated_entries and dated is some(distance) { start = opening + distance }
  }

  while start > 0 and is_item_inside(lines[start - 1], shape) { start -= 1 }
  start
}
