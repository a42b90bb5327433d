// An entry with no date takes the one above it, so a date that can't be read mustn't pass for a
// description or for advertising. It takes two checks, since each sees what the other can't:
// - `is_stripped_entry` goes by the columns of the page's other entries, so it needs no headings.
//   But it only sees lines that aren't items, and misses a date that's alone on its line.
// - `find_headed_misprint` goes by the date heading, so it needs one. It also sees a date that's
//   alone, and a page with no good date, where the misprints set the margin and so pass for items.
part of rows

// Returns true if a line that's about to be stripped is too much like an entry: it has an amount in
// a column, or a digit where dates are and text where descriptions are.
fn is_stripped_entry(line: Line, shape: Geometry) -> Bool {
  first = line.words.first() else return false
  for at, word in line.words {
    if word.starts_cell and shape.is_column_amount(line.words, at) and shape.is_on_edge(word) {
      return true
    }
  }

  shape.is_in_date_column(first)
    and line.words[..words.cell_end(line.words, 0)].any(word => word.has_digit())
    and geometry.text_starts(line.words)
      .any(start => start > first.span.start and shape.margins.has(start))
}

// Takes the indexes of the lines inside the table, and returns the first whose text under the date
// heading should be an entry's date.
fn find_headed_misprint(section: Section, inside: [Size], labels: Labels) -> Size? {
  (lines, shape) = (section.lines[..section.end], section.shape)
  suspects = inside.filter(index => may_have_misprinted_date(lines[index], shape))
  if suspects.is_empty() { return none }
  heading = shape.heading(:date_column) else panic("the suspects are under it")
  margin = description_margin(lines, heading, shape)
  suspects.first_where(index => {
    line = lines[index].line.words
    left = line[..line.find_where(word => word.span.start >= margin) else line.size]
    left.any(word => word.has_digit())
      and left[left.size - 1].span.end > heading.span.start
      and is_dating_entry(lines[index..], left, margin, shape, labels)
  })
}

// Returns true if the line starts under the date heading with something other than its date.
fn may_have_misprinted_date(marked: Marked, shape: Geometry) -> Bool {
  line = marked.line
  first = line.words.first() else return false
  heading = shape.heading(:date_column) else return false
  first.span.start < heading.span.end
    and not shape.is_dated(line)
    and not (line.date is not none and shape.is_aligned(line))
    and not is_boxed(line)
    and marked.could_be_item()
}

// The table's own margins won't do, since they may come from the very lines that are in doubt.
fn description_margin(lines: [Marked], dates_heading: Heading, shape: Geometry) -> Int {
  starts = lines.filter_map(marked => {
    if not is_entry(marked, shape) { return none }
    start = try geometry.text_starts(shape.body(marked.line)).first()
    if shape.is_dated(marked.line) or start >= dates_heading.span.end { start } else { none }
  })

  headed = shape.headings.filter(heading => heading.kind is not :date_column)
  (starts + headed.map(heading => heading.span.start)).min() else panic("some heading is of money")
}

// Returns true if the first line's words left of the margin are beside an entry, or alone above
// one.
fn is_dating_entry(
  lines: [Marked],
  left: [Word],
  margin: Int,
  shape: Geometry,
  labels: Labels,
) -> Bool {
  (marked, below) = (lines[0], lines[1..])
  beside = marked.line.words.get(left.size) else {
    next = below.first() else return false
    if left[left.size - 1].span.end > margin or not is_item_inside(next, shape) { return false }
    if not shape.is_dated(next.line) { return leads_to_amount(below, shape) }

    // A month or a year may head entries that have their own dates.
    return dates.parse_period(words.text_of(left), labels.order)?.start is none
  }

  if is_item_inside(marked, shape) and marked.has_amount() { return true }
  if beside.span.start != margin and not shape.margins.has(beside.span.start) { return false }

  // With no gap before it, a word of advertising may start there by chance.
  is_like_date = marked.line.date is none
    and left.any(word => dates.month_named(word.key) is not none or word.text.has('/'))
  beside.starts_cell or (is_like_date and leads_to_amount(below, shape))
}

// Returns true if undated lines run down to an amount, or to a page's end with the amount overleaf.
fn leads_to_amount(lines: [Marked], shape: Geometry) -> Bool {
  for marked in lines {
    if not is_item_inside(marked, shape) {
      return marked.totals.any(total => total.kind is :carried | :page_total)
    }

    if shape.is_dated(marked.line) { return false }
    if marked.has_amount() { return true }
  }

  true
}
