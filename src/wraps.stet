// Joins the two halves of a carried-forward wording that wraps onto the next line.
import ./labels { Labels }
import ./lines { Line }
import ./words { Span, Word }

pub fn join_all(take printed: List<Line>, labels: Labels) -> List<Line> {
  var lines = List<Line>()
  for line in take printed {
    var next = line
    while joined_upward(lines, next, labels) is some((whole, taken)) {
      next = whole
      lines.truncate(lines.size - taken)
    }

    lines.push(next)
  }

  lines
}

// Returns the line joined to the last one or two above it, and how many of those it took. No two
// lines of "Balance", "carried" and "down" are a wording by themselves.
fn joined_upward(above: [Line], line: Line, labels: Labels) -> (Line, Size)? {
  (two, is_wording) = try joined(try above.last(), line, labels)
  if is_wording { return (two, 1) }
  (three, is_long_wording) = try joined(try above.get(above.size - 2), two, labels)
  if is_long_wording { (three, 2) } else { none }
}

// Returns the two as one line, with the second half moved up to follow the first, and whether a
// whole wording crosses the seam.
fn joined(above: Line, below: Line, labels: Labels) -> (Line, Bool)? {
  if below.date is not none { return none }
  seam = 1 + try above.words.find_last_where(word => word.is_text())
  first = try below.words.find_where(word => not word.is_ornament())
  if seam <= above.date_size or not labels.could_wrap(above.words[seam - 1], below.words[first]) {
    return none
  }

  // The first line has no other text, and only one of the two has amounts.
  start = max(above.cell_start(seam - 1), above.date_size)
  if not above.words[above.date_size..start].all(word => word.is_ornament()) { return none }
  amount_lines = Int(has_figure(above)) + Int(has_figure(below))
  if amount_lines > 1 { return none }

  head = above.words[start..seam]
  cell = below.words[first..words.cell_end(below.words, first)]
  tail = cell[..1 + try cell.find_last_where(word => word.is_text())]
  if not span_of(head).overlaps(span_of(tail)) { return none }

  all = above.words[..seam]
    + moved(tail, span_of(head).end + 1)
    + above.words[seam..]
    + below.words[first + tail.size..]
  found = labels.find_all(all)
  is_wrapped = found.any(label => {
    if label.kind is not :carried or label.at > seam or label.end <= seam { return false }
    lead = all[start..max(start, label.at)].filter(word => not word.is_ornament())
    if lead.all(word => word.key == "balance") {
      return label.at < seam or tail[0].key != "balance"
    }

    // After other words it may be part of a description, so nothing else may suggest one.
    label.at < seam and label.end == seam + tail.size and above.date is none and amount_lines == 1
  })

  (Line { ..above, words: all, found, wraps_onto: [below.number] + below.wraps_onto }, is_wrapped)
}

fn has_figure(line: Line) -> Bool { line.words.any(word => word.figure is not none) }

fn span_of(run: [Word]) -> Span {
  Span { start: run[0].span.start, end: run[run.size - 1].span.end }
}

fn moved(tail: [Word], column: Int) -> List<Word> {
  shift = column - tail[0].span.start
  tail.map(word => Word {
    ..word,
    span: Span { start: word.span.start + shift, end: word.span.end + shift },
    starts_cell: false,
  })
}
