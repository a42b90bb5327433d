// Finds where a label's value is printed, which is beside the label or else under it.
import ./geometry
import ./labels { Found, Kind }
import ./lines { Line }
import ./words { Span, Word }

// Where a label's value may be printed.
pub data Value {
  label: [Word],
  index: Size,    // Which of the lines it's on.
  words: [Word],  // From there to the end of the line.
  next_line: read Line?,
  before: [Word] = [],        // If it follows its label, the rest of that line.
  headings: List<Span> = [],  // If it's under its label, that cell and the ones after it.
}

// They're tried in this order.
type Position = beside | under

// The most blanks between two pieces of an account number or a customer.
pub const max_piece_gap = 8

const continuation_keys: List<Text> = ["continued", "contd", "cont"]

// Returns the different values that labels of this kind have.
pub fn values<T: Equal + Copy + Owned>(
  lines: [Line],
  kind: Kind,
  parse: fn(Value) -> T?,
) -> List<T> {
  var all = List<T>()

  // A value may start with its own label's words. Each of these is a line's index and a column.
  var value_starts = Set<(Int, Int)>()
  for index, line in lines {
    for found in line.captions(kind) {
      if value_starts.has((index, line.span_of(found).start)) { continue }
      for position in Position.all {
        value = value_at(position, lines, index, found) else continue
        all.push_unique(parse(value) else continue)
        value_starts.add((value.index, value.words[0].span.start))
        break
      }
    }
  }

  all
}

fn value_at(position: Position, lines: [Line], index: Size, found: Found) -> Value? {
  line = lines[index]
  label = line.words[found.at..found.end]
  match position {
    :beside => {
      at = line.after(found)
      Value {
        label,
        index,
        words: line.words[at..],
        next_line: lines.get(index + 1),
        before: line.words[..at],
      }
    }
    :under => Value {
      label,
      index: index + 1,
      words: (try line_below(lines, index, found)).under(line.span_of(found)),
      next_line: lines.get(index + 2),
      headings: words.cell_spans(line.words[found.at..]),
    }
  }
}

// Only a label that ends its cell can have its value on the next line. One that heads a table's
// column, as "Date" may, has none.
fn line_below(lines: [Line], index: Size, found: Found) -> read Line? {
  line = lines[index]
  if not ends_cell(line, found) { return none }
  if geometry.headings_on(line).any(heading => heading.span == line.span_of(found)) { return none }
  lines.get(index + 1)
}

pub fn Value.is_under_other(self, span: Span) -> Bool {
  @headings.find_where(heading => heading.overlaps(span)) is some(over) and over > 0
}

pub fn Value.gap_before(self, at: Size) -> Int { @words[at].span.start - @words[at - 1].span.end }

pub fn ends_cell(line: Line, found: Found) -> Bool {
  line.after(found) >= words.cell_end(line.words, found.at)
}

pub fn first_cell(value: [Word]) -> [Word] {
  if value.is_empty() { value } else { value[..words.cell_end(value, 0)] }
}

pub fn is_continued(word: Word) -> Bool { continuation_keys.has(word.key) }

// The first `kept` words stay, whatever they are.
pub fn without_continued(value: [Word], kept: Size = 0) -> Text {
  end = value[kept..].find_where(is_continued).map(at => kept + at) else value.size
  last = value[..end].find_last_where(word => not word.is_ornament()) else return ""
  words.text_of(value[..last + 1])
}
