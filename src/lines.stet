// A printed line, with the date and the labels that are on it.
import ./dates { PrintedDate }
import ./labels { Found, Kind, Labels }
import ./second_reading
import ./words { Span, Word }
import ./wraps

pub data Line {
  number: Int,  // Its position on the page, from 1.
  words: List<Word>,
  found: List<Found>,
  date: PrintedDate?,
  date_size: Size,             // How many words the date takes.
  wraps_onto: List<Int> = [],  // The lines below it that its carried-forward wording takes.
}

// Leaves out rules such as "-----", which neither join nor separate the lines around them.
pub fn read_all(texts: [Text], labels: Labels) -> List<Line> {
  var printed = List<Line>()
  for index, text in texts {
    split = words.split(text, labels.notation, labels.total_keys)
    if not split.is_empty() and split.all(word => word.is_ornament()) { continue }
    printed.push(Line(index + 1, split, labels))
  }

  second_reading.uncover_totals(edit printed, texts, labels)
  var lines = wraps.join_all(printed, labels)
  drop_false_years(edit lines, labels)
  lines
}

pub fn Line.new(number: Int, take split: List<Word>, labels: Labels) -> Line {
  leading = dates.leading_date(split, labels.order)
  Line {
    number,
    found: labels.find_all(split),
    words: split,
    date: leading.map(((date, _)) => date),
    date_size: leading.map(((_, size)) => size) else 0,
  }
}

// The number in "04 Jan 99 CENTS STORE" isn't a year if it stands where descriptions start.
fn drop_false_years(edit lines: List<Line>, labels: Labels) {
  starts = Set.of(lines.filter_map(line => line.description_start()))
  for edit line in lines {
    if line.date?.year is none or line.words.get(line.date_size)?.starts_cell != false { continue }
    year_at = line.date_size - 1
    if starts.has(line.words[year_at].span.start)
        and dates.leading_date(line.words[..year_at], labels.order) is some((date, size)) {
      line.date = date
      line.date_size = size
    }
  }
}

// Only their heading, or an entry whose date has no year, is sure to show that column.
fn Line.description_start(self) -> Int? {
  if @date is none {
    return @captions(:description_column).first().map(found => @span_of(found).start)
  }

  is_entry =
    @date?.year is none and @words.any(word => word.figure is not none and word.starts_cell)
  if is_entry { @words.get(@date_size)?.span.start } else { none }
}

pub fn Line.has_label(self, kind: Kind) -> Bool { @found.any(found => found.kind == kind) }

// Returns true if nothing but punctuation comes before the label on its line.
pub fn Line.starts_with(self, kind: Kind) -> Bool {
  @found.any(found => found.kind == kind and @words[..found.at].all(word => word.is_ornament()))
}

// Returns true if the line has nothing but the label and punctuation.
pub fn Line.is_just(self, kind: Kind) -> Bool {
  @starts_with(kind)
    and @found.any(
      found => found.kind == kind and @words[found.end..].all(word => word.is_ornament())
    )
}

pub fn Line.cell_start(self, at: Size) -> Size {
  @words[..at + 1].find_last_where(word => word.starts_cell) else 0
}

// Returns the labels of this kind that start a cell, as opposed to those inside a sentence.
pub fn Line.captions(self, kind: Kind) -> List<Found> {
  @found.filter(found => {
    found.kind == kind and @words[@cell_start(found.at)..found.at].all(word => word.is_ornament())
  })
}

// Returns the index at which the label's value would start, past any punctuation. Stars stay, since
// they can mask the start of a number.
pub fn Line.after(self, found: Found) -> Size {
  var at = found.end
  while @words.get(at) is some(word) and word.is_ornament() and not word.text.has('*') { at += 1 }
  at
}

// Returns the words around the label, without the cells that may hold another label's value.
pub fn Line.words_of(self, found: Found) -> [Word] {
  start = @cell_start(found.at)
  end = words.cell_end(@words, found.at)
  is_first = not @found.any(other => other.at < start and not labels.is_column(other.kind))
  next = @found.first_where(other => other.at >= end and not labels.is_column(other.kind))
  @words[(if is_first { 0 } else { start })..(next?.at else @words.size)]
}

pub fn Line.span_of(self, found: Found) -> Span {
  Span { start: @words[found.at].span.start, end: @words[found.end - 1].span.end }
}

// Returns the words from the cell that's printed under the span to the end of the line.
pub fn Line.under(self, span: Span) -> [Word] {
  at = @words.find_where(word => word.span.overlaps(span)) else return []
  @words[@cell_start(at)..]
}
