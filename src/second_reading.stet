// Punctuation that touches an amount hides it, along with any label that's joined to it. So such a
// line gets a second reading with that punctuation blanked out, which counts if it changes a total.
import ./figures { Figure }
import ./labels { Kind, Labels }
import ./lines { Line }
import ./totals
import ./touching { Blanked }
import ./words { Word }
import ./wraps

// How far apart a total's lines may be, if its wording takes three and its amount is under them.
const total_reach = 3

// What a total says, wherever its words stand.
data Stated { kind: Kind, figures: List<Figure?>, is_damaged: Bool }

// Takes the first readings of a page's texts, and replaces each whose second reading counts.
pub fn uncover_totals(edit page: List<Line>, texts: [Text], labels: Labels) {
  var second_by_index = Map<Int, Line>()
  for index, line in page {
    blanked = touching.blank(texts[line.number - 1], line, labels) else continue
    second_by_index[index] = Line(line.number, words_of(blanked, labels), labels)
  }

  if second_by_index.is_empty() { return }

  // Only the lines that could share a total with one of those are compared.
  var first = List<Line>(), second = List<Line>()
  for index, line in page {
    if any near in index - total_reach..=index + total_reach { second_by_index.has(near) } {
      first.push(line)
      second.push(second_by_index.get(index) else line)
    }
  }

  changed = changed_lines(wraps.join_all(first, labels), wraps.join_all(second, labels), labels)
  for index, line in second_by_index {
    if changed.has(line.number) { page[index] = line }
  }
}

// Splits the text, and gives its words back what the blanks would hide.
fn words_of(blanked: Blanked, labels: Labels) -> List<Word> {
  var split = words.split(blanked.text, labels.notation, labels.total_keys)
  for edit word in split {
    for column in word.span.start..word.span.end {
      if word.figure is not none and blanked.doubtful_starts.has(column) {
        word.has_doubtful_sign = true
      }
    }

    // The word after "100.00," could still say that it's overdrawn, so no gap may hide it.
    start = word.span.start
    if blanked.blank_ends.has(start) or blanked.blank_ends.has(start - 1) {
      word.starts_cell = false
    }
  }

  split
}

// Takes a page's two readings, and returns the numbers of the lines whose second reading counts.
fn changed_lines(first: [Line], second: [Line], labels: Labels) -> Set<Int> {
  var before = Map<Int, List<Stated>>(), numbers = Set<Int>()
  for index, line in first {
    before[line.number] = totals.find_all(first, index, labels).map(stated)
  }

  for index, line in second {
    found = totals.find_all(second, index, labels)
    known = before.get(line.number) else []
    loses_total = known.any(one => not found.any(total => total.kind == one.kind))
    if loses_total or found.map(stated) == known { continue }
    numbers.add(line.number)
    numbers.extend(line.wraps_onto)
    if found.any(total => total.uses_next_line) { numbers.add(second[index + 1].number) }
  }

  numbers
}

fn stated(total: totals.Printed) -> Stated {
  Stated {
    kind: total.kind,
    figures: total.figures.map(word => word.figure),
    is_damaged: total.is_damaged,
  }
}
