// The words that only a statement's last page has.
import ./dates
import ./labels { Labels }
import ./lines { Line }
import ./words { Word }

// Another word in their cell makes the last page's words part of some other phrase, such as "End of
// statement period".
pub fn is_said_on(line: Line, labels: Labels) -> Bool {
  line.captions(:last_page)
    .any(found => is_wordless(line.words[found.end..words.cell_end(line.words, found.at)], labels))
}

// Returns true if there's nothing but dates, numbers, amounts and punctuation.
fn is_wordless(cell: [Word], labels: Labels) -> Bool {
  var dated_until = 0
  for at, word in cell {
    if dates.date_word_count(cell[at..].first_items(dates.max_words), labels.order) is some(count) {
      dated_until = max(dated_until, at + count)
    }

    if at >= dated_until and word.has_letter() and word.figure is none { return false }
  }

  true
}
