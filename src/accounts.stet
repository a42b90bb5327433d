// Reads the account numbers on a page.
import ./dates
import ./fields { Value, ends_cell, first_cell, max_piece_gap, without_continued }
import ./labels { Found, Labels }
import ./lines { Line }
import ./masks
import ./words { Word }

pub data Account { number: Text, is_masked: Bool }

pub fn find_all(lines: [Line], labels: Labels) -> List<Account> {
  fields.values(lines, :account, value => account_in(value, labels))
}

// "SAV 10000001" may be the account, or another field such as "Branch 0412". So whatever else was
// read as the account, such as the line below, could be the same for every customer.
pub fn has_worded_number(line: Line) -> Bool {
  line.captions(:account).any(found => has_words_before_digit(line, found))
}

fn has_words_before_digit(line: Line, found: Found) -> Bool {
  first = line.after(found)
  if not ends_cell(line, found) { return false }
  for at in first..line.words.size {
    word = line.words[at]
    is_far =
      word.span.start - line.words[at - 1].span.end > max_piece_gap and not word.follows_leader
    if is_far or line.found.any(other => other.at == at) { return false }
    if at == first and could_start_account(word) { return false }
    if word.has_digit() { return true }
  }

  false
}

fn could_start_account(word: Word) -> Bool { word.has_digit() or masks.is_in(word.text) }

fn account_in(value: Value, labels: Labels) -> Account? {
  first = try value.words.first()
  if not could_start_account(first) or first.figure is not none { return none }

  // A date that's printed nearby would be the same for every customer. A sort code has dashes.
  is_date = dates.leading_date(value.words, labels.order) is not none
  if is_date and not is_number(masks.without_leader(first.text)) { return none }

  printed = masks.at_end(value.before) + value.words[..account_end(value, labels)]
  number = without_continued(printed)
  is_masked = masks.is_in(number) or masks.is_beside(printed, value.before)
  Account { number: if is_masked { number } else { masks.without_leader(number) }, is_masked }
}

fn account_end(value: Value, labels: Labels) -> Size {
  // A mask may stand apart from the digits that it leaves.
  shown = value.words.find_where(word => not word.is_ornament()) else 0
  var end = words.cell_end(value.words, if is_number(value.words[shown].text) { shown } else { 0 })

  // A branch's code and the number after it may be a few blanks apart, whatever follows them.
  while value.words.get(end) is some(next) and is_number(next.text) and value.gap_before(end) <= 3 {
    end += 1
  }

  while has_further_piece(value, end, labels) { end = words.cell_end(value.words, end) }
  end
}

// The print can't always show where an account number ends. README.md gives this rule's limits.
fn has_further_piece(value: Value, at: Size, labels: Labels) -> Bool {
  piece = value.words.get(at) else return false
  is_letter = piece.text.char_count() == 1 and not piece.is_ornament()
  cell = first_cell(value.words[at..])
  is_plain = (is_digits_and_dashes(piece.text) or is_letter)
    and cell.size == 1
    and dates.leading_date(cell, labels.order) is none
  (is_plain or masks.fills(cell))
    and value.gap_before(at) <= max_piece_gap
    and not value.is_under_other(piece.span)
}

fn is_number(text: Str) -> Bool { text.size >= 3 and is_digits_and_dashes(text) }

fn is_digits_and_dashes(text: Str) -> Bool {
  text.bytes.all(byte => byte.is_digit() or byte == '-')
}
