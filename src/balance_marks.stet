// A word after a balance could say that it's overdrawn. No total would show that it was passed
// over, if the month is quiet or every sign is inferred.
import ./dates
import ./figures
import ./labels { Labels }
import ./lines { Line }
import ./words { Word }

const date_leads: List<List<Text>> = [[], ["at"], ["on"], ["as", "at"], ["as", "of"]]

// Returns true if such a word follows the amount, and wasn't read as its mark.
pub fn has_unread(line: Line, amount: Word, labels: Labels) -> Bool {
  at = 1 + (line.words.find(amount) else panic("the amount is on this line"))
  rest = line.words[at..]
  word = rest.first() else return false
  if word.starts_cell or not word.has_letter() or word.figure is not none { return false }
  if line.found.any(found => found.at == at) or starts_with_date(rest, labels) { return false }

  mark = if is_currency(word) {
    mark_at_start(rest[1..])
  } else {
    mark_at_start(rest) else return true
  }

  mark == :debit and amount.figure?.mark == :unmarked
}

fn is_currency(word: Word) -> Bool {
  code = word.text.trim_chars(ascii_set("().,;"))
  code.size == 3 and code.bytes.all(byte => byte is 'A'..='Z')
}

// After a gap, a mark has to stand alone.
fn mark_at_start(rest: [Word]) -> figures.Mark? {
  word = try rest.first()
  if word.starts_cell and words.cell_end(rest, 0) > 1 { none } else { figures.mark_named(word.key) }
}

fn starts_with_date(rest: [Word], labels: Labels) -> Bool {
  date_leads.any(lead => {
    rest.first_items(lead.size).map(word => word.key) == lead
      and dates.date_word_count(rest[lead.size..], labels.order) is not none
  })
}
