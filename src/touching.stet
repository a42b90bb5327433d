// Punctuation that touches an amount. Four or more dots are left to words.stet, which reads them
// as blanks on every line. Anything else may belong to a description, so it only goes for a total:
// - `blank` removes it from both sides of each amount, for a second reading of the whole line.
// - `without_stop` removes it from the end of one word, which is already known to be a sum's.
import unicode
import ./dates
import ./figures { Notation }
import ./labels { Labels }
import ./lines { Line }
import ./words { Span, Word }

// These can't be an amount's sign, and nor can a currency sign. A star after it could be.
const harmless_before = ".…,;:=_*)]"
const harmless_after = ".…,;"

// The decimal mark and two digits.
const cents_size = 3

// The most groups of three digits that blanks may set off in an amount.
const max_groups = 3

// The columns of an amount, without and with the punctuation on either side.
data Touched { bare: Span, whole: Span }

// A line's text, with blanks in place of the punctuation that touched its amounts.
pub data Blanked {
  text: Text,
  // Where each amount starts whose punctuation could have been its sign.
  doubtful_starts: Set<Int>,
  blank_ends: Set<Int>,  // The column after each amount's punctuation.
}

// Takes a line's text and its first reading. Returns none if there's nothing to blank out.
pub fn blank(text: Str, line: Line, labels: Labels) -> Blanked? {
  var suspects = List<Size>()
  for at in 0..line.words.size {
    if could_hide_amount(line, at, labels) { suspects.push(at) }
  }

  if suspects.is_empty() and not has_leader(text) { return none }
  var printed = text.char_list(), doubtful_starts = Set<Int>(), blank_ends = Set<Int>()
  for word in line.words {
    if has_leader(word.text) { blank_dots_between_letters(edit printed, word.span) }
  }

  // A word may hold several amounts, and each is found among what the one before it has left.
  for at in suspects {
    span = line.words[at].span
    for end in span.start + 1..=span.end {
      amount = amount_ending_at(printed, line, at, end, labels) else continue
      is_sign_read = blank_around(edit printed, amount, labels.notation)
      if not is_sign_read { doubtful_starts.add(amount.bare.start) }
      blank_ends.add(amount.whole.end)
    }
  }

  blanked = Text.from_chars(printed)
  if blanked == text { none } else { Blanked { text: blanked, doubtful_starts, blank_ends } }
}

fn could_hide_amount(line: Line, at: Size, labels: Labels) -> Bool {
  word = line.words[at]
  word.figure is none
    and word.key.size < word.text.size
    and word.has_digit()
    and (word.text.has(labels.notation.decimal_mark) or ends_thousands(line, at, labels))
}

fn has_leader(text: Str) -> Bool { text.contains("..") or text.contains("…") }

// Dots between letters may lead to an amount's currency, as in "forward...GBP 90.00".
fn blank_dots_between_letters(edit printed: List<Char>, word: Span) {
  for start in word.start + 1..word.end {
    if not unicode.is_letter(printed[start - 1]) { continue }
    size = printed[start..word.end].find_where(character => character is not '.' | '…') else return
    if not unicode.is_letter(printed[start + size]) { continue }
    for column in start..start + size { printed[column] = ' ' }
  }
}

// Returns the touched amount in the word at `at` whose digits end at this column, if there is one.
fn amount_ending_at(printed: [Char], line: Line, at: Size, end: Size, labels: Labels) -> Touched? {
  word = line.words[at].span
  units_end = if ends_cents(printed, word, end, labels.notation) {
    end - cents_size
  } else if end == word.end and ends_thousands(line, at, labels) {
    end
  } else {
    return none
  }

  amount = try touched_at(printed, word, units_end, end, labels.notation)
  if is_date_or_rate(line, at, printed, amount, labels) { none } else { amount }
}

// Returns true if a decimal mark and just two digits come before this column of the word.
fn ends_cents(printed: [Char], word: Span, end: Size, notation: Notation) -> Bool {
  mark = Char(notation.decimal_mark)
  after = printed[end..word.end]
  end - word.start >= cents_size
    and printed[end - cents_size] == mark
    and printed[end - cents_size + 1..end].all(character => character.is_digit())
    and after.first()?.is_digit() != true
    and not (after.first() == mark and after.get(1)?.is_digit() == true)
}

// Returns true if the word may end with the start of an amount, as in "forward...1 234.56".
fn ends_thousands(line: Line, at: Size, labels: Labels) -> Bool {
  next = line.words.get(at + 1) else return false
  not next.starts_cell
    and next.text.size >= 3
    and figures.is_digits(next.text.first_bytes(3))
    and figures.is_digits(line.words[at].text.last_bytes(1))
    and line.words[at + 1..].first_items(max_groups)
      .any(word => word.text.has(labels.notation.decimal_mark))
    and dates.leading_date(line.words[at..at + 1], labels.order) is none
}

// Takes the columns where an amount's units and cents end. Letters count as its mark or as damage.
fn touched_at(
  printed: [Char],
  word: Span,
  units_end: Size,
  cents_end: Size,
  notation: Notation,
) -> Touched? {
  var start = units_end, end = cents_end
  while start > word.start
      and (is_alphanumeric(printed[start - 1]) or is_inside_number(printed, start - 1)) {
    start -= 1

    // A date such as 15.12.98 has a second point.
    if printed[start] == Char(notation.decimal_mark) { return none }
  }

  // Unlike "$.12", neither "p.12" nor "page...12" has an amount.
  lacks_units = not printed[start..units_end].any(character => character.is_digit())
  follows_dot = start > word.start and printed[start - 1] == '.'
  if lacks_units and (start < units_end or follows_dot) { return none }

  while end < word.end and unicode.is_letter(printed[end]) { end += 1 }
  var whole = Span { start, end }
  while whole.start > word.start and is_punctuation(printed[whole.start - 1]) { whole.start -= 1 }
  while whole.end < word.end and is_punctuation(printed[whole.end]) { whole.end += 1 }
  bare = Span { start, end }
  if whole == bare { none } else { Touched { bare, whole } }
}

fn is_alphanumeric(character: Char) -> Bool { character.is_digit() or unicode.is_letter(character) }

fn is_punctuation(character: Char) -> Bool { character != ' ' and not is_alphanumeric(character) }

fn is_inside_number(printed: [Char], at: Size) -> Bool {
  printed[at] is '.' | ',' | '\''
    and printed.get(at - 1)?.is_digit() == true
    and printed[at + 1].is_digit()
}

// "31.01." and "4.50%" are only taken for amounts where a label would otherwise have none.
fn is_date_or_rate(line: Line, at: Size, printed: [Char], amount: Touched, labels: Labels) -> Bool {
  word = line.words[at]
  if word.has_letter() or word.text.starts_with(".") { return false }
  with_mark =
    Text.from_chars(printed[amount.bare.start..min(amount.bare.end + 1, amount.whole.end)])
  is_date = with_mark.ends_with(".") and dates.parse_date(with_mark, labels.order) is not none
  if not is_date and not with_mark.ends_with("%") { return false }
  if is_date and line.words.size > 1 and (at == 0 or line.words.get(at + 1)?.figure is not none) {
    return true
  }

  line.words.any(other => other.figure is not none)
    and not line.found.any(found => line.after(found) == at)
}

// Keeps a sign that can be read. Returns false if what it blanked out could have been one.
fn blank_around(edit printed: List<Char>, amount: Touched, notation: Notation) -> Bool {
  Touched { bare, whole } = amount
  var signed = whole
  while signed.start < bare.start and is_harmless(printed[signed.start], harmless_before) {
    signed.start += 1
  }

  while signed.end > bare.end and is_harmless(printed[signed.end - 1], harmless_after) {
    signed.end -= 1
  }

  // A dash that touches the label may only lead to the amount.
  is_joined = signed.start == whole.start
    and printed.get(whole.start - 1) is some(before)
    and is_alphanumeric(before)
  is_read = signed == bare
    or (not is_joined
      and figures.parse(Text.from_chars(printed[signed.start..signed.end]), notation) is not none)
  kept = if is_read { signed } else { bare }
  for column in whole.start..whole.end {
    if column < kept.start or column >= kept.end { printed[column] = ' ' }
  }

  is_read
}

fn is_harmless(character: Char, harmless: Str) -> Bool {
  harmless.contains("{character}") or figures.is_currency_sign("{character}")
}

// Among a sum's words, an amount may end a phrase, as in "out 10.00, in 11.01.". The second reading
// isn't enough there, since it leaves "11.01." to be a date.
pub fn without_stop(word: Word, labels: Labels) -> Word {
  figure =
    word.figure else figures.parse(word.text.trim_end_chars(ascii_set(",;.")), labels.notation)
  Word { ..word, figure }
}
