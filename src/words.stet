// Splits a printed line into words that know their columns.
import unicode
import ./figures { Figure, Notation }

// The columns from `start` up to, but not including, `end`.
pub data Span { start: Int, end: Int }

pub fn Span.overlaps(self, other: Span) -> Bool { @start < other.end and other.start < @end }

pub data Word {
  text: Text,
  key: Text,  // Its letters and digits in lower case, which is what labels are compared with.
  span: Span,
  starts_cell: Bool,             // It's first on its line, or follows two or more blanks.
  follows_leader: Bool = false,  // Those blanks were printed as dots, right up to it.
  figure: Figure? = none,
  may_be_cut: Bool = false,  // It's an amount, and the number before it could be its thousands.
  has_doubtful_sign: Bool = false,  // It's an amount, and punctuation on it could be its sign.
}

// A run of this many dots leads the eye to a value, and counts as blanks on any line. Fewer may be
// part of a description or a mask, so touching.stet only blanks those to uncover a total.
const leader = "...."

// The most words in one amount, as in "1 234 567 890,00 CR".
const max_figure_words = 5

pub fn Word.has_digit(self) -> Bool { @key.bytes.any(byte => byte.is_digit()) }

pub fn Word.has_letter(self) -> Bool { not figures.is_digits(@key) }

// Returns true for a word that's all punctuation, such as a rule or the side of a box.
pub fn Word.is_ornament(self) -> Bool { @key.is_empty() }

pub fn Word.is_text(self) -> Bool { @figure is none and not @is_ornament() }

// The column where an amount's digits end. It's what amounts line up on, whatever their marks.
pub fn Word.edge(self) -> Int {
  last_digit = @text.bytes.find_last_where(byte => byte.is_digit()) else return @span.end
  @span.end - @text[last_digit + 1..].char_count()
}

pub fn key_of(text: Str) -> Text {
  var key = ""
  for character in text.chars {
    if character.is_digit() or unicode.is_letter(character) {
      key.push_char(unicode.lower_char(character))
    }
  }

  key
}

// Returns the words as they were printed, but with each gap as one space.
pub fn text_of(words: [Word]) -> Text {
  var text = ""
  for index, word in words {
    if index > 0 and words[index - 1].span.end < word.span.start { text.push(' ') }
    text.add(word.text)
  }

  text
}

// Returns the index at which the next cell after the word at `at` starts.
pub fn cell_end(words: [Word], at: Size) -> Size {
  var end = at + 1
  while end < words.size and not words[end].starts_cell { end += 1 }
  end
}

// Returns the columns of each cell that's more than punctuation.
pub fn cell_spans(words: [Word]) -> List<Span> {
  var spans = List<Span>(), at = 0
  while at < words.size {
    end = cell_end(words, at)
    if not words[at..end].all(word => word.is_ornament()) {
      spans.push(Span { start: words[at].span.start, end: words[end - 1].span.end })
    }

    at = end
  }

  spans
}

// An amount is one word, together with its currency sign and a mark such as CR. The bars between a
// table's cells count as blanks. A word with one of the label keys is never taken for a mark.
pub fn split(line: Str, notation: Notation, label_keys: [Text] = []) -> List<Word> {
  pieces = split_at_blanks(line.replace("|", " ").replace("│", " "))
  var words = List<Word>(), at = 0
  while at < pieces.size {
    if figure_at(pieces, at, notation, label_keys) is some((word, end)) {
      words.push(word)
      at = end
    } else {
      // A sign that's printed apart from its amount isn't part of any description.
      is_lone_sign = figures.is_currency_sign(pieces[at].text) and pieces[at].starts_cell
      if not is_lone_sign { words.push(pieces[at]) }
      at += 1
    }
  }

  for index in 0..words.size {
    if words[index].figure?.mark != :unmarked { continue }
    is_dashed = has_loose_dash(words, index)
    if edit words[index].figure is some(figure) { figure.has_loose_dash = is_dashed }
  }

  words
}

// Two dashes together fill two empty columns, and one between two amounts goes with the second.
fn has_loose_dash(words: [Word], at: Size) -> Bool {
  (is_dash_at(words, at - 1) and not is_dash_at(words, at - 2))
    or (is_dash_at(words, at + 1)
      and not is_dash_at(words, at + 2)
      and words.get(at + 2)?.figure is none)
}

fn is_dash_at(words: [Word], at: Int) -> Bool {
  words.get(at) is some(word) and figures.is_dash(word.text)
}

fn blank_long_leaders(line: Str) -> Text {
  var text = "", rest = line
  while rest.cut_text(leader) is (before, some(after)) {
    unled = after.trim_start_chars(".")
    text.add(before + " ".repeat(leader.size + after.size - unled.size))
    rest = unled
  }

  text + rest
}

// A colon after a letter ends a word too, as in "Account:12345678", and so does a count in
// brackets.
fn split_at_blanks(printed: Str) -> List<Word> {
  line = blank_long_leaders(printed)
  var words = List<Word>(), at = 0, column = 0
  while at < line.size {
    first = line.bytes.skip(at, " ")
    var end = first
    while end < line.size and line[end] != ' ' {
      end += 1
      if end - first > 1 and line[end - 1] == ':' and not line[end - 2].is_digit() { break }
      if line.get(end) == '(' and starts_with_count(line[end + 1..]) { break }
    }

    if first == end { break }
    text = line[first..end]
    start = column + first - at
    column = start + text.char_count()
    starts_cell = at == 0 or first - at >= 2
    follows_leader = first > 0 and printed[first - 1] == '.'
    words.push(Word {
      text,
      key: key_of(text),
      span: Span { start, end: column },
      starts_cell,
      follows_leader,
    })

    at = end
  }

  words
}

fn starts_with_count(text: Str) -> Bool {
  noun = text.trim_start_chars(ascii_set("0123456789"))
  noun.size < text.size and noun.first_bytes(5).bytes.equals_no_case_ascii(" item")
}

// Returns the longest amount that starts with the piece at `at`, and the index after it.
fn figure_at(pieces: [Word], at: Size, notation: Notation, label_keys: [Text]) -> (Word, Size)? {
  first = pieces[at]
  if not first.has_digit() and not first.is_ornament() { return none }

  // Inside a cell, a dash or a number that comes before an amount belongs to the description.
  if not first.starts_cell and not first.text.has(notation.decimal_mark) { return none }
  for end in reverse at + 1..min(at + max_figure_words, pieces.size) + 1 {
    last = pieces[end - 1]
    if not is_together(pieces, at, end) or label_keys.has(last.key) { continue }
    text = text_of(pieces[at..end])
    figure = figures.parse(text, notation) else continue
    var span = Span { start: first.span.start, end: last.span.end }

    // A mark that stands apart counts as one blank away, as it is in the text.
    if last.starts_cell and not last.has_digit() {
      span.end = pieces[end - 2].span.end + 1 + last.text.char_count()
    }

    may_be_cut = not first.starts_cell
      and pieces[at - 1].has_digit()
      and figures.could_be_thousands(pieces[at - 1].text, text, notation)
    return (
      Word { text, key: key_of(text), span, starts_cell: first.starts_cell, figure, may_be_cut },
      end,
    )
  }

  none
}

// An amount's pieces share a cell, except that a mark such as DR may stand alone at any distance
// after it, and a sign two blanks before it.
fn is_together(pieces: [Word], at: Size, end: Size) -> Bool {
  if end <= cell_end(pieces, at) { return true }
  if end - 1 != cell_end(pieces, at) or end != cell_end(pieces, end - 1) { return false }
  last = pieces[end - 1]
  if not last.has_digit() { return not last.is_ornament() }
  pieces[at..end - 1].all(piece => piece.is_ornament())
    and last.span.start - pieces[end - 2].span.end == 2
}

// Returns true for a word such as 1O0.00, which has the shape of an amount but can't be read.
pub fn Word.is_damaged_amount(self) -> Bool {
  if @figure is not none or not @has_digit() { return false }
  if @text.contains("\u{FFFD}") { return true }
  mark_at = @text.bytes.find_last_where(byte => byte is '.' | ',') else return false
  mark_at == @text.size - 3 and @text.bytes.count(byte => byte == @text[mark_at]) == 1
}
