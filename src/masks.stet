// The marks that a bank prints in place of an account number's digits.
import ./figures
import ./words { Word }

// U+0095 is a Windows bullet that was read as Latin-1, and U+FFFD was struck over.
const known: List<Text> = ["*", "xx", "XX", "#", "•", "\u{95}", "\u{FFFD}"]

// What else a masked number may have, besides digits.
const other_characters: List<Text> = ["x", "X", "-", ".", "…", " "]

// Dots or a lone bullet only lead to a number that has more digits than this.
const max_shown_digits = 4

pub fn is_in(text: Str) -> Bool { mark_count(text) > 0 }

// Returns true if the cell is nothing but a masked number, or the mask of one.
pub fn fills(cell: [Word]) -> Bool {
  text = words.text_of(cell)
  var rest = copy text
  for mark in known + other_characters { rest = rest.replace(mark, "") }
  figures.is_digits(rest)
    and (mark_count(text) >= 2
      or cell.any(word => not word.is_ornament() and is_in(word.text))
      or is_dotted(cell))
}

// Returns the mask that the words before a number end with, if any. It takes two marks, since one
// may finish the label, as in "Account # 1234".
pub fn at_end(before: [Word]) -> [Word] {
  marks = punctuation_at_end(before)
  if mark_count(words.text_of(marks)) < 2 { return [] }
  marks[marks.find_where(word => is_in(word.text)) else panic("they were just counted")..]
}

// Returns true if punctuation that the number's text may leave out is a mask.
pub fn is_beside(number: [Word], before: [Word]) -> Bool {
  follows_bullet = before.last()?.text == "•"
  number[0].is_ornament()
    or (follows_bullet and digit_count(words.text_of(number)) <= max_shown_digits)
    or is_dotted(number)
    or ends_in_mask(number, before)
}

pub fn without_leader(text: Str) -> Str {
  if text.starts_with("..") { text.trim_start_chars(".") } else { text }
}

// Returns true if dots come straight before the number's last few digits, as in "...3456".
fn is_dotted(number: [Word]) -> Bool {
  pieces = number.map(word => (if word.follows_leader { ".." } else { "" }) + word.text)
  text = pieces.join(" ").replace("…", "..")
  var digits = 0
  for _, part in reverse text.split_text("..")[1..] {
    digits += digit_count(part)
    is_straight = not part.trim_prefix(".").starts_with(" ")
    if is_straight and 1 <= digits <= max_shown_digits { return true }
  }

  false
}

// One mark after a number may point to a footnote, and marks that the line has already are a frame.
fn ends_in_mask(number: [Word], before: [Word]) -> Bool {
  marks = punctuation_at_end(number)
  frame = (before + number[..number.size - marks.size]).filter(word => word.is_ornament())
  new_marks = marks.filter(mark => not frame.any(word => word.text[0] == mark.text[0]))
  mark_count(words.text_of(new_marks)) >= 2
}

fn punctuation_at_end(line: [Word]) -> [Word] {
  last = line.find_last_where(word => not word.is_ornament()) else return line
  line[last + 1..]
}

fn mark_count(text: Str) -> Int { known.sum(mask => text.count(mask)) }

fn digit_count(text: Str) -> Int { text.bytes.count(byte => byte.is_digit()) }
