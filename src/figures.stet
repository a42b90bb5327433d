// Amounts of money, as statements print them.
import ./ledger { Measure, Money }

pub table Notation | decimal_mark: Ascii | group_marks: AsciiSet {
  point            | '.'                 | ascii_set(",' ")
  comma            | ','                 | ascii_set(".' ")
}

// A minus differs from DR, because in a column of debits it can mean a reversal.
pub type Mark = unmarked | minus | debit | credit

pub data Figure {
  magnitude: Money,
  mark: Mark,
  has_loose_dash: Bool = false,  // It stands apart, so it may be a minus or only a filler.
} where magnitude >= 0

const currency_signs: List<Text> = ["$", "£", "€", "¥"]

// Of two that end alike, the longer comes first.
const suffixes: List<(Text, Mark)> = [
  ("-", :minus),
  ("+", :credit),
  ("CREDIT", :credit),
  ("CR", :credit),
  ("C", :credit),
  ("DEBIT", :debit),
  ("OVERDRAWN", :debit),
  ("O/D", :debit),
  ("DR", :debit),
  ("DB", :debit),
  ("OD", :debit),
  ("D", :debit),
]

// The value as a balance, which is negative when the account is overdrawn.
pub fn Figure.signed(self) -> Money {
  if @mark is :minus | :debit { -@magnitude } else { @magnitude }
}

pub fn Figure.value_as(self, measure: Measure) -> Money {
  if measure is :debits | :credits { @magnitude } else { @signed() }
}

// Takes a word's letters and digits.
pub fn mark_named(key: Str) -> Mark? {
  (_, mark) =
    try suffixes.first_where(((suffix, _)) => suffix.replace("/", "").lower_ascii() == key)
  mark
}

pub fn is_currency_sign(text: Str) -> Bool { currency_signs.any(sign => sign == text) }

pub fn is_dash(text: Str) -> Bool { text.has('-') and without_currency(text) == "-" }

// Returns true for text such as "--" or "-.--", which may be printed where there's no amount.
pub fn is_dashes(text: Str) -> Bool {
  marks = without_currency(text).char_list().filter(mark => mark is not '.' | ',')
  not marks.is_empty() and marks.all(mark => mark is '-' | '–' | '—')
}

// Returns true if the first text could be the thousands of the second, as in "1 234.56".
pub fn could_be_thousands(before: Str, amount: Str, notation: Notation) -> Bool {
  parse("{before} {amount}", notation) is not none
}

// Reads text such as 1,234.56, (12.00), -$5.00, 12.00 CR or ***12.00. It has to show its cents.
pub fn parse(text: Str, notation: Notation) -> Figure? {
  if not text.has(notation.decimal_mark) { return none }
  (number, mark) = split_mark(without_currency(text))
  digits = without_currency(number).trim_start_chars("*")
  (whole, some(cents)) = digits.cut_last(notation.decimal_mark) else return none
  if cents.size != 2 or not is_digits(cents) { return none }
  Figure { magnitude: try Money.read("{try ungrouped(whole, notation)}.{cents}"), mark }
}

fn without_currency(text: Str) -> Str {
  from text

  for sign in currency_signs {
    if (text.strip_prefix(sign) else text.strip_suffix(sign)) is some(rest) { return rest.trim() }
  }

  text
}

fn split_mark(text: Str) -> (Str, Mark) {
  if text.strip_prefix("(")?.strip_suffix(")") is some(rest) { return (rest, :minus) }
  if text.strip_prefix("-") is some(rest) { return (rest.trim(), :minus) }
  if text.strip_prefix("+") is some(rest) { return (rest.trim(), :credit) }

  // A mark may be written "Dr." or "(DR)".
  bare = text.trim_suffix(".").trim_suffix(")")
  for (suffix, mark) in suffixes {
    if bare.last_bytes(suffix.size).bytes.equals_no_case_ascii(suffix) {
      return (bare[..bare.size - suffix.size].trim_suffix("(").trim(), mark)
    }
  }

  (text, :unmarked)
}

pub fn is_digits(text: Str) -> Bool { text.bytes.all(byte => byte.is_digit()) }

pub fn is_whole_number(text: Str, notation: Notation) -> Bool {
  not text.is_empty() and ungrouped(text, notation) is not none
}

// Requiring groups of three keeps a date such as 15.12.98 from being read as an amount.
fn ungrouped(whole: Str, notation: Notation) -> Text? {
  if is_digits(whole) { return whole }
  groups = whole.split_in(notation.group_marks)
  is_grouped = 1 <= groups[0].size <= 3 and groups[1..].all(group => group.size == 3)
  if is_grouped and groups.all(is_digits) { groups.join("") } else { none }
}
