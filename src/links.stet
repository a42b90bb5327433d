// A link is what joins a period's two dates: dashes of any kind, or a word that may have a colon.
import time { Date }
import ./dates { Order, Period, PrintedDate }
import ./fields { first_cell }
import ./figures
import ./words { Word }

// Every link, as `plain` leaves it. The blanks keep a word from being found inside another.
const known: List<Text> = [" to ", " through ", " thru ", " until ", " till ", " up to ", "-"]

// The words that may follow a period's start. Either part may be empty.
pub data Linked { link: [Word], end: [Word] }

// Returns any link that the words start with, and the cell after it.
pub fn split(more: [Word]) -> Linked {
  size = link_size(more)
  Linked { link: more[..size], end: first_cell(more[size..]) }
}

fn link_size(more: [Word]) -> Size {
  dashes = more.find_where(word => not figures.is_dashes(word.text)) else more.size
  if dashes > 0 { return dashes }
  for size in 1..=min(2, more.size) {
    if known.has(" {words.text_of(more[..size]).lower_ascii().trim_suffix(":")} ") {
      return size + Int(more.get(size) is some(next) and next.text == ":")
    }
  }

  0
}

// Returns the period that the text starts, if these words give its end.
pub fn Linked.period_from(self, text: Str, order: Order) -> Period? {
  end = plain(words.text_of(@end))
  if dates.parse_period(end.trim(), order) is none { return none }
  period = try dates.parse_period("{text} {words.text_of(@link)} {end}", order)
  if period.start is none { none } else { period }
}

// Takes text in lower case, and returns the dates on either side of its link. A date may have
// dashes of its own, so each is tried in turn.
pub fn dates_around(text: Str, order: Order) -> (PrintedDate, Date)? {
  whole = plain(text)
  for link in known {
    sides = whole.split_text(link)
    for cut in 1..sides.size {
      start = dates.parse_date(sides[..cut].join(link).trim(), order) else continue
      rest = sides[cut..].join(link)
      end = dates.parse_date(rest.trim_chars(ascii_set(" -")), order)?.in_full() else continue
      return (start, end)
    }
  }

  none
}

// Makes each dash a hyphen, and each colon a blank.
fn plain(text: Str) -> Text { text.replace("–", "-").replace("—", "-").replace(":", " ") }
