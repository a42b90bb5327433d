// Rejoins the entries that are broken across lines or pages.
import json { Json }
import ./body { Body }
import ./columns { Meaning, Movement }
import ./dates { PrintedDate, Reach }
import ./labels { AmountLine }
import ./ledger { Money, Place }
import ./problems { Problem }
import ./settle
import ./words { Word }

// An entry whose year isn't settled yet.
pub data Draft {
  date: PrintedDate,
  description: Text,
  amount: Money,
  balance: Money?,
  is_inferred: Bool,
  lines: List<Place>,
}

// Text that's printed among the entries, but isn't part of one.
pub data Note is Json { text: Text, lines: List<Place> }

pub data Stitched { drafts: List<Draft> = [], notes: List<Note> = [] }

// What one line contributes.
data Piece {
  row: Size,
  place: Place,
  date: PrintedDate?,
  text: Text,
  movement: Movement?,
  balance: Money?,
}

pub fn stitch(body: Body, meanings: [Meaning], reach: Reach, amount_line: AmountLine?) -> Stitched {
  var stitched = Stitched { notes: loose_notes(body) }
  blocks = blocks_of(body, meanings, edit stitched.notes)
  style = amount_line else evident_style(blocks)

  // A date is often printed just once for a day's entries.
  var date = opening_date(body, meanings)
  for block in blocks {
    date = block[0].date else date
    for part in split(block, style) {
      amount_at = part.find_where(piece => piece.movement is not none) else {
        add_note(edit stitched.notes, part)
        continue
      }

      // A bank may print the period's first or last day beside every page's balance.
      if balance_date(body, meanings, part[0].row) is some(printed)
          and printed != date
          and not (reach.first_day() is some(start) and printed.is_day(start)) {
        if printed.is_day(reach.period.end) { fail Problem.ambiguous_day(part[0].place) }
        date = printed
      }

      with_amount = part[amount_at]
      movement = with_amount.movement else panic("that's how it was chosen")
      stitched.drafts.push(Draft {
        date: date else fail Problem.undated_entry(with_amount.place),
        description: text_of(part),
        amount: settle.amount_of(movement),
        balance: part[amount_at..].filter_map(piece => piece.balance).first(),
        is_inferred: movement.is_inferred,
        lines: part.map(piece => piece.place),
      })
    }
  }

  stitched.notes.sort_by(note => (note.lines[0].page, note.lines[0].line))
  stitched
}

fn loose_notes(body: Body) -> List<Note> {
  var notes = List<Note>()
  for (place, row) in body.loose_rows {
    text = words.text_of(row.words)
    if row.touches and edit notes.last() is some(note) {
      note.text.add(" {text}")
      note.lines.push(place)
    } else {
      notes.push(Note {
        text,
        lines: [place] + row.wraps_onto.map(line => Place { ..place, line }),
      })
    }
  }

  notes
}

// Returns the last date that's printed before the first entry.
fn opening_date(body: Body, meanings: [Meaning]) -> PrintedDate? {
  first = try meanings.find_where(meaning => meaning.movement is not none)
  body.rows[..first].filter_map(row => row.date).last()
}

// Returns the nearest date above the row on its page, if that's the date of a balance.
fn balance_date(body: Body, meanings: [Meaning], row: Size) -> PrintedDate? {
  for index in reverse 0..row + 1 {
    if body.row_pages[index] != body.row_pages[row] { break }
    date = body.rows[index].date else continue
    kind = body.rows[index].kind
    is_bare_balance = meanings[index].movement is none and not meanings[index].stated.is_empty()
    return if kind is :carried or (kind is :item and is_bare_balance) { date } else { none }
  }

  none
}

// A block is a run of lines with no gap, of which only the first may have a date. The totals and
// carried-forward lines around a page break aren't a gap.
fn blocks_of(body: Body, meanings: [Meaning], edit notes: List<Note>) -> List<List<Piece>> {
  var blocks = List<List<Piece>>(), is_joined = false
  for index, row in body.rows {
    if row.kind is not :item { continue }
    piece = piece_of(body, index, meanings[index])
    is_joined = (is_joined or starts_page(body, index)) and row.touches and not blocks.is_empty()

    // A line with just a balance may be a carried-forward line in words that we weren't given.
    if piece.movement is none and piece.balance is not none {
      is_at_break = starts_page(body, index) or precedes_page_break(body, index)
      finishes_entry = is_joined and piece.date is none and lacks_balance(blocks[blocks.size - 1])
      if is_at_break or not finishes_entry {
        add_note(edit notes, [piece])
        if not is_at_break and piece.date is not none {
          blocks.push([Piece { ..piece, text: "", balance: none }])
          is_joined = false
        }

        continue
      }
    }

    if not is_joined or piece.date is not none { blocks.push([]) }
    blocks[blocks.size - 1].push(piece)
    is_joined = true
  }

  blocks
}

fn starts_page(body: Body, row: Size) -> Bool {
  before = body.rows[..row].find_last_where(other => other.kind is :item) else return true
  body.row_pages[before] != body.row_pages[row]
}

fn precedes_page_break(body: Body, row: Size) -> Bool {
  if body.row_pages[row] == body.page_count { return false }
  distance = body.rows[row + 1..].find_where(other => other.kind is :item) else return true
  body.row_pages[row + 1 + distance] != body.row_pages[row]
}

fn lacks_balance(block: [Piece]) -> Bool {
  last = block.find_last_where(piece => piece.movement is not none) else return false
  block[last..].all(piece => piece.balance is none)
}

fn piece_of(body: Body, index: Size, meaning: Meaning) -> Piece {
  row = body.rows[index]
  var described = List<Word>()
  for at, word in row.words {
    if word.figure is none or meaning.quoted.has(at) { described.push(word) }
  }

  Piece {
    row: index,
    place: body.place(index),
    date: row.date,
    text: words.text_of(described),
    movement: meaning.movement,
    balance: meaning.stated.first().map(((_, balance)) => balance),
  }
}

// Returns none if some descriptions run on below their amounts, and others lead down to theirs.
fn evident_style(blocks: [List<Piece>]) -> AmountLine? {
  var leads_down = false, runs_on = false
  for block in blocks {
    if block.all(piece => piece.movement is none) { continue }
    first = block[0]
    leads_down = leads_down
      or (first.date is not none and first.movement is none and not first.text.is_empty())
    runs_on = runs_on or block[block.size - 1].movement is none
  }

  if not leads_down { :first_line } else if not runs_on { :last_line } else { none }
}

// Splits a block into parts that each have at most one amount.
fn split(block: [Piece], style: AmountLine?) -> List<[Piece]> {
  var parts = List<[Piece]>(), start = 0
  var previous: Size? = none
  for at, piece in block {
    if piece.movement is none { continue }
    cut = if previous is some(above) {
      is_below = at == above + 1
        or piece.text.is_empty()
        or (style else fail Problem.ambiguous_wrapping(block[above + 1].place)) is :last_line
      if is_below { above + 1 } else { at }
    } else if style == :first_line
        and block[0].date is none
        and block[0].place.page != piece.place.page {
      at  // Stray text at the foot of a page isn't the start of the next page's first entry.
    } else {
      0
    }

    if cut > start { parts.push(block[start..cut]) }
    start = cut
    previous = at
  }

  parts.push(block[start..])
  parts
}

fn text_of(pieces: [Piece]) -> Text {
  pieces.map(piece => piece.text[..]).filter(text => not text.is_empty()).join(" ")
}

fn add_note(edit notes: List<Note>, pieces: [Piece]) {
  text = text_of(pieces)
  if not text.is_empty() {
    notes.push(Note { text, lines: pieces.map(piece => piece.place) })
  }
}
