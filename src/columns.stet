// Groups a table's amounts into columns, and lists every way that those columns could be read.
import ./figures { Figure, Mark }
import ./geometry { Heading }
import ./labels { Kind }
import ./ledger { Measure, Money }
import ./rows { Row }
import ./words { Span, Word }

pub type Side = debit | credit | either

// The amount of an entry, and which of its row's words that is.
pub data Movement { word: Size, magnitude: Money, side: Side, is_inferred: Bool }

// What a row says, if its columns are read in one way.
pub data Meaning {
  movement: Movement? = none,
  stated: List<(Measure, Money)> = [],
  quoted: List<Size> = [],  // The amounts that are part of the description.
}

// A signed column has both debits and credits, and is its table's only column of either.
type Role = debit | credit | signed | balance | text

data Column {
  span: Span,
  edges: List<Int> = [],
  marks: List<Mark> = [],
  // It has two amounts from one row, so it's several columns run together.
  is_tangled: Bool = false,
}

// With more unclear columns than a table would have, its amounts are just out of line.
const max_unclear_columns = 4

// The more signs one total has to settle, the likelier it is to match a misread page by chance.
const max_unsigned_run = 10

// Returns the possible readings, each of which has a meaning for every row.
pub fn readings(headings: [Heading], rows: [Row]) -> List<List<Meaning>> {
  columns = columns_of(rows)
  headed = columns.map(column => heading_over(column, columns, headings))
  options = List.filled_by(columns.size, at => roles_for(columns, at, headed[at], headings, rows))

  var all = List<List<Meaning>>(), unclear = List<Column>()
  for at, column in columns {
    if headed[at] is none and options[at] != [Role.text] { unclear.push(column) }
  }

  if unclear.size <= max_unclear_columns and not unclear.any(column => column.is_tangled) {
    for roles in combinations(options) {
      if not is_sensible(roles, columns, headed) { continue }
      all.push(read_rows(rows, row => by_column(row, columns, roles, options)) else continue)
    }
  }

  is_ragged = all.is_empty() or unclear.any(column => column.edges.size > 1)
  if is_ragged and read_rows(rows, by_order) is some(reading) { all.push(reading) }
  all
}

// A carried-forward line's only amount is the balance, wherever it's printed.
fn is_lone_balance(row: Row) -> Bool { row.kind is :carried and row.words.size == 1 }

fn columns_of(rows: [Row]) -> List<Column> {
  var cells = List<(Span, Mark)>()
  for row in rows {
    if is_lone_balance(row) { continue }
    for word in row.words {
      if word.figure is some(figure) {
        cells.push((Span { start: word.span.start, end: word.edge() }, figure.mark))
      }
    }
  }

  cells.sort_by_int(((span, _)) => span.start)
  var columns = List<Column>()
  for (span, mark) in cells {
    if not (columns.last() is some(last) and last.span.overlaps(span)) {
      columns.push(Column { span })
    }

    edit column = columns[columns.size - 1]
    column.span.end = max(column.span.end, span.end)
    column.edges.push_unique(span.end)
    column.marks.push_unique(mark)
  }

  for edit column in columns {
    span = column.span
    column.is_tangled = rows.any(
      row => row.words.count(word => word.figure is not none and word.span.overlaps(span)) > 1
    )
  }

  columns
}

// A heading is clear if it's squarely over this column, and over no other.
fn heading_over(column: Column, columns: [Column], headings: [Heading]) -> Kind? {
  [heading] = headings.filter(heading => heading.is_money() and heading.span.overlaps(column.span))
    else return none
  if columns.count(other => other.span.overlaps(heading.span)) > 1 { return none }
  common = min(heading.span.end, column.span.end) - max(heading.span.start, column.span.start)
  narrower = min(heading.span.end - heading.span.start, column.span.end - column.span.start)
  if common * 2 > narrower { heading.kind } else { none }
}

fn roles_for(
  columns: [Column],
  at: Size,
  headed: Kind?,
  headings: [Heading],
  rows: [Row],
) -> List<Role> {
  match headed {
    some(:debit_column) => return [:debit]
    some(:credit_column) => return [:credit]
    some(:balance_column) => return [:balance]
    some(:amount_column) => return [:debit, :credit, :signed]
    else => {}
  }

  // The last column is never text, or a wrong running balance could be passed over as that.
  if at == columns.size - 1 { return [:balance, :debit, :credit, :signed] }

  span = columns[at].span
  first_heading = headings.first_where(heading => heading.is_money())
  is_before_headings = first_heading is some(first) and span.end <= first.span.start
  is_among_text =
    rows.any(row => row.words.any(word => word.figure is none and word.span.overlaps(span)))
  if is_before_headings and is_among_text { return [:text] }
  if is_before_headings or is_among_text {
    [:debit, :credit, :signed, :text]
  } else {
    [:debit, :credit, :signed]
  }
}

fn combinations(options: [List<Role>]) -> List<List<Role>> {
  var all: List<List<Role>> = [[]]
  for roles in options {
    all = all.flat_map(chosen => roles.map(role => chosen + [role]))
  }

  all
}

fn is_sensible(roles: [Role], columns: [Column], headed: [Kind?]) -> Bool {
  if roles.count(role => role is :balance) > 1 { return false }
  if roles.count(is_movement) > 1 { return not roles.has(:signed) }

  // Where a lone column has signs, they decide, unless its heading has.
  lone = roles.find_where(is_movement) else return true
  roles[lone] is :signed
    or columns[lone].marks == [Mark.unmarked]
    or headed[lone] is some(:debit_column | :credit_column)
}

fn is_movement(role: Role) -> Bool { role is :debit | :credit | :signed }

fn read_rows(rows: [Row], read_row: fn(Row) -> Meaning?) -> List<Meaning>? {
  var meanings = List<Meaning>(), unsigned_run = 0
  for row in rows {
    meaning = if is_lone_balance(row) {
      Meaning { stated: [(:balance, (try row.words[0].figure).signed())] }
    } else {
      try read_row(row)
    }

    if meaning.movement?.side == :either { unsigned_run += 1 }
    if unsigned_run > max_unsigned_run { return none }
    if not meaning.stated.is_empty() { unsigned_run = 0 }
    meanings.push(meaning)
  }

  meanings
}

fn by_column(row: Row, columns: [Column], roles: [Role], options: [List<Role>]) -> Meaning? {
  var meaning = Meaning {}, has_doubtful_quote = false
  for index, word in row.words {
    figure = word.figure else continue
    at = columns.find_last_where(column => column.span.start <= word.span.start)
      else panic("every amount is in a column")
    role = roles[at]
    side = side_of(figure.mark, role, columns[at].marks)
    if role is :balance {
      if meaning.stated.any(((measure, _)) => measure is :balance) { return none }
      meaning.stated.push((:balance, figure.signed()))
    } else if row.kind is not :item {
      meaning.stated.push(try sum_of(figure, role, side))
    } else if role is :text {
      meaning.quoted.push(index)
      has_doubtful_quote = has_doubtful_quote or options[at].size > 1
    } else if meaning.movement is none or meaning.movement?.magnitude == 0 {
      is_inferred = options[at].size > 1
        and figure.mark is :unmarked
        and (role is not :signed or side is :either)
      meaning.movement = Movement { word: index, magnitude: figure.magnitude, side, is_inferred }
    } else if figure.magnitude != 0 {
      return none  // An unused column may hold 0.00, but an entry has just one amount.
    }
  }

  // Taking a dated line's only amount for text could drop entries that cancel out.
  if has_doubtful_quote and row.date is not none and meaning.movement is none {
    none
  } else {
    meaning
  }
}

fn side_of(mark: Mark, role: Role, column_marks: [Mark]) -> Side {
  match mark {
    :debit => :debit
    :credit => :credit
    // Among plain debits, a minus reverses one.
    :minus => if role is :debit and column_marks.has(:unmarked) { :credit } else { :debit }
    :unmarked => if role is :debit {
      :debit
    } else if role is :credit {
      :credit
    } else {
      unmarked_side(column_marks)
    }
  }
}

// A column that marks only its debits leaves its credits plain, and the other way around.
fn unmarked_side(column_marks: [Mark]) -> Side {
  marks_debits = column_marks.has(:minus) or column_marks.has(:debit)
  if marks_debits == column_marks.has(:credit) {
    :either
  } else if marks_debits {
    :credit
  } else {
    :debit
  }
}

fn sum_of(figure: Figure, role: Role, side: Side) -> (Measure, Money)? {
  match role {
    :debit => (:debits, figure.magnitude)
    :credit => (:credits, figure.magnitude)
    :signed => (:net, if side is :debit { -figure.magnitude } else { figure.magnitude })
    :balance | :text => none
  }
}

// Where amounts aren't in columns, an entry's amount comes first, and then any balance.
fn by_order(row: Row) -> Meaning? {
  amounts = row.words.filter_map(word => word.figure)
  first = amounts.first() else return Meaning {}
  var meaning = Meaning {}, balance_at = 1
  if row.kind is :item {
    word = try row.words.find_where(word => word.figure is not none)
    side = side_of(first.mark, :signed, [])
    meaning.movement = Movement {
      word,
      magnitude: first.magnitude,
      side,
      is_inferred: side is :either,
    }
  } else {
    meaning.stated = [(:debits, first.magnitude), (:credits, (try amounts.get(1)).magnitude)]
    balance_at = 2
  }

  if amounts.size > balance_at + 1 { return none }
  if amounts.get(balance_at) is some(balance) { meaning.stated.push((:balance, balance.signed())) }
  meaning
}
