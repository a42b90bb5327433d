// Groups a table's amounts into columns, and lists every way that those columns could be read.
import ./figures { Figure, Mark }
import ./geometry { Heading }
import ./labels { Kind }
import ./ledger { Measure, Money }
import ./rows { Row }
import ./sums { OpenAmount }
import ./words { Span, Word }

pub type Side = debit | credit | either

// The amount of an entry, and which of its row's words that is.
pub data Movement { word: Size, magnitude: Money, side: Side, is_inferred: Bool }

// What a row says, if its columns are read in one way.
pub data Meaning {
  movement: Movement? = none,
  stated: List<(Measure, Money)> = [],
  open: List<OpenAmount> = [],
  quoted: List<Size> = [],  // The amounts that are part of the description.
}

// A signed column has both debits and credits, and is its table's only column of either.
type Role = debit | credit | signed | balance | text

data Column {
  span: Span,
  edges: List<Int> = [],
  marks: List<Mark> = [],
  // It has two amounts from one row, so it's several columns run together.
  is_tangled: Bool = false,
  heading: Heading? = none,  // Only a clear one counts.
}

// With more unclear columns than a table would have, its amounts are just out of line.
const max_unclear_columns = 4

// The more signs one total has to settle, the likelier it is to match a misread page by chance.
const max_unsigned_run = 10

// Returns the possible readings, each of which has a meaning for every row.
pub fn readings(headings: [Heading], rows: [Row]) -> List<List<Meaning>> {
  columns = columns_of(headings, rows)
  headed = columns.map(column => column.heading?.kind)
  options = List.filled_by(columns.size, at => roles_for(columns, at, headed[at], headings, rows))

  var all = List<List<Meaning>>(), unclear = List<Column>()
  for at, column in columns {
    if headed[at] is none and options[at] != [Role.text] { unclear.push(column) }
  }

  if unclear.size <= max_unclear_columns and not unclear.any(column => column.is_tangled) {
    for roles in combinations(options) {
      if not is_sensible(roles, columns, headed) { continue }
      all.push(
        read_rows(headings, rows, row => by_column(row, columns, roles, options)) else continue
      )
    }
  }

  is_ragged = all.is_empty() or unclear.any(column => column.edges.size > 1)
  if is_ragged and read_rows(headings, rows, row => by_order(row, columns)) is some(reading) {
    all.push(reading)
  }

  all
}

// A carried-forward line's only amount is the balance, wherever it's printed.
fn is_lone_balance(row: Row) -> Bool { row.kind is :carried and row.words.size == 1 }

fn is_balance(row: Row) -> Bool { row.kind is :carried | :balance }

// A total that's out of line mustn't make a heading unclear, so it only joins the columns that
// the entries and the headings give. With no headings, a balance's row gives columns too.
fn columns_of(headings: [Heading], rows: [Row]) -> List<Column> {
  var leading = List<Size>(), joining = List<Word>()
  for index, row in rows {
    if is_lone_balance(row) { continue }
    if row.kind is :item or (is_balance(row) and headings.is_empty()) {
      leading.push(index)
    } else {
      joining.extend(row.words)
    }
  }

  var columns = grouped(rows, leading)
  for heading in headings {
    if heading.is_money()
        and not columns.any(column => column.span.overlaps(heading.span))
        and joining.any(word => is_square(digits_of(word), heading.span)) {
      columns.push(Column { span: heading.span })
    }
  }

  columns.sort_by_int(column => column.span.start)
  for at in 0..columns.size {
    columns[at].heading = heading_over(columns[at], columns, headings)
  }

  for word in joining {
    if column_of(word, columns) is some(at) and word.figure is some(figure) {
      columns[at].edges.push_unique(word.edge())
      columns[at].marks.push_unique(figure.mark)
    }
  }

  columns
}

// Returns the columns that the amounts of the chosen rows make.
fn grouped(rows: [Row], chosen: [Size]) -> List<Column> {
  var cells = List<(Span, Mark)>()
  for index in chosen {
    for word in rows[index].words {
      if word.figure is some(figure) { cells.push((digits_of(word), figure.mark)) }
    }
  }

  cells.sort_by_int(((span, _)) => span.start)
  var columns = List<Column>()
  for (span, mark) in cells {
    if not (columns.last() is some(last) and last.span.overlaps(span)) {
      columns.push(Column { span })
    }

    edit column = columns[columns.size - 1]
    column.span.end = max(column.span.end, span.end)
    column.edges.push_unique(span.end)
    column.marks.push_unique(mark)
  }

  for edit column in columns {
    span = column.span
    column.is_tangled = chosen.any(
      index => rows[index].words.count(word => word.figure is not none and word.span.overlaps(span))
        > 1
    )
  }

  columns
}

fn digits_of(amount: Word) -> Span { Span { start: amount.span.start, end: amount.edge() } }

// Returns true if the two share more than half of the narrower one.
fn is_square(one: Span, other: Span) -> Bool {
  common = min(one.end, other.end) - max(one.start, other.start)
  common * 2 > min(one.end - one.start, other.end - other.start)
}

// Returns the column that the amount is squarely in, or squarely under the heading of.
fn column_of(amount: Word, columns: [Column]) -> Size? {
  digits = digits_of(amount)
  columns.find_last_where(column => {
    is_square(digits, column.span)
      or (column.heading is some(over) and is_square(digits, over.span))
  })
}

// A heading is clear if it's squarely over this column, and over no other.
fn heading_over(column: Column, columns: [Column], headings: [Heading]) -> Heading? {
  [heading] = headings.filter(heading => heading.is_money() and heading.span.overlaps(column.span))
    else return none
  if columns.count(other => other.span.overlaps(heading.span)) > 1 { return none }
  if is_square(heading.span, column.span) { heading } else { none }
}

// The role that a heading leaves no doubt about.
table role_under(heading: Kind?) -> Role? {
  some(:debit_column)   => :debit
  some(:credit_column)  => :credit
  some(:balance_column) => :balance
  else                  => none
}

fn roles_for(
  columns: [Column],
  at: Size,
  headed: Kind?,
  headings: [Heading],
  rows: [Row],
) -> List<Role> {
  if role_under(headed) is some(role) { return [role] }
  if headed is some(:amount_column) { return [:debit, :credit, :signed] }

  // The last column is never text, or a wrong running balance could be passed over as that.
  if at == columns.size - 1 { return [:balance, :debit, :credit, :signed] }

  span = columns[at].span
  first_heading = headings.first_where(heading => heading.is_money())
  is_before_headings = first_heading is some(first) and span.end <= first.span.start
  is_among_text =
    rows.any(row => row.words.any(word => word.figure is none and word.span.overlaps(span)))
  if is_before_headings and is_among_text { return [:text] }
  if is_before_headings or is_among_text {
    [:debit, :credit, :signed, :text]
  } else {
    [:debit, :credit, :signed]
  }
}

fn combinations(options: [List<Role>]) -> List<List<Role>> {
  var all: List<List<Role>> = [[]]
  for roles in options {
    all = all.flat_map(chosen => roles.map(role => chosen + [role]))
  }

  all
}

fn is_sensible(roles: [Role], columns: [Column], headed: [Kind?]) -> Bool {
  if roles.count(role => role is :balance) > 1 { return false }
  if roles.count(is_movement) > 1 { return not roles.has(:signed) }

  // Where a lone column has signs, they decide, unless its heading has.
  lone = roles.find_where(is_movement) else return true
  roles[lone] is :signed
    or columns[lone].marks == [Mark.unmarked]
    or headed[lone] is some(:debit_column | :credit_column)
}

fn is_movement(role: Role) -> Bool { role is :debit | :credit | :signed }

fn read_rows(headings: [Heading], rows: [Row], read_row: fn(Row) -> Meaning?) -> List<Meaning>? {
  var meanings = List<Meaning>(), unsigned_run = 0
  for row in rows {
    var meaning = if is_lone_balance(row) {
      Meaning { stated: [(:balance, (try row.words[0].figure).signed())] }
    } else {
      try read_row(row)
    }

    if edit meaning.movement is some(movement)
        and flush_side(row.words[movement.word], headings) is some(side) {
      movement.side = side
      movement.is_inferred = false
    }

    if meaning.movement?.side == :either { unsigned_run += 1 }
    if unsigned_run > max_unsigned_run { return none }
    if not meaning.stated.is_empty() or not meaning.open.is_empty() { unsigned_run = 0 }
    meanings.push(meaning)
  }

  meanings
}

// A heading is clear for a plain amount that ends just where it does, even if other amounts have
// run its column into the next.
fn flush_side(amount: Word, headings: [Heading]) -> Side? {
  if amount.figure?.mark != :unmarked { return none }
  edge = amount.edge()
  role = try role_under(headings.first_where(heading => heading.span.end == edge)?.kind)
  if role is :balance { none } else { side_of(:unmarked, role, []) }
}

fn by_column(row: Row, columns: [Column], roles: [Role], options: [List<Role>]) -> Meaning? {
  if row.kind is not :item {
    return read_totals(row, columns, at => if options[at] == [Role.text] {
      none
    } else {
      roles[at]
    })
  }

  var meaning = Meaning {}, has_doubtful_quote = false
  for index, word in row.words {
    figure = word.figure else continue
    at = columns.find_last_where(column => column.span.start <= word.span.start)
      else panic("every amount is in a column")
    role = roles[at]
    side = side_of(figure.mark, role, columns[at].marks)
    if role is :balance {
      if meaning.stated.any(((measure, _)) => measure is :balance) { return none }
      meaning.stated.push((:balance, figure.signed()))
    } else if role is :text {
      meaning.quoted.push(index)
      has_doubtful_quote = has_doubtful_quote or options[at].size > 1
    } else if meaning.movement is none or meaning.movement?.magnitude == 0 {
      is_inferred = options[at].size > 1
        and figure.mark is :unmarked
        and (role is not :signed or side is :either)
      meaning.movement = Movement { word: index, magnitude: figure.magnitude, side, is_inferred }
    } else if figure.magnitude != 0 {
      return none  // An unused column may hold 0.00, but an entry has just one amount.
    }
  }

  // Taking a dated line's only amount for text could drop entries that cancel out.
  if has_doubtful_quote and row.date is not none and meaning.movement is none {
    none
  } else {
    meaning
  }
}

fn side_of(mark: Mark, role: Role, column_marks: [Mark]) -> Side {
  match mark {
    :debit => :debit
    :credit => :credit
    // Among plain debits, a minus reverses one.
    :minus => if role is :debit and column_marks.has(:unmarked) { :credit } else { :debit }
    :unmarked => if role is :debit {
      :debit
    } else if role is :credit {
      :credit
    } else {
      unmarked_side(column_marks)
    }
  }
}

// A column that marks only its debits leaves its credits plain, and the other way around.
fn unmarked_side(column_marks: [Mark]) -> Side {
  marks_debits = column_marks.has(:minus) or column_marks.has(:debit)
  if marks_debits == column_marks.has(:credit) {
    :either
  } else if marks_debits {
    :credit
  } else {
    :debit
  }
}

// Reads a row that isn't an item, given the role of each column that has one.
fn read_totals(row: Row, columns: [Column], role_at: fn(Size) -> Role?) -> Meaning? {
  // If the row is out of line, its amounts may be in columns by chance, so only headings count.
  filled = Set.of(row.words.filter_map(word => column_of(word, columns))).size
  is_in_line = filled == row.words.size
  var meaning = Meaning { open: row.open }
  for word in row.words {
    figure = word.figure else continue
    if column_of(word, columns) is some(at)
        and (if is_in_line { role_at(at) } else { columns[at].sure_role() }) is some(role) {
      meaning.stated.push(try total_of(figure, role, side_of(figure.mark, role, columns[at].marks)))
    } else {
      meaning.open.push(OpenAmount { figure })
    }
  }

  if not is_balance(row) or filled > 0 { return meaning }

  // With none of its amounts in a column, a balance's row has them in the usual order.
  order: [Measure] = [:debits, :credits, :balance]
  if meaning.open.size > order.size { return none }
  Meaning {
    stated: List.filled_by(
      meaning.open.size,
      at => (order[at], meaning.open[at].figure.value_as(order[at])),
    ),
  }
}

fn total_of(figure: Figure, role: Role, side: Side) -> (Measure, Money)? {
  match role {
    :debit => (:debits, figure.magnitude)
    :credit => (:credits, figure.magnitude)
    :signed => (:net, if side is :debit { -figure.magnitude } else { figure.magnitude })
    :balance => (:balance, figure.signed())
    :text => none
  }
}

// Where amounts aren't in columns, an entry's amount comes first, and then any balance. Those that
// are under a clear heading still mean what it says.
fn by_order(row: Row, columns: [Column]) -> Meaning? {
  if row.kind is not :item {
    return read_totals(row, columns, at => columns[at].sure_role())
  }

  var meaning = Meaning {}
  for index, word in row.words {
    figure = word.figure else continue
    column = columns[column_of(word, columns) else panic("every amount is in a column")]
    role = column.sure_role() else (if meaning.movement is none { :signed } else { :balance })
    if not meaning.stated.is_empty() { return none }
    if role is :balance {
      meaning.stated.push((:balance, figure.signed()))
      continue
    }

    if meaning.movement is not none { return none }
    side = side_of(figure.mark, role, if role is :signed { [] } else { column.marks })
    meaning.movement = Movement {
      word: index,
      magnitude: figure.magnitude,
      side,
      is_inferred: side is :either,
    }
  }

  meaning
}

fn Column.sure_role(self) -> Role? {
  if @is_tangled { none } else { role_under(@heading?.kind) }
}
