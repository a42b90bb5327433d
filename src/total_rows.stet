// A balance or a total may be a row of its table, a loose total or a summary of the statement.
part of rows

// Returns what the line does to the table, if anything.
fn Contents.add_totals(
  edit self,
  section: Section,
  at: Size,
  state: State,
  edit open: OpenTable,
) -> Event? {
  (marked, shape) = (section.lines[at], section.shape)
  line = marked.line
  var event: Event? = none
  for index, total in marked.totals {
    row = Row {
      line: line.number,
      kind: :carried,
      date: date_of(line, shape),
      words: total.figures,
      period: total.period,
      has_closing_label: line.has_label(:closing),
      has_unread_mark: total.has_unread_mark,
    }

    match total.kind {
      :carried if marked.is_carried_row(index, state) => {
        event = carried_event(open.rows, section.goes_on_below(at))
        @add_row(line, total, row, edit open.rows)
      }
      :carried => if state is :inside or not marked.is_balance(total) {
        @add_loose_total(line, total, row)
      }
      :total | :page_total | :subtotal => @add_sum(line, total, row, shape, state, edit open.rows)
      :opening | :closing => if state is not :inside or not marked.is_carried(total) {
        @add_balance(line, total, row, state, edit open.rows)
      }
      else => @add_summary(line, total, total.figures.first())
    }
  }

  @outside.push(line)
  open.follows_item = false
  if marked.has_total(:closing) and not marked.has_total(:carried) { :closing } else { event }
}

// An amount can have a carried-forward label and a balance's label too, as "Balance brought
// forward" may. It's the first kind inside a table, and the second anywhere else.
fn Marked.is_balance(self, carried: Printed) -> Bool {
  @has_balance()
    and @totals.any(other => totals.is_summary(other.kind) and other.figures == carried.figures)
}

// Only a line's first carried-forward amount can be a row, and none in a summary of balances.
fn Marked.is_carried_row(self, index: Size, state: State) -> Bool {
  (state is :inside or not @has_balance())
    and not @totals[..index].any(other => other.kind is :carried)
}

fn Marked.has_balance(self) -> Bool { @has_total(:opening) or @has_total(:closing) }

// With only text above it, a line that more of the table follows brings its balance forward.
fn carried_event(above: [Row], table_goes_on: Bool) -> Event {
  is_brought = above.is_empty() or (table_goes_on and above.all(is_only_text))
  if is_brought { :brought_forward } else { :carried_forward }
}

fn is_only_text(row: Row) -> Bool {
  row.kind is :item | :carried and row.date is none and row.words.all(word => word.figure is none)
}

fn Contents.add_row(edit self, line: Line, total: Printed, take row: Row, edit rows: List<Row>) {
  rows.push(row)
  if total.is_damaged { @mark_damaged(line) }
}

fn Contents.add_sum(
  edit self,
  line: Line,
  total: Printed,
  row: Row,
  shape: Geometry,
  state: State,
  edit rows: List<Row>,
) {
  if state is :ended and adds_up(total, @listed) { return }
  if state is :above | :ended {
    @add_loose_total(line, total, sum_row(row, total, _ => false))
  } else {
    sum = sum_row(row, total, word => word.starts_cell or shape.is_on_edge(word))
    @add_row(line, total, sum, edit rows)
  }
}

fn Contents.add_balance(
  edit self,
  line: Line,
  total: Printed,
  row: Row,
  state: State,
  edit rows: List<Row>,
) {
  if total.figures.size > 1 and state is :inside | :paused {
    rows.push(Row { ..row, kind: :balance })
  }

  if total.has_unread_mark { @mark_damaged(line) }
  @add_summary(line, total, total.figures.last())
}

// An amount that has words before it is left open, unless it could be in a column and has no label.
fn sum_row(row: Row, total: Printed, could_be_in_column: fn(Word) -> Bool) -> Row {
  var sum = Row {
    ..row,
    kind: RowKind.from_name(total.kind.name) else panic("each sum is a kind of row"),
    words: copy total.figures[..total.figures.size - total.later.size],
  }

  for one in total.later {
    if one.measure is none and could_be_in_column(one.word) {
      sum.words.push(one.word)
    } else if one.word.figure is some(figure) {
      sum.open.push(OpenAmount { figure, measure: one.measure })
    }
  }

  sum
}

// Returns true if each of the total's amounts is the sum of those listed above it, or of them all.
fn adds_up(total: Printed, listed: [Word]) -> Bool {
  total.figures.any(word => word.figure?.magnitude != 0) and total.figures.all(word => {
    is_sum_of(word, listed)
      or is_sum_of(word, listed.filter(above => above.span.overlaps(word.span)))
  })
}

fn is_sum_of(word: Word, amounts: [Word]) -> Bool {
  var tally = Tally {}
  for figure in amounts.filter_map(amount => amount.figure) { tally = tally.plus(figure.signed()) }
  net = tally.credits - tally.debits
  word.figure is some(printed) and i128(printed.magnitude.units) == max(net, -net)
}

// Outside a table, a label with no amount may be a title, such as "Totals for January 1999".
fn Contents.add_loose_total(edit self, line: Line, total: Printed, row: Row) {
  has_amounts = total.uses_next_line or not total.figures.is_empty()
  if (has_amounts and total.is_damaged) or line.words.any(word => word.is_damaged_amount()) {
    @mark_damaged(line)
  }

  if not total.figures.is_empty() { @loose_totals.push(row) }
}

fn Contents.add_summary(edit self, line: Line, total: Printed, word: Word?) {
  if total.is_damaged { @mark_damaged(line) }
  figure = word?.figure else return
  @summaries.push(Summary {
    kind: total.kind,
    line: line.number,
    amount: if total.kind is :opening | :closing { figure.signed() } else { figure.magnitude },
    date: total.period?.end,
  })
}
