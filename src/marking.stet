// Each line is searched for totals before anything is known of the page's tables, so that where a
// total stands can't hide it from the last check.
part of rows

// A line, with the totals that it prints.
data Marked { line: Line, headings: List<Heading>, totals: List<Printed>, is_ignored: Bool }

// An amount that's printed with the label of a balance or a total. If it has a carried-forward
// label as well as another, its kind is `carried`.
pub data Labelled { line: Int, kind: Kind, figure: Figure }

fn mark(page: [Line], labels: Labels) -> List<Marked> {
  claim result.size == page.size
  claim every index, line in page {
    result[index].line == line
      and if is_searched(line) { result[index].totals == totals.find_all(page, index, labels) }
  }

  var all = List<Marked>(), is_value_line = false
  for index, line in page {
    headings = geometry.headings_on(line)
    is_advertising = line.starts_with(:ignore)
    printed = if is_advertising or not headings.is_empty() {
      List<Printed>()
    } else {
      totals.find_all(page, index, labels)
    }

    is_ignored = is_advertising or is_value_line
    is_value_line = printed.any(total => total.uses_next_line)
    all.push(Marked { line, headings, totals: printed, is_ignored })
  }

  all
}

// A line of column headings has no amounts, and its "Closing balance" is the name of a column.
pub fn is_searched(line: Line) -> Bool {
  geometry.headings_on(line).is_empty() and not line.starts_with(:ignore)
}

// Which of the amounts that follow a label it's about.
spec fn is_about(total: Printed, at: Int) -> Bool {
  match total.kind {
    :total | :page_total | :subtotal => true
    :debit_total | :credit_total => at == 0
    else => at == total.figures.size - 1
  }
}

// The list has each amount that this total's label is about.
spec fn lists(labelled: [Labelled], number: Int, total: Printed, beside: [Printed]) -> Bool {
  every at, word in total.figures {
    if word.figure is some(figure) and is_about(total, at) {
      any one in labelled {
        one.line == number
          and one.figure == figure
          and (one.kind == total.kind
            or (one.kind is :carried and any other in beside {
              other.kind is :carried and other.figures == total.figures
            }))
      }
    }
  }
}

// A sum below the end of the tables may be that of some other list, so it's left out.
fn labelled_on(page: [Marked]) -> List<Labelled> {
  claim every index, marked in page {
    every total in marked.totals {
      lists(result, marked.line.number, total, marked.totals)
        or (totals.is_sum(total.kind) and any above in page[..index] { above.ends_table() })
    }
  }

  var all = List<Labelled>(), has_ended = false
  for index, marked in page {
    invariant has_ended == any above in page[..index] { above.ends_table() }

    all.append(marked.labelled(has_sums: not has_ended))
    has_ended = has_ended or marked.ends_table()
  }

  all
}

fn Marked.labelled(self, has_sums: Bool) -> List<Labelled> {
  claim every total in @totals {
    if has_sums or not totals.is_sum(total.kind) { lists(result, @line.number, total, @totals) }
  }

  var all = List<Labelled>()
  for total in @totals {
    if has_sums or not totals.is_sum(total.kind) { all.append(@amounts_of(total)) }
  }

  all
}

fn Marked.amounts_of(self, total: Printed) -> List<Labelled> {
  claim lists(result, @line.number, total, @totals)

  kind: Kind = if @is_carried(total) { :carried } else { total.kind }
  var all = List<Labelled>()
  for at, word in total.figures {
    if word.figure is some(figure) and totals.is_value(total.kind, at, total.figures.size) {
      all.push(Labelled { line: @line.number, kind, figure })
    }
  }

  all
}

// Returns each carried-forward line, and any line that has its amount.
fn carried_lines_on(page: [Marked]) -> List<Int> {
  claim every index, marked in page {
    every total in marked.totals {
      if total.kind is :carried {
        result.has(marked.line.number)
          and if total.uses_next_line and page.get(index + 1) is some(next) {
            result.has(next.line.number)
          }
      }
    }
  }

  var numbers = List<Int>()
  for index, marked in page {
    for total in marked.totals {
      if total.kind is not :carried { continue }
      numbers.push_unique(marked.line.number)
      if total.uses_next_line and page.get(index + 1) is some(next) {
        numbers.push(next.line.number)
      }
    }
  }

  numbers
}
