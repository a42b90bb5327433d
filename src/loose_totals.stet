// Outside a table, no column says what a total's amounts add up, and it may be a summary of the
// entries below it. So it has to be right in one of the ways that its label allows.
import ./body { Body }
import ./ledger { Measure, Money, Place, Tally, Total }
import ./problems { Problem }
import ./rows { Row, RowKind }
import ./settle { Settled }

// What the amounts of one row may be, from the left.
const layouts: List<List<Measure>> = [
  [],
  [:debits],
  [:credits],
  [:net],
  [:balance],
  [:debits, :credits],
  [:credits, :debits],
  [:debits, :balance],
  [:credits, :balance],
  [:net, :balance],
  [:debits, :credits, :balance],
  [:credits, :debits, :balance],
]

// Where the entries' amounts and the subtotals are printed, in order.
data Landmarks { amounts: List<Place> = [], subtotals: List<Place> = [] }

// Returns a reading of each that the entries reproduce, or else its likeliest one, which the last
// check then refuses.
pub fn read(whole: Body, opening: Money, settled: Settled) -> List<Total> {
  if whole.loose_totals.is_empty() { return [] }
  landmarks = landmarks_of(whole, settled)
  tallies = ledger.running_tallies(settled.amounts)
  whole.loose_totals.flat_map(((place, row)) => {
    all = landmarks.runs_for(place, row.kind).flat_map(((first, end)) => {
      open = row.open.map(amount => amount.reading(opening, tallies[first], tallies[end]))
      readings(row).map(stated => {
        (stated + copy open).map(((measure, printed)) => Total {
          place,
          measure,
          first,
          end,
          printed,
        })
      })
    })

    chosen =
      all.find_where(reading => reading.all(total => is_right(total, opening, tallies))) else 0
    copy all.get(chosen) else fail Problem.unreadable_columns(place)
  })
}

fn is_right(total: Total, opening: Money, tallies: [Tally]) -> Bool {
  ledger.expected_cents(total.measure, opening, tallies[total.first], tallies[total.end])
    == total.printed.units
}

fn landmarks_of(whole: Body, settled: Settled) -> Landmarks {
  var landmarks = Landmarks {}
  for index, row in whole.rows {
    if settled.meanings[index].movement is not none { landmarks.amounts.push(whole.place(index)) }
    if row.kind is :subtotal { landmarks.subtotals.push(whole.place(index)) }
  }

  for (place, row) in whole.loose_totals {
    if row.kind is :subtotal { landmarks.subtotals.push(place) }
  }

  landmarks.subtotals.sort()
  landmarks
}

fn Landmarks.entries_above(self, place: Place) -> Size {
  @amounts.partition_point(amount => amount < place)
}

// Returns each run of entries that the row may be about, as its first index and its end.
fn Landmarks.runs_for(self, place: Place, kind: RowKind) -> List<(Size, Size)> {
  here = @entries_above(place)
  page_start = @entries_above(Place { page: place.page, line: 0 })
  page_end = @entries_above(Place { page: place.page + 1, line: 0 })
  leads_page = here == page_start
  match kind {
    :total if leads_page => [(0, @amounts.size), (0, page_end), (0, here)]
    :total => [(0, here)]
    :page_total => [(page_start, page_end), (page_start, here)]
    :subtotal => {
      at = @subtotals.partition_point(other => other < place)
      previous = @subtotals[..at].last().map(other => @entries_above(other)) else 0
      next =
        @subtotals[at..].first_where(other => other > place).map(other => @entries_above(other))
      if leads_page {
        [(here, next else @amounts.size), (previous, here)]
      } else {
        [(previous, here)]
      }
    }
    :carried => [(0, page_end), (0, page_start), (0, @amounts.size), (0, 0), (0, here)]
    :item | :balance => panic("these are only rows of a table")
  }
}

fn readings(row: Row) -> List<List<(Measure, Money)>> {
  amounts = row.words.filter_map(word => word.figure)
  fitting = layouts.filter(layout => {
    layout.size == amounts.size
      and (row.kind is not :carried or layout.size > 1 or layout[0] is :balance)
  })

  fitting.map(
    layout => List.filled_by(layout.size, at => (layout[at], amounts[at].value_as(layout[at])))
  )
}
