// Chooses among the readings of a statement's columns, by trying each against the printed totals.
import ./body { Body, Layout }
import ./columns { Meaning, Movement }
import ./labels { Kind }
import ./ledger { Measure, Money, Place, Tally, Total }
import ./problems { Problem }
import ./rows { RowKind }

// A statement with more open possibilities than this is too unclear to trust a match.
const max_candidates = 4096

// Each row's meaning, with no side left open, and every printed figure that the entries must match.
pub data Settled { meanings: List<Meaning>, amounts: List<Money>, totals: List<Total> }

// A number of entries from the statement's start, and what they add up to.
data Position { count: Size = 0, tally: Tally = Tally {} }

data Progress {
  now: Position = Position {},
  page_start: Position = Position {},
  last_subtotal: Position = Position {},
  page: Int = 1,
}

// One way to read the rows so far that agrees with every figure printed so far.
data Candidate {
  progress: Progress = Progress {},
  outcome: Int = 0,  // Equal for two candidates just when they've made the same entries.
  last_choice: Size? = none,
  reading: Size = 0,
}

// Candidates share the choices that they have in common, so that a new one costs nothing to make.
data Choice { previous: Size?, picked: Size }

type Search {
  opening: Money,
  candidates: List<Candidate> = [Candidate {}],
  choices: List<Choice> = [],
  outcome_count: Int = 0,
}

// The two choices for an amount that could be on either side.
const open_sides: List<columns.Side> = [:debit, :credit]

// Each table is settled by itself, since a page that looks like the one before it may still have
// its columns the other way around.
pub fn settle(body: Body, opening: Money) -> Settled {
  var search = Search { opening }, all_readings = List<List<List<Meaning>>>()
  for layout in body.layouts {
    readings = columns.readings(layout.headings, body.rows[layout.first..layout.end])
    if readings.is_empty() { fail Problem.unreadable_columns(body.place(layout.first)) }
    search.try_readings(body, layout, readings)
    all_readings.push(readings)
  }

  search.keep_matching(candidate => {
    // An opening balance covers no entries, so it can't tell candidates apart.
    totals = summary_totals(body, candidate.progress.now.count)
    totals
      .filter(total => total.end == candidate.progress.now.count)
      .map(total => (total, Tally {}))
  })

  [winner] = search.candidates else fail Problem.ambiguous_columns
  replay(body, opening, all_readings, search.picks_of(winner))
}

fn Search.try_readings(edit self, body: Body, layout: Layout, readings: [List<Meaning>]) {
  for candidate in replace(edit @candidates, []) {
    for reading in 0..readings.size {
      @candidates.push(Candidate { ..@choose(candidate, reading), reading })
    }
  }

  opening = @opening
  for row in layout.first..layout.end {
    @add_row(body.row_pages[row], reading => readings[reading][row - layout.first].movement)
    @keep_matching(candidate => {
      meaning = readings[candidate.reading][row - layout.first]
      candidate.progress.totals_on(body.place(row), body.rows[row].kind, meaning, opening)
    })

    if body.rows[row].kind is :subtotal {
      for edit candidate in @candidates {
        candidate.progress.last_subtotal = candidate.progress.now
      }
    }

    if @candidates.size > max_candidates { fail Problem.ambiguous_columns }
  }

  var seen = Set<Int>()
  @candidates.retain(candidate => seen.add(candidate.outcome))
}

fn Search.choose(edit self, candidate: Candidate, picked: Size) -> Candidate {
  @choices.push(Choice { previous: candidate.last_choice, picked })
  Candidate { ..candidate, last_choice: @choices.size - 1 }
}

fn Search.add_row(edit self, page: Int, movement_in: fn(Size) -> Movement?) {
  var outcomes = Map<(Int, Size, Int), Int>()
  for candidate in replace(edit @candidates, []) {
    var turned = candidate
    turned.progress.turn_to(page)
    movement = movement_in(candidate.reading) else {
      @candidates.push(turned)
      continue
    }

    for picked, side in open_sides {
      if movement.side != side and movement.side is not :either { continue }
      var next = if movement.side is :either { @choose(turned, picked) } else { turned }
      amount = amount_of(Movement { ..movement, side })
      next.progress.add(amount)
      @outcome_count += 1
      next.outcome =
        outcomes.get_or_insert((candidate.outcome, movement.word, amount.units), @outcome_count)
      @candidates.push(next)
    }
  }
}

// Drops the candidates that miss one of their totals. Each total comes with the tally at its start.
fn Search.keep_matching(edit self, totals_for: fn(Candidate) -> List<(Total, Tally)>) {
  var first_miss: Problem? = none
  opening = @opening
  @candidates.retain(candidate => {
    for (total, before) in totals_for(candidate) {
      cents = ledger.expected_cents(total.measure, opening, before, candidate.progress.now.tally)
      if cents == total.printed.units { continue }
      first_miss = first_miss else Problem.totals_differ(total, cents)
      return false
    }

    true
  })

  if @candidates.is_empty() and first_miss is some(problem) { fail problem }
}

fn Search.picks_of(self, candidate: Candidate) -> List<Size> {
  var picks = List<Size>(), link = candidate.last_choice
  while link is some(at) {
    picks.push(@choices[at].picked)
    link = @choices[at].previous
  }

  picks
}

// Takes the choices with the last one first.
fn replay(
  body: Body,
  opening: Money,
  all_readings: [List<List<Meaning>>],
  take picks: List<Size>,
) -> Settled {
  var settled = Settled { meanings: [], amounts: [], totals: [] }, progress = Progress {}
  for readings in all_readings {
    for unsettled in readings[picks.pop() else panic("a reading was chosen for each layout")] {
      row = settled.meanings.size
      var meaning = unsettled
      progress.turn_to(body.row_pages[row])
      if edit meaning.movement is some(movement) {
        if movement.side is :either {
          movement.side = open_sides[picks.pop() else panic("each open side was chosen")]
        }

        settled.amounts.push(amount_of(movement))
        progress.add(amount_of(movement))
      }

      kind = body.rows[row].kind
      for (total, _) in progress.totals_on(body.place(row), kind, meaning, opening) {
        settled.totals.push(total)
      }

      if kind is :subtotal { progress.last_subtotal = progress.now }
      settled.meanings.push(meaning)
    }
  }

  settled.totals.append(summary_totals(body, settled.amounts.size))
  settled
}

pub fn amount_of(movement: Movement) -> Money {
  require movement.side is not :either

  if movement.side is :debit { -movement.magnitude } else { movement.magnitude }
}

fn Progress.turn_to(edit self, page: Int) {
  if page != @page { @page_start = @now }
  @page = page
}

fn Progress.add(edit self, amount: Money) {
  @now = Position { count: @now.count + 1, tally: @now.tally.plus(amount) }
}

fn Progress.totals_on(
  self,
  place: Place,
  kind: RowKind,
  meaning: Meaning,
  opening: Money,
) -> List<(Total, Tally)> {
  start = match kind {
    :page_total => @page_start
    :subtotal => @last_subtotal
    :item | :carried | :balance | :total => Position {}
  }

  stated =
    meaning.stated + meaning.open.map(amount => amount.reading(opening, start.tally, @now.tally))
  stated.map(
    ((measure, printed)) => (
      Total { place, measure, first: start.count, end: @now.count, printed },
      start.tally,
    )
  )
}

fn summary_totals(body: Body, entry_count: Size) -> List<Total> {
  body.summaries.map(((place, summary)) => Total {
    place,
    measure: measure_of(summary.kind),
    first: 0,
    end: if summary.kind is :opening { 0 } else { entry_count },
    printed: summary.amount,
  })
}

table measure_of(kind: Kind) -> Measure {
  :debit_total  => :debits
  :credit_total => :credits
  else          => :balance
}
