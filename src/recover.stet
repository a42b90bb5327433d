// Takes a bundle of pages through each step, to a statement or the reason that it's a reject.
import time { Date }
import ./body { Body }
import ./bundles { Bundle }
import ./columns { Meaning }
import ./dates { Reach }
import ./labels { Labels }
import ./ledger { Money, Place, Tally }
import ./loose_totals
import ./pages { Page }
import ./problems { Problem }
import ./settle
import ./statement { Entry, Proposal, Statement }
import ./stitch { Draft }
import ./years { Marker }

pub fn recover(bundle: Bundle, labels: Labels) -> Statement {
  claim if succeeds {
    result.pages == bundle.pages and result.owner == bundle.owner
  }

  // No entry is dated after the period, or further before its start than the labels allow.
  claim if succeeds {
    every entry in result.contents.entries {
      dates.is_within(entry.date, result.contents.period, labels.days_before)
    }
  }

  statement.check_pages(bundle)
  period = bundle.period else fail Problem.no_period
  whole = body.of(bundle.pages)
  opening = whole.opening()
  (closing_place, closing) = whole.closing()
  settled = settle.settle(whole, opening)
  reach = Reach {
    period,
    opening_date: whole.summary(:opening)?.date,
    days_before: labels.days_before,
  }

  stitched = stitch.stitch(whole, settled.meanings, reach, labels.amount_line)
  check_page_breaks(bundle.pages, stitched.drafts, opening)
  check_dashes(bundle.pages, stitched.drafts)

  full_dates = settle_years(stitched.drafts, reach, markers_of(whole, settled.meanings))
  var entries = List<Entry>()
  for index, draft in stitched.drafts {
    entries.push(Entry {
      date: full_dates[index],
      description: draft.description,
      amount: draft.amount,
      balance: draft.balance,
      is_inferred: draft.is_inferred,
      lines: draft.lines,
    })
  }

  statement.accept(bundle, Proposal {
    period,
    days_before: labels.days_before,
    opening,
    closing,
    closing_place,
    entries,
    totals: settled.totals + loose_totals.read(whole, opening, settled),
    notes: stitched.notes,
  })
}

// A ledger carries its balance as a debit on one page and a credit on the next. If that's in words
// that we weren't given, the two cancel out, and no total would show that they aren't entries.
fn check_page_breaks(pages: [Page], drafts: [Draft], opening: Money) {
  var tally = Tally {}
  for index, draft in drafts {
    next = drafts.get(index + 1) else return
    balance = ledger.expected_cents(:balance, opening, Tally {}, tally)
    is_whole_balance = balance == draft.amount.units or balance == next.amount.units
    if next.amount == -draft.amount
        and is_whole_balance
        and is_bare_break(pages, draft.lines[0], next.lines[next.lines.size - 1]) {
      fail Problem.carried_forward_entry(draft.lines[0])
    }

    tally = tally.plus(draft.amount)
  }
}

// Unless entries whose signs are printed move the balance, it would add up just as well overdrawn.
fn check_dashes(pages: [Page], drafts: [Draft]) {
  var tally = Tally {}
  for draft in drafts {
    if not draft.is_inferred { tally = tally.plus(draft.amount) }
  }

  if tally.debits != tally.credits { return }
  for page in pages {
    for one in page.labelled {
      is_balance = one.kind is :opening | :closing | :carried
      if is_balance and one.figure.has_loose_dash and one.figure.magnitude != 0 {
        fail Problem.ambiguous_sign(Place { page: page.number(), line: one.line })
      }
    }
  }
}

// Returns true if there's a page break between the two lines, with no carried-forward line at it.
fn is_bare_break(pages: [Page], above: Place, below: Place) -> Bool {
  above.page != below.page
    and not pages[above.page - 1].carried_lines.any(line => line > above.line)
    and not pages[below.page - 1].carried_lines.any(line => line < below.line)
}

fn settle_years(drafts: [Draft], reach: Reach, markers: [Marker]) -> List<Date> {
  claim if succeeds {
    every index, draft in drafts { draft.date.is_day(result[index]) }
  }

  // With no printed start, a two-digit year never puts an entry more than ten years back.
  claim if succeeds and reach.period.start is none {
    every index, draft in drafts { years.is_recent(draft.date, result[index], reach.period.end) }
  }

  years.settle(drafts.map(draft => draft.date), reach, markers) catch unsettled {
    fail match unsettled {
      :no_year_fits(index) => Problem.date_outside_period(drafts[index].lines[0])
      :several_years_fit(index) => Problem.ambiguous_year(drafts[index].lines[0])
    }
  }
}

// Any total may give the day that it's struck on, but only a subtotal's month or year is known to
// be that of the entries just above it.
fn markers_of(whole: Body, meanings: [Meaning]) -> List<Marker> {
  var markers = List<Marker>(), position = 0, last_subtotal = 0
  for index, row in whole.rows {
    if meanings[index].movement is not none { position += 1 }
    if row.period is some(period) and (row.kind is :subtotal or period.start is none) {
      markers.push(Marker { first: last_subtotal, position, period })
    }

    if row.kind is :subtotal { last_subtotal = position }
  }

  markers
}
