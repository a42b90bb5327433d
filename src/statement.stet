// An accepted statement. The rest of the program proposes one, and only `accept` can make one.
import json { Json }
import time { Date }
import ./bundles { Bundle }
import ./dates { DaysBefore, Period }
import ./header { Owner }
import ./ledger { Money, Place, Total }
import ./pages { Page }
import ./problems { Problem }
import ./rows { Labelled }
import ./stitch { Note }

pub data Entry {
  date: Date,
  description: Text,
  amount: Money,              // It's negative for a debit.
  balance: Money? = none,     // The running balance, if one is printed beside it.
  is_inferred: Bool = false,  // The totals gave it its sign, since no heading or mark did.
  lines: List<Place>,
}

pub Entry is Json { is_inferred as "inferred" }

pub data Proposal {
  period: Period,
  days_before: DaysBefore = 0,
  opening: Money,
  closing: Money,
  closing_place: Place,
  entries: List<Entry>,
  totals: List<Total>,
  notes: List<Note> = [],
}

pub type Statement {
  pub readonly owner: Owner,
  pub readonly pages: [Page],
  pub readonly contents: Proposal,
}
  // The entries lead from the opening balance to the closing one, to the cent.
  claim @contents.opening.units + @contents.entries.sum(entry => entry.amount.units)
    == @contents.closing.units
  // Each entry's balance is the one that it leaves.
  claim every index, entry in @contents.entries {
    if entry.balance is some(balance) {
      balance.units
        == @contents.opening.units + @contents.entries[..index + 1].sum(other => other.amount.units)
    }
  }
  // They reproduce every other printed total too.
  claim every total in @contents.totals {
    ledger.reproduces(@contents.opening, @contents.entries.map(entry => entry.amount), total)
  }
  // Those totals leave out no labelled amount of any page.
  claim every page in @pages {
    every labelled in page.labelled {
      any total in @contents.totals {
        stands_for(total, labelled, page.header.page.number, @contents.entries.size)
      }
    }
  }
  // No carried-forward line is part of an entry.
  claim every entry in @contents.entries {
    every place in entry.lines {
      every page in @pages {
        if page.header.page.number == place.page { not page.carried_lines.has(place.line) }
      }
    }
  }
  // Every page is this customer's.
  claim every page in @pages { page.header.owner == @owner }
  // Its period is the one that its pages print, and every entry is dated within it or just before.
  claim bundles.is_period_of(@contents.period, @pages)
  claim every entry in @contents.entries {
    dates.is_within(entry.date, @contents.period, @contents.days_before)
  }
  // No page is missing.
  claim bundles.is_whole(@pages)

// The total is this amount of this line. A summary's label also says what it adds up, but for a row
// that's left to its column and its place.
spec fn stands_for(total: Total, labelled: Labelled, page: Int, entry_count: Int) -> Bool {
  size = labelled.figure.magnitude.units
  balance = if labelled.figure.mark is :minus | :debit { -size } else { size }
  printed = total.printed.units
  is_whole = total.first == 0 and total.end == entry_count
  total.place.page == page and total.place.line == labelled.line and match labelled.kind {
    :opening => total.measure is :balance and total.end == 0 and printed == balance
    :closing => total.measure is :balance and is_whole and printed == balance
    :debit_total => total.measure is :debits and is_whole and printed == size
    :credit_total => total.measure is :credits and is_whole and printed == size
    else => match total.measure {
      :balance => printed == balance
      :debits | :credits => printed == size
      :net => printed == size or printed == -size
    }
  }
}

pub fn check_pages(bundle: Bundle) {
  claim succeeds == bundles.is_whole(bundle.pages)

  gap = bundle.gap() else return
  match gap {
    :missing(number) => fail Problem.missing_page(number)
    :no_end => fail Problem.no_last_page
    :miscounted => fail Problem.miscounted_pages
  }
}

pub fn accept(bundle: Bundle, take proposal: Proposal) -> Statement {
  proved require bundle.period == proposal.period
  proved require every entry in proposal.entries {
    dates.is_within(entry.date, proposal.period, proposal.days_before)
  }

  claim if succeeds {
    result.contents == old proposal and result.pages == bundle.pages
  }

  check_pages(bundle)
  amounts = proposal.entries.map(entry => entry.amount)
  closing = Total {
    place: proposal.closing_place,
    measure: :balance,
    first: 0,
    end: amounts.size,
    printed: proposal.closing,
  }

  check_totals(proposal.opening, amounts, proposal.totals)
  check_totals(proposal.opening, amounts, [closing])
  check_balances(proposal.opening, proposal.entries)
  check_labelled(bundle.pages, proposal.totals, proposal.entries.size)
  for entry in proposal.entries {
    for place in entry.lines {
      if bundle.pages[place.page - 1].carried_lines.has(place.line) {
        fail Problem.carried_forward_entry(place)
      }
    }
  }

  Statement { owner: bundle.owner, pages: bundle.pages, contents: proposal }
}

fn check_totals(opening: Money, amounts: [Money], totals: [Total]) {
  claim succeeds == every total in totals { ledger.reproduces(opening, amounts, total) }

  if ledger.first_mismatch(opening, amounts, totals) is some((total, cents)) {
    fail Problem.totals_differ(total, cents)
  }
}

fn check_balances(opening: Money, entries: [Entry]) {
  claim succeeds == every index, entry in entries {
    if entry.balance is some(balance) {
      balance.units == opening.units + entries[..index + 1].sum(other => other.amount.units)
    }
  }

  var cents = i128(opening.units)
  for index, entry in entries {
    cents += i128(entry.amount.units)
    if entry.balance is some(printed) and printed.units != cents {
      total = Total { place: entry.lines[0], measure: :balance, first: 0, end: index + 1, printed }
      fail Problem.totals_differ(total, cents)
    }
  }
}

fn check_labelled(pages: [Page], totals: [Total], entry_count: Size) {
  claim succeeds == every page in pages {
    every labelled in page.labelled {
      any total in totals {
        stands_for(total, labelled, page.header.page.number, entry_count)
      }
    }
  }

  by_page = totals.group_by(total => total.place.page)
  for page in pages {
    for labelled in page.labelled {
      place = Place { page: page.number(), line: labelled.line }
      on_page = by_page.get(place.page) else fail Problem.unchecked_total(place)
      if not on_page.any(
        total => total.place == place and is_reading_of(total, labelled, entry_count)
      ) {
        fail Problem.unchecked_total(place)
      }
    }
  }
}

fn is_reading_of(total: Total, labelled: Labelled, entry_count: Size) -> Bool {
  figure = labelled.figure
  is_whole = total.first == 0 and total.end == entry_count
  fits_label = match labelled.kind {
    :opening => total.measure is :balance and total.end == 0
    :closing => total.measure is :balance and is_whole
    :debit_total => total.measure is :debits and is_whole
    :credit_total => total.measure is :credits and is_whole
    else => true
  }

  fits_label and match total.measure {
    :balance => total.printed == figure.signed()
    :debits | :credits => total.printed == figure.magnitude
    :net => total.printed == figure.magnitude or total.printed == -figure.magnitude
  }
}
