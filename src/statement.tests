import ./samples { page_of }

const heading = "A/C No 1   Statement date 2 Jan 1999   Page"
const second_line = Place { page: 1, line: 2 }

fn proposal_of(amount: Money, line: Int = 3) -> Proposal {
  date = Date.of(1999, 1, 2) else panic("that's a date")
  Proposal {
    period: Period { end: date },
    opening: 10.00,
    closing: 9.00,
    closing_place: Place { page: 1, line: 4 },
    entries: [Entry { date, description: "SHOP", amount, lines: [Place { page: 1, line }] }],
    totals: [Total { place: second_line, measure: :balance, first: 0, end: 0, printed: 10.00 }],
  }
}

fn bundle_of(number: Str) -> Bundle {
  Bundle(page_of("{heading} {number}\nBrought forward  10.00"))
}

test "a proposal that keeps every rule is accepted" {
  bundle = bundle_of("1 of 1")
  expect accept(bundle, proposal_of(-1.00)).contents == proposal_of(-1.00)
}

test "a proposal that breaks a rule is refused, whatever proposed it" {
  whole = bundle_of("1 of 1")
  short = bundle_of("1 of 2")
  expect accept(whole, proposal_of(-1.01)) fails :totals_differ(_, 899)
  expect accept(whole, Proposal { ..proposal_of(-2.00), opening: 11.00 }) fails :totals_differ(
    _,
    1100,
  )
  expect accept(whole, proposal_of(-1.00, line: 2)) fails :carried_forward_entry(_)
  expect accept(short, proposal_of(-1.00)) fails :missing_page(2)
}

test "a proposal that leaves out or misreads a labelled amount is refused" {
  bundle = Bundle(page_of("{heading} 1 of 1\nBrought forward  10.00\n\nTotal paid out  1.00"))
  brought = proposal_of(-1.00).totals[0]
  debits = Total {
    place: Place { page: 1, line: 4 },
    measure: :debits,
    first: 0,
    end: 1,
    printed: 1.00,
  }

  expect accept(bundle, Proposal { ..proposal_of(-1.00), totals: [debits, brought] }) succeeds

  // Each of these is true of the entries, but isn't what was printed.
  totals: List<Total> = each(
    [brought],
    [debits],
    [debits, Total { ..brought, end: 1, printed: 9.00 }],
    [brought, Total { ..debits, place: second_line }],
    [brought, Total { ..debits, measure: :net, printed: -1.00 }],
  )

  expect accept(bundle, Proposal { ..proposal_of(-1.00), totals }) fails :unchecked_total(_)
}

test "an entry's balance has to be the one that it leaves" {
  bundle = bundle_of("1 of 1")
  var proposal = proposal_of(-1.00)
  proposal.entries[0].balance = 9.00
  expect accept(bundle, proposal) succeeds
  proposal.entries[0].balance = 10.00
  expect accept(bundle, proposal) fails :totals_differ(_, 900)
}
