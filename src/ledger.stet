// The arithmetic that decides whether entries reproduce what a statement prints.
import json { Json }

pub type Money = Decimal(2)

// A line of a statement, by its printed page number and its position on that page, from 1.
pub data Place is Json { page: Int, line: Int }

pub Place is Ordered

// What a printed total adds up. Debits and credits are both printed as positive numbers.
pub table Measure | noun: Str {
  debits          | "total of debits"
  credits         | "total of credits"
  net             | "net total"
  balance         | "balance"
}

// A printed figure about the entries from `first` up to, but not including, `end`.
pub data Total { place: Place, measure: Measure, first: Size, end: Size, printed: Money }
  where first <= end

// Sums of entries, in cents. They're wide enough for any list of amounts.
pub data Tally { debits: i128 = 0, credits: i128 = 0 }

pub fn Tally.plus(self, amount: Money) -> Tally {
  cents = i128(amount.units)
  if cents < 0 {
    Tally { debits: @debits - cents, credits: @credits }
  } else {
    Tally { debits: @debits, credits: @credits + cents }
  }
}

// Returns the cents that should be printed for the entries between two running tallies.
pub fn expected_cents(measure: Measure, opening: Money, before: Tally, after: Tally) -> i128 {
  match measure {
    :debits => after.debits - before.debits
    :credits => after.credits - before.credits
    :net => (after.credits - after.debits) - (before.credits - before.debits)
    :balance => i128(opening.units) + after.credits - after.debits
  }
}

spec fn paid_out(amounts: [Money]) -> Int { amounts.sum(amount => max(-amount.units, 0)) }
spec fn paid_in(amounts: [Money]) -> Int { amounts.sum(amount => max(amount.units, 0)) }
spec fn net_cents(amounts: [Money]) -> Int { amounts.sum(amount => amount.units) }

pub spec fn reproduces(opening: Money, amounts: [Money], total: Total) -> Bool {
  total.end <= amounts.size
    and total.printed.units == match total.measure {
      :debits => paid_out(amounts[total.first..total.end])
      :credits => paid_in(amounts[total.first..total.end])
      :net => net_cents(amounts[total.first..total.end])
      :balance => opening.units + net_cents(amounts[..total.end])
    }
}

spec fn is_tally_of(tally: Tally, amounts: [Money]) -> Bool {
  tally.debits == paid_out(amounts)
    and tally.credits == paid_in(amounts)
    and tally.credits - tally.debits == net_cents(amounts)
}

// Returns the tally before each amount, and then the tally of them all.
pub fn running_tallies(amounts: [Money]) -> List<Tally> {
  claim result.size == amounts.size + 1
  claim every end in 0..result.size { is_tally_of(result[end], amounts[..end]) }

  var tallies: List<Tally> = [Tally {}]
  for done, amount in amounts { tallies.push(tallies[done].plus(amount)) }

  tallies
}

// Returns the first total that the amounts don't reproduce, and the cents that they give in its
// place. A debit is a negative amount.
pub fn first_mismatch(opening: Money, amounts: [Money], totals: [Total]) -> (Total, i128)? {
  require totals.all(total => total.end <= amounts.size)
  claim (result is none) == every total in totals { reproduces(opening, amounts, total) }

  tallies = running_tallies(amounts)
  for total in totals {
    expected = expected_cents(total.measure, opening, tallies[total.first], tallies[total.end])
    if expected != total.printed.units { return (total, expected) }
  }

  none
}
