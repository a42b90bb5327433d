// The amounts of a sum that stand in no column of a table.
import ./figures { Figure }
import ./ledger { Measure, Money, Tally }

// Unless a label says which, it may be the sum's debits, credits, net or balance.
pub data OpenAmount { figure: Figure, measure: Measure? = none }

// Returns the reading that's nearest to what the entries between two running tallies give.
pub fn OpenAmount.reading(self, opening: Money, before: Tally, after: Tally) -> (Measure, Money) {
  measure = @measure
    else Measure.all.min_by(measure => {
      error =
        ledger.expected_cents(measure, opening, before, after) - @figure.value_as(measure).units
      max(error, -error)
    })
    else panic("there are four")

  (measure, @figure.value_as(measure))
}
