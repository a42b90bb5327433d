const amounts: List<Money> = [-12.50, 100.00, -0.01]

fn total(measure: Measure, first: Size, end: Size, printed: Money) -> Total {
  Total { place: Place { page: 1, line: 1 }, measure, first, end, printed }
}

test "a total has to be right to the cent" {
  right = each(
    total(:debits, 0, 3, 12.51),
    total(:debits, 1, 3, 0.01),
    total(:credits, 0, 3, 100.00),
    total(:net, 0, 2, 87.50),
    total(:balance, 0, 0, 10.00),
    total(:balance, 0, 1, -2.50),
  )

  wrong = Total { ..right, printed: right.printed + Money.units(each(-1, 1)) }
  expect first_mismatch(10.00, amounts, [right]) is none
  expect first_mismatch(10.00, amounts, [right, wrong]) == (wrong, i128(right.printed.units))
}

test "sums that are too large for an amount don't overflow" {
  largest = Money.units(Int.max_value())
  huge = [largest, largest, -largest, -largest]
  expect first_mismatch(1.00, huge, [total(:balance, 0, 4, 1.00)]) is none
  expect first_mismatch(1.00, huge, [total(:credits, 0, 4, -0.02)]) is not none
}
