table Sample     | text: Str   | magnitude: Money | mark: Mark {
  plain          | "1,234.56"  | 1234.56          | :unmarked
  spaced         | "1 234.56"  | 1234.56          | :unmarked
  bare_cents     | ".05"       | 0.05             | :unmarked
  filled         | "$***12.00" | 12.00            | :unmarked
  leading_minus  | "-£5.00"    | 5.00             | :minus
  sign_first     | "$-5.00"    | 5.00             | :minus
  trailing_minus | "5.00-"     | 5.00             | :minus
  bracketed      | "($5.00)"   | 5.00             | :minus
  overdrawn      | "5.00 OD"   | 5.00             | :debit
  credit         | "5.00Cr"    | 5.00             | :credit
}

test "amounts are read with their marks" {
  sample = each(Sample.all)
  expect parse(sample.text, :point) == Figure { magnitude: sample.magnitude, mark: sample.mark }
}

test "a decimal comma goes with points or spaces between the thousands" {
  expect parse(each("1.234,56", "1 234,56 €"), :comma)?.magnitude == 1234.56
}

test "other numbers aren't amounts" {
  text = each("12", "1.5", "1.234", "4.50%", "1O.00", "12,34.00", "15.12.98", "-5.00-", "12 34.00")
  expect parse(text, each(Notation.all)) is none
  expect parse("99999999999999999999.00", :point) is none
}

test "a printed amount reads back" (cents: Size) {
  amount = Money.units(cents)
  expect parse(amount.text().with_commas(), :point)?.magnitude == amount
}
