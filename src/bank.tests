// A pretend bank, which makes up statements and prints them in many layouts. It shares no code with
// the program that reads them back.
import random { Rng }
import time { Date }
import ./draws { pick }

pub data Transaction { date: Date, description: List<Text>, cents: Int }

// If a name is printed, the account number is masked.
pub data Customer { account: Int = 1001, name: Text? = none }

pub data Original {
  account: Text,
  name: Text?,
  start: Date,
  end: Date,
  opening: Int,
  transactions: List<Transaction>,
  is_clear: Bool,        // Every page has headings, and says which amounts are debits.
  gives_years: Bool,     // The period is short, or else each month has a dated subtotal.
  repeats_period: Bool,  // Every page prints the period, or its last day.
  wording: Wording,
  pages: List<Text>,
}

pub data Wording { opening: Text, brought: Text, carried: Text, closing: Text }

type Amounts = debits_first | credits_first | signed | unsigned

// Which pages say how many there are. If none does, the last one says that it's the last.
type Counted = every_page | first_page | last_page | no_page

// What the pages after the first print of the period.
type LaterPeriod = whole | last_day | nothing

// Where the whole statement's totals of debits and credits are printed.
type Summary = nowhere | first_heading | last_foot | last_row

// What may change from one page to the next.
data Layout { indent: Int, width: Int, amounts: Amounts, has_headings: Bool }

// What stays the same for a whole statement.
data Habits {
  is_clear: Bool,
  amounts_last: Bool,
  repeats_dates: Bool,
  has_balances: Bool,
  has_page_totals: Bool,
  has_numeric_dates: Bool,
  months: Int,          // How long a period is.
  has_subtotals: Bool,  // Each calendar month has one.
  summary: Summary,
  wording: Wording,
  counted: Counted,
  later_period: LaterPeriod,
}

// One line of the table. Only one of a transaction's lines has its cents.
data TableLine { date: Date?, text: Text, cents: Int?, subtotal: Sums? = none }

data Sums { paid_out: Int, paid_in: Int }

// What this bank needs besides the example's labels.
pub const more_labels = """
  customer: Held by
  opening: Previous balance
  closing: New balance
  carried: To next page
  carried: From last page
  debit total: Total debits
  credit total: Total credits
  """

const carried_wordings: List<(Text, Text)> = [
  ("Brought forward", "Carried forward"),
  ("BALANCE BROUGHT FORWARD", "BALANCE CARRIED FORWARD"),
  ("Balance b/f", "Balance c/f"),
  ("B/F", "C/F"),
  ("From last page", "To next page"),
]

const month_names: List<Text> = [
  "Jan", "Feb", "Mar", "Apr", "May", "Jun", "Jul", "Aug", "Sep", "Oct", "Nov", "Dec",
]

const phrases: List<Text> = [
  "CARD PAYMENT",
  "CAFÉ ROUGE",
  "24 HOUR SHOP",
  "USD 25.00 AT 1.52",
  "CHEQUE 100231",
  "ACCOUNT NUMBER 555",
  "TOTALS FUEL STOP",
  "14 DEC LONDON",
  "CLOSING BALANCE FEE",
  "MAY & SONS",
]

const advertising: List<Text> = [
  "Borrow up to 5,000.00 today",
  "  *** Quote account number 0800 ***",
  "See page 9 of our leaflet",
]

pub fn made_up(seed: u32, customer: Customer = Customer {}, periods_later: Int = 0) -> Original {
  var rng = random.new(seed)
  make_up(edit rng, customer, periods_later)
}

// Two statements from the same random numbers are twins, with the same layout and figures. One may
// be some periods later than the other.
pub fn make_up(edit rng: Rng, customer: Customer, periods_later: Int) -> Original {
  (brought, carried) = pick(edit rng, carried_wordings)
  habits = Habits {
    is_clear: rng.chance(0.5),
    amounts_last: rng.chance(0.3),
    repeats_dates: rng.chance(0.5),
    has_balances: rng.chance(0.6),
    has_page_totals: rng.chance(0.5),
    has_numeric_dates: rng.chance(0.3),
    months: if rng.chance(0.2) { 30 } else { 1 },
    has_subtotals: rng.chance(0.4),
    summary: pick(edit rng, Summary.all),
    wording: Wording {
      opening: pick(edit rng, ["Opening balance", "PREVIOUS BALANCE:", brought]),
      brought,
      carried,
      closing: pick(edit rng, ["Closing balance", "NEW BALANCE:"]),
    },
    counted: pick(edit rng, Counted.all),
    later_period: pick(edit rng, LaterPeriod.all),
  }

  // The periods cross the ends of years, of a century and of a leap year's February.
  earliest = Date.of(1998, 11, pick(edit rng, [1, 15])) else panic("that's a date")
  start =
    earliest.plus_months(rng.below(18) + periods_later * habits.months) else panic("that's a date")
  end = start.plus_months(habits.months)?.plus_days(-1) else panic("that's a date")
  var transactions = List<Transaction>(), date = start
  for index in 0..rng.below(14) {
    date = date.plus_days(rng.below(3) * habits.months) else panic("that's within the period")

    // The first description wraps, which shows a reader where this bank puts its amounts.
    line_count = if index == 0 { 2 } else { 1 + rng.below(3) }
    size = if rng.chance(0.3) { 1000 } else { 1 + rng.below(300_000) }
    transactions.push(Transaction {
      date,
      description: rng.sample(phrases, line_count),
      cents: if rng.chance(0.6) { -size } else { size },
    })
  }

  opening = rng.below(400_000) - 100_000
  lines = table_lines(transactions, habits)
  var cuts: List<Int> = [0]
  while cuts.size == 1 or cuts[cuts.size - 1] < lines.size {
    cuts.push(min(cuts[cuts.size - 1] + 1 + rng.below(12), lines.size))
  }

  var original = Original {
    account: if customer.name is none { "{customer.account}" } else { "****{customer.account}" },
    name: customer.name,
    start,
    end,
    opening,
    transactions,
    is_clear: habits.is_clear,
    gives_years: habits.months == 1 or habits.has_subtotals,
    repeats_period: habits.later_period is not :nothing,
    wording: habits.wording,
    pages: [],
  }

  count = cuts.size - 1
  sums = sums_of(transactions.map(transaction => transaction.cents))
  for number in 1..=count {
    before = opening + lines[..cuts[number - 1]].sum(line => line.cents else 0)
    shown = lines[cuts[number - 1]..cuts[number]]
    var page = print_heading(edit rng, habits, original, number, count) + "\n"
    if number == 1 and habits.summary is :first_heading {
      page.add(print_summary(edit rng, sums, is_heading: true) + "\n")
    }

    page.add(
      print_table(
        edit rng,
        habits,
        shown,
        before,
        number == 1,
        if number == count { sums } else { none },
      )
    )
    if number == count and habits.summary is :last_foot {
      page.add("\n" + print_summary(edit rng, sums, is_heading: false))
    }

    if number == count and habits.counted is :no_page { page.add("\nEnd of statement\n") }
    original.pages.push(page)
  }

  original
}

fn print_heading(
  edit rng: Rng,
  habits: Habits,
  original: Original,
  number: Int,
  count: Int,
) -> Text {
  has_count = match habits.counted {
    :every_page => true
    :first_page => number == 1
    :last_page => number == count
    :no_page => false
  }

  (word, link) = pick(edit rng, [("Page", " of "), ("Sheet", "/")])
  var text = "THE BANK          {word} {number}"
  if has_count { text.add("{link}{count}") }
  text.add("\n{pick(edit rng, ["Account number", "A/C No."])} {original.account}\n")
  if original.name is some(name) { text.add("Held by {name}\n") }
  match if number == 1 { LaterPeriod.whole } else { habits.later_period } {
    :whole => text.add("Statement period {period_text(edit rng, original.start, original.end)}\n")
    :last_day => text.add("Statement date {day_and_month(original.end)} {original.end.year}\n")
    :nothing => {}
  }

  text
}

fn period_text(edit rng: Rng, start: Date, end: Date) -> Text {
  match rng.below(4) {
    0 if start.year_month() == end.year_month() => "{month_names[end.month - 1]} {end.year}"
    1 if start.months_until(end) < 12 => "{day_and_month(start)} - {day_and_month(end)} {end.year}"
    2 => "{numeric_date(start)} to {numeric_date(end)}"
    else => "{day_and_month(start)} {start.year} to {day_and_month(end)} {end.year}"
  }
}

fn print_summary(edit rng: Rng, sums: Sums, is_heading: Bool) -> Text {
  (debits, credits) =
    pick(edit rng, [("Total paid out", "Total paid in"), ("TOTAL DEBITS", "TOTAL CREDITS")])
  (paid_out, paid_in) = (money(sums.paid_out), money(sums.paid_in))
  match rng.below(6) {
    0 => "{debits}   {paid_out}      {credits}   {paid_in}\n"
    1 => "{credits} (3 items)......{paid_in}\n{debits} (2 items)......{paid_out}\n"
    2 => "{debits} for this period: {paid_out}\n{credits} for this period: {paid_in}\n"
    3 if is_heading => "Totals   {paid_out}   {paid_in}\n"
    4 if not is_heading =>
      "Upcoming payments\n28/02  RENT  75.00\nTotals       75.00\nTotals   {paid_out}   {paid_in}\n"
    else => "{debits.pad_end(20)}{credits}\n{paid_out.pad_end(20)}{paid_in}\n"
  }
}

fn sums_of(amounts: [Int]) -> Sums {
  Sums {
    paid_out: amounts.sum(cents => max(-cents, 0)),
    paid_in: amounts.sum(cents => max(cents, 0)),
  }
}

fn table_lines(transactions: [Transaction], habits: Habits) -> List<TableLine> {
  var lines = List<TableLine>()
  for index, transaction in transactions {
    is_dated =
      habits.repeats_dates or index == 0 or transactions[index - 1].date != transaction.date
    amount_at = if habits.amounts_last { transaction.description.size - 1 } else { 0 }
    for at, text in transaction.description {
      lines.push(TableLine {
        date: if is_dated and at == 0 { transaction.date } else { none },
        text,
        cents: if at == amount_at { transaction.cents } else { none },
      })
    }

    month = transaction.date.year_month()
    if habits.has_subtotals and transactions.get(index + 1)?.date.year_month() != month {
      that_month = transactions.filter(other => other.date.year_month() == month)
      lines.push(TableLine {
        date: none,
        text: "Subtotal for {month_names[transaction.date.month - 1]} {transaction.date.year}",
        cents: none,
        subtotal: sums_of(that_month.map(other => other.cents)),
      })
    }
  }

  lines
}

fn print_table(
  edit rng: Rng,
  habits: Habits,
  lines: [TableLine],
  before: Int,
  is_first: Bool,
  whole: Sums?,  // The statement's sums, if this is its last page.
) -> Text {
  // A sum has no form in a single column that has no signs.
  has_sides = habits.is_clear or habits.has_subtotals or habits.summary is :last_row
  layout = Layout {
    indent: rng.below(4),
    width: 26 + rng.below(12),
    amounts: Amounts.all[rng.below(if has_sides { 3 } else { 4 })],
    has_headings: habits.is_clear or rng.chance(0.4),
  }

  var text = "", balance = before
  if layout.has_headings {
    text.add(layout.row("Date", "Details", "Paid out", "Paid in", "Amount", "Balance"))
  }

  text.add(
    layout.balance_row(
      if is_first { habits.wording.opening } else { habits.wording.brought },
      balance,
    )
  )
  for at, line in lines {
    if line.date is not none and at > 0 and rng.chance(0.2) {
      text.add("\n{pick(edit rng, advertising)}\n\n")
    }

    if line.subtotal is some(sums) {
      text.add(layout.sum_row(line.text, sums))
      continue
    }

    date = line.date.map(day => date_text(day, habits)) else ""
    cents = line.cents else {
      text.add(layout.row(date, line.text))
      continue
    }

    balance += cents
    amount = money(cents.abs())
    text.add(
      layout.row(
        date,
        line.text,
        if cents < 0 { amount } else { "" },
        if cents < 0 { "" } else { amount },
        if cents < 0 and layout.amounts is :signed { "-{amount}" } else { amount },
        if habits.has_balances { balance_text(balance) } else { "" },
      )
    )
  }

  if habits.has_page_totals and layout.amounts is :debits_first | :credits_first {
    text.add(layout.sum_row("Page total", sums_of(lines.filter_map(line => line.cents))))
  }

  if habits.summary is :last_row and whole is some(sums) {
    text.add(layout.sum_row("Totals", sums))
  }

  text.add(
    layout.balance_row(
      if whole is none { habits.wording.carried } else { habits.wording.closing },
      balance,
    )
  )
  text + "\nOverdraft limit      500.00\n"
}

fn Layout.row(
  self,
  date: Str,
  text: Str,
  debit: Str = "",
  credit: Str = "",
  amount: Str = "",
  balance: Str = "",
) -> Text {
  cells = match @amounts {
    :debits_first => debit.pad_start(12) + credit.pad_start(12)
    :credits_first => credit.pad_start(12) + debit.pad_start(12)
    :signed | :unsigned => amount.pad_start(14)
  }

  padding = " ".repeat(@width - text.char_count())
  balance_width = if balance.ends_with("DR") { 17 } else { 14 }
  " ".repeat(@indent)
    + date.pad_end(8)
    + text
    + padding
    + cells
    + balance.pad_start(balance_width)
    + "\n"
}

fn Layout.sum_row(self, label: Str, sums: Sums) -> Text {
  net = sums.paid_in - sums.paid_out
  signed: Text = if net < 0 { "-{money(-net)}" } else { money(net) }
  @row("", label, money(sums.paid_out), money(sums.paid_in), signed)
}

fn Layout.balance_row(self, label: Str, cents: Int) -> Text {
  @row("", label, balance: balance_text(cents))
}

fn money(cents: Int) -> Text { "{(cents / 100).with_commas()}.{(cents % 100).zero_pad(2)}" }

fn balance_text(cents: Int) -> Text {
  if cents < 0 { "{money(-cents)} DR" } else { money(cents) }
}

fn date_text(date: Date, habits: Habits) -> Text {
  if habits.has_numeric_dates { numeric_date(date)[..5] } else { day_and_month(date) }
}

fn day_and_month(date: Date) -> Text { "{Int(date.day).zero_pad(2)} {month_names[date.month - 1]}" }

fn numeric_date(date: Date) -> Text {
  [Int(date.day), date.month, date.year % 100].map(part => part.zero_pad(2)).join("/")
}
