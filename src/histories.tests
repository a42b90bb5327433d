import random
import ./draws { pick }

// A record, or a reject if it has no balances. Its days count from the end of 1999.
data Sample {
  account: Text? = "1",
  customer: Text? = none,
  start: Int? = none,
  end: Int?,
  balances: (Int, Int)? = (0, 0),
}

fn day(number: Int) -> Date {
  Date.of(1999, 12, 31)?.plus_days(number) else panic("the samples' days are near it")
}

fn histories_of(samples: [Sample], longest_period: Int = 35) -> List<History> {
  var histories = Histories()
  for sample in samples {
    period = sample.end.map(end => Period { start: sample.start.map(day), end: day(end) })
    if sample.balances is some((opening, closing)) {
      line = json.object()
        .put("account", sample.account)
        .put("customer", sample.customer)
        .put("period", period)
        .put("opening", Money.units(opening))
        .put("closing", Money.units(closing))
        .raw("pages", "[]")
        .raw("entries", "[]")
        .raw("notes", "[]")
      histories.add_record(json.decode<Record>(line.finish()))
    } else {
      histories.add_reject(Reject {
        reason: "totals_differ",
        message: "",
        account: sample.account,
        customer: sample.customer,
        period,
        pages: [],
      })
    }
  }

  histories.list(longest_period)
}

fn kinds_in(samples: [Sample], longest_period: Int = 35) -> List<Kind> {
  histories_of(samples, longest_period).flat_map(history => history.breaks.map(one => one.kind))
}

fn reject_on(end: Int) -> Sample { Sample { end, balances: none } }

test "a record starts on the previous last day, or the day after" {
  (start, kinds) = each((30, "[overlap]"), (31, "[]"), (32, "[]"), (33, "[gap]"))
  expect "{kinds_in([Sample { start, end: 90 }, Sample { end: 31 }], 1)}" == kinds
}

test "a record with no start ends within the longest period" {
  longest = each(1, 35, 95)
  expect kinds_in([Sample { end: 0 }, Sample { end: longest }], longest) == []
  expect kinds_in([Sample { end: 0 }, Sample { end: longest + 1 }], longest) == [:gap]
  expect kinds_in([Sample { end: 0 }, Sample { end: 70_000 }], Int.max_value()) == []
}

test "a pair has only the first break that fits" {
  (start, kind) = each((30, Kind.overlap), (33, Kind.gap), (32, Kind.balance))
  expect kinds_in([Sample { end: 31 }, Sample { start, end: 60, balances: (1, 0) }]) == [kind]
}

test "the records on either side of a reject are compared once it's mended" {
  samples = [Sample { end: 31 }, reject_on(60), Sample { start: 61, end: 91, balances: (1, 1) }]
  expect kinds_in(samples) == [:rejected]
  expect kinds_in(samples + [Sample { end: 60 }]) == [:balance]
  expect kinds_in(samples + [Sample { end: 60, balances: (0, 1) }]) == []
}

test "a history with no records has no dates, and a rejected break has only its last day" {
  expect json.encode(histories_of([reject_on(31), reject_on(31)]))
    == `[{"account":"1","statements":0,"breaks":[{"kind":"rejected","end":"2000-01-31"}]}]`
}

test "a reject with no account or no period is in no history" {
  expect histories_of([
    Sample { ..reject_on(31), account: none },
    Sample { end: none, balances: none },
  ]) == []
}

// These are in the order that their histories are listed.
const owners: List<(Text, Text?)> = [
  ("1", none),
  ("1", "A"),
  ("1", "B"),
  ("1 A", none),
  ("10", none),
  ("9", "A"),
]

const last_day = 12

// The ticket's rules, followed through the calendar a day at a time.
fn plain_history(all: [Sample], account: Str, customer: Text?, longest: Int) -> History? {
  samples =
    all.filter(one => one.account == account and one.customer == customer and one.end is not none)
  if samples.is_empty() { return none }
  var history = History { account, customer, statements: 0, from: none, to: none, breaks: [] }
  var previous: (Int, Int)? = none
  for end in 0..=last_day {
    record = samples.first_where(one => one.end == end and one.balances is not none) else {
      if samples.any(one => one.end == end) {
        history.breaks.push(Break { kind: :rejected, end: day(end) })
        previous = none
      }

      continue
    }

    (opening, closing) = record.balances else panic("it's a record")
    if previous is some((previous_end, previous_closing)) {
      tests = [
        (Kind.overlap, record.start is some(start) and start < previous_end),
        (Kind.gap, record.start is some(start) and start - previous_end > 1),
        (Kind.gap, record.start is none and end - previous_end > longest),
        (Kind.balance, opening != previous_closing),
      ]

      if tests.first_where(one => one.1) is some((kind, _)) {
        history.breaks.push(Break {
          kind,
          end: day(end),
          opening: Money.units(opening),
          previous_end: day(previous_end),
          previous_closing: Money.units(previous_closing),
        })
      }
    }

    if history.statements == 0 { history.from = day(record.start else end) }
    history.to = day(end)
    history.statements += 1
    previous = (end, closing)
  }

  history
}

test "histories agree with a walk through the calendar" (seed: u32) {
  var rng = random.new(seed), samples = List<Sample>()
  for _ in 0..rng.below(40) {
    (account, customer) = pick(edit rng, owners)
    end = rng.below(last_day + 1)
    start: Int? = if rng.chance(0.7) { end - rng.below(5) } else { none }
    sample = Sample { account, customer, start, end, balances: (rng.below(2), -rng.below(2)) }
    samples.push(match rng.below(10) {
      0 => Sample { ..sample, balances: none, account: none }
      1 => Sample { ..sample, balances: none, end: none }
      2 | 3 => Sample { ..sample, balances: none }
      else => sample
    })
  }

  longest = 1 + rng.below(4)
  expect histories_of(samples, longest) == owners.filter_map(
    ((account, customer)) => plain_history(samples, account, customer, longest)
  )
}

test "the summary counts histories, and then breaks" {
  expect summary([]) == "0 whole, 0 broken (0 gap, 0 overlap, 0 balance, 0 rejected)"
  samples = [reject_on(1), reject_on(2), Sample { end: 3 }, Sample { end: 99 }]
  expect summary(histories_of(samples + [Sample { account: "2", end: 1 }]))
    == "1 whole, 1 broken (1 gap, 0 overlap, 0 balance, 2 rejected)"
}
