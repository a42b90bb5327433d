// Puts each account's statements in order, and finds where one doesn't follow on from the last.
import json { Json }
import time { Date }
import ./dates { Period }
import ./header { Owner }
import ./ledger { Money }
import ./records { Record, Reject }

// These are in the order that the summary counts them.
pub type Kind = gap | overlap | balance | rejected

pub data Break {
  kind: Kind,
  end: Date,
  opening: Money? = none,
  previous_end: Date? = none,
  previous_closing: Money? = none,
}

// A line of history.jsonl. README.md describes its fields.
pub data History is Json {
  account: Text,
  customer: Text?,
  statements: Int,
  from: Date?,
  to: Date?,
  breaks: List<Break>,
}

pub fn History.is_whole(self) -> Bool { @breaks.is_empty() }

// All that's kept of a record, so that memory doesn't grow with its entries.
data Outline { period: Period, opening: Money, closing: Money }

// What an account has for one last day. It's only `rejected` while it has no record.
type Day = recorded(Outline) | rejected(Date)

fn Day.end(self) -> Date {
  match self {
    :recorded(outline) => outline.period.end
    :rejected(end) => end
  }
}

pub type Histories { by_owner: Map<Owner, Map<Date, Day>> = Map() }

pub fn Histories.new() -> Histories { Histories {} }

// Of two records with one last day, the first counts.
pub fn Histories.add_record(edit self, record: Record) {
  edit days = @by_owner.get_or_insert(record.owner(), Map())
  if days.get(record.period.end) is some(:recorded(_)) { return }
  days[record.period.end] =
    :recorded(Outline { period: record.period, opening: record.opening, closing: record.closing })
}

pub fn Histories.add_reject(edit self, reject: Reject) {
  (some(account), some(period)) = (reject.account, reject.period) else return
  edit days = @by_owner.get_or_insert(Owner { account, customer: reject.customer }, Map())
  if not days.has(period.end) { days[period.end] = :rejected(period.end) }
}

// They're sorted by account and then customer, with no customer first.
pub fn Histories.list(self, longest_period: Int) -> List<History> {
  var all = @by_owner.map((owner, days) => history_of(owner, days, longest_period))
  all.sort_by(one => (one.account[..], one.customer is not none, one.customer else ""))
  all
}

fn history_of(owner: Owner, days: Map<Date, Day>, longest_period: Int) -> History {
  var in_order = days.values()
  in_order.sort_by_int(day => day.end().day_number())
  periods =
    in_order.filter_map(day => if day is :recorded(outline) { outline.period } else { none })
  History {
    account: owner.account,
    customer: owner.customer,
    statements: periods.size,
    from: periods.first().map(period => period.start else period.end),
    to: periods.last()?.end,
    breaks: breaks_in(in_order, longest_period),
  }
}

fn breaks_in(days: [Day], longest_period: Int) -> List<Break> {
  var breaks = List<Break>()
  for index, day in days {
    match day {
      :rejected(end) => breaks.push(Break { kind: :rejected, end })
      :recorded(next) => if days.get(index - 1) is some(:recorded(previous))
          and kind_between(previous, next, longest_period) is some(kind) {
        breaks.push(Break {
          kind,
          end: next.period.end,
          opening: next.opening,
          previous_end: previous.period.end,
          previous_closing: previous.closing,
        })
      }
    }
  }

  breaks
}

fn kind_between(previous: Outline, next: Outline, longest_period: Int) -> Kind? {
  last_day = Int(previous.period.end.day_number())
  if next.period.start is some(start) {
    if start.day_number() < last_day { return :overlap }
    if start.day_number() > last_day + 1 { return :gap }
  } else if next.period.end.day_number() - last_day > longest_period {
    return :gap
  }

  if next.opening != previous.closing { :balance } else { none }
}

// Counts the histories, and then their breaks.
pub fn summary(all: [History]) -> Text {
  whole = all.count(history => history.is_whole())
  counts = Kind.all.map(kind => {
    "{all.sum(history => history.breaks.count(one => one.kind == kind))} {kind.name}"
  })

  "{whole} whole, {all.size - whole} broken ({counts.join(", ")})"
}
