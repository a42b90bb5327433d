// Puts each account's statements in order, and finds where one doesn't follow on from the last.
import json { Json }
import time { Date }
import ./dates { Period }
import ./header { Owner }
import ./ledger { Money }
import ./records { Record, Reject }

// These are in the order that the summary counts them.
pub type Kind = gap | overlap | balance | rejected

pub data Break {
  kind: Kind,
  end: Date,
  opening: Money? = none,
  previous_end: Date? = none,
  previous_closing: Money? = none,
}

// A line of history.jsonl. README.md describes its fields.
pub data History is Json {
  account: Text,
  customer: Text?,
  statements: Int,
  from: Date?,
  to: Date?,
  breaks: List<Break>,
}

pub fn History.is_whole(self) -> Bool { @breaks.is_empty() }

// All that's kept of a record, so that memory doesn't grow with its entries.
data Outline { period: Period, opening: Money, closing: Money }

// What an account has for one last day. It's only `rejected` while it has no record.
type Day = recorded(Outline) | rejected(Date)

fn Day.end(self) -> Date {
  match self {
    :recorded(outline) => outline.period.end
    :rejected(end) => end
  }
}

pub type Histories { by_owner: Map<Owner, Map<Date, Day>> = Map() }
  claim every _, days in @by_owner { is_filed_by_end(days) }

spec fn is_filed_by_end(days: Map<Date, Day>) -> Bool {
  every end, day in days { day.end() == end }
}

spec fn Histories.on(self, owner: Owner, end: Date) -> Day? { @by_owner.get(owner)?.get(end) }

spec fn days_from(first: Date, last: Date) -> Int { last.day_number() - first.day_number() }

// No day and no cent is lost between the two, and at most one day is in both.
spec fn follows_on(previous: Outline, next: Outline, longest_period: Int) -> Bool {
  next.opening.units == previous.closing.units and match next.period.start {
    some(start) => 0 <= days_from(previous.period.end, start) <= 1
    none => days_from(previous.period.end, next.period.end) <= longest_period
  }
}

spec fn is_next(previous: Day, next: Day, days: [Day]) -> Bool {
  days_from(previous.end(), next.end()) > 0 and every other in days {
    days_from(previous.end(), other.end()) <= 0 or days_from(other.end(), next.end()) <= 0
  }
}

// Every last day has a record, and each record follows on from the one before. The days may be
// listed in any order.
spec fn is_unbroken(days: [Day], longest_period: Int) -> Bool {
  (every day in days { day is :recorded(_) }) and every previous in days {
    every next in days {
      if previous is :recorded(first)
          and next is :recorded(second)
          and is_next(previous, next, days) {
        follows_on(first, second, longest_period)
      }
    }
  }
}

pub fn Histories.new() -> Histories {
  claim result.by_owner.is_empty()

  Histories {}
}

// Of two records with one last day, the first counts.
pub fn Histories.add_record(edit self, record: Record) {
  claim @on(record.owner(), record.period.end) is some(:recorded(kept))
    and if (old self).on(record.owner(), record.period.end) is some(:recorded(first)) {
      kept == first
    } else {
      kept.period == record.period
        and kept.opening == record.opening
        and kept.closing == record.closing
    }

  // It goes in no other account's or customer's history, and changes no other day.
  claim every owner: Owner {
    every end: Date {
      (owner.account == record.account
          and owner.customer == record.customer
          and end == record.period.end)
        or @on(owner, end) == (old self).on(owner, end)
    }
  }

  edit days = @by_owner.get_or_insert(record.owner(), Map())
  if days.get(record.period.end) is some(:recorded(_)) { return }
  days[record.period.end] =
    :recorded(Outline { period: record.period, opening: record.opening, closing: record.closing })
}

pub fn Histories.add_reject(edit self, reject: Reject) {
  // It marks its own last day, in its own history, unless there's a record for that.
  claim every owner: Owner {
    every end: Date {
      if owner.account == reject.account
          and owner.customer == reject.customer
          and end == reject.period?.end
          and (old self).on(owner, end) is none {
        @on(owner, end) is some(:rejected(_))
      } else {
        @on(owner, end) == (old self).on(owner, end)
      }
    }
  }

  (some(account), some(period)) = (reject.account, reject.period) else return
  edit days = @by_owner.get_or_insert(Owner { account, customer: reject.customer }, Map())
  if not days.has(period.end) { days[period.end] = :rejected(period.end) }
}

// They're sorted by account and then customer, with no customer first.
pub fn Histories.list(self, longest_period: Int) -> List<History> {
  claim result.size == @by_owner.size
  claim every history in result {
    any owner, days in @by_owner { is_history_of(history, owner, days.values(), longest_period) }
  }

  claim every owner, days in @by_owner {
    any history in result { is_history_of(history, owner, days.values(), longest_period) }
  }

  var all = @by_owner.map((owner, days) => history_of(owner, days, longest_period))
  all.sort_by(one => (one.account[..], one.customer is not none, one.customer else ""))
  all
}

spec fn is_history_of(history: History, owner: Owner, days: [Day], longest_period: Int) -> Bool {
  history.account == owner.account
    and history.customer == owner.customer
    and history.is_whole() == is_unbroken(days, longest_period)
}

fn history_of(owner: Owner, days: Map<Date, Day>, longest_period: Int) -> History {
  proved require is_filed_by_end(days)
  claim is_history_of(result, owner, days.values(), longest_period)

  var in_order = days.values()
  in_order.sort_by_int(day => day.end().day_number())
  proof neighbors_suffice(in_order, longest_period)
  proof order_is_ignored(in_order, days.values(), longest_period)
  periods =
    in_order.filter_map(day => if day is :recorded(outline) { outline.period } else { none })
  History {
    account: owner.account,
    customer: owner.customer,
    statements: periods.size,
    from: periods.first().map(period => period.start else period.end),
    to: periods.last()?.end,
    breaks: breaks_in(in_order, longest_period),
  }
}

fn breaks_in(days: [Day], longest_period: Int) -> List<Break> {
  claim result.is_empty() == every index in 0..days.size { is_linked(days, index, longest_period) }

  var breaks = List<Break>()
  for index, day in days {
    match day {
      :rejected(end) => breaks.push(Break { kind: :rejected, end })
      :recorded(next) => if days.get(index - 1) is some(:recorded(previous))
          and kind_between(previous, next, longest_period) is some(kind) {
        breaks.push(Break {
          kind,
          end: next.period.end,
          opening: next.opening,
          previous_end: previous.period.end,
          previous_closing: previous.closing,
        })
      }
    }
  }

  breaks
}

fn kind_between(previous: Outline, next: Outline, longest_period: Int) -> Kind? {
  claim (result is none) == follows_on(previous, next, longest_period)

  last_day = Int(previous.period.end.day_number())
  if next.period.start is some(start) {
    if start.day_number() < last_day { return :overlap }
    if start.day_number() > last_day + 1 { return :gap }
  } else if next.period.end.day_number() - last_day > longest_period {
    return :gap
  }

  if next.opening != previous.closing { :balance } else { none }
}

// Counts the histories, and then their breaks.
pub fn summary(all: [History]) -> Text {
  whole = all.count(history => history.is_whole())
  counts = Kind.all.map(kind => {
    "{all.sum(history => history.breaks.count(one => one.kind == kind))} {kind.name}"
  })

  "{whole} whole, {all.size - whole} broken ({counts.join(", ")})"
}

// The day has a record, which follows on from any record that's listed straight before it.
spec fn is_linked(days: [Day], index: Int, longest_period: Int) -> Bool {
  days.get(index) is some(:recorded(next))
    and if days.get(index - 1) is some(:recorded(previous)) {
      follows_on(previous, next, longest_period)
    }
}

spec fn is_rising(days: [Day]) -> Bool {
  every i in 0..days.size {
    every j in i + 1..days.size { days_from(days[i].end(), days[j].end()) > 0 }
  }
}

// Once the days are in order, it's enough to compare neighbors.
proof fn neighbors_suffice(days: [Day], longest_period: Int) {
  require is_rising(days)
  claim is_unbroken(days, longest_period)
    == every index in 0..days.size { is_linked(days, index, longest_period) }
}

proof fn order_is_ignored(days: [Day], others: [Day], longest_period: Int) {
  require every day in days { others.has(day) }, every day in others { days.has(day) }
  claim is_unbroken(days, longest_period) == is_unbroken(others, longest_period)

  prove every previous in days {
    every next in days {
      is_next(previous, next, days) == is_next(previous, next, others)
    }
  }
}
