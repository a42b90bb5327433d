// Reads back the lines that an earlier run wrote.
import json
import ./dates { Period }
import ./records { Record, Reject }

pub data Damage { message: Text }

// An unknown field is refused, since a damaged "customer" would pass for a record that has none.
pub fn parse_record(line: [u8]) -> Record {
  record = json.decode_strict<Record>(line) catch e { fail unreadable("record", e) }
  check_period(record.period)
  moved = record.entries.sum(entry => i128(entry.amount.units))
  if i128(record.opening.units) + moved != i128(record.closing.units) {
    fail Damage { message: "the entries don't lead from the opening balance to the closing one" }
  }

  record
}

pub fn parse_reject(line: [u8]) -> Reject {
  reject = json.decode_strict<Reject>(line) catch e { fail unreadable("reject", e) }
  if reject.period is some(period) { check_period(period) }
  reject
}

// The error's own text would call every line "line 1".
fn unreadable(noun: Str, error: json.Error) -> Damage {
  place = if error.offset is some(offset) { ", near byte {offset + 1}" } else { "" }
  Damage { message: "it can't be read as a {noun}{place}" }
}

fn check_period(period: Period) {
  if period.start is some(start) and start > period.end {
    fail Damage { message: "the period ends before it starts" }
  }
}
