// The reasons for which pages are rejected.
import ./header { Unplaced }
import ./ledger { Place, Total }
import ./printer { Source }

pub type Problem =
  | unplaced_page(Unplaced)
  | missing_page(Int)
  | torn_page(Int)
  | no_last_page
  | miscounted_pages
  | damaged_line(Place)
  | no_opening_balance
  | no_closing_balance
  | unreadable_columns(Place)
  | unchecked_total(Place)
  | totals_differ(Total, computed_cents: i128)
  | ambiguous_columns
  | ambiguous_sign(Place)
  | ambiguous_dates(Place)
  | ambiguous_day(Place)
  | ambiguous_wrapping(Place)
  | undated_entry(Place)
  | no_period
  | date_outside_period(Place)
  | ambiguous_year(Place)
  | carried_forward_entry(Place)
  | duplicate(Origin)

// Where a statement was first accepted.
pub type Origin = this_run(Source) | earlier_run(folder: Text)

// The name that rejects.jsonl gives it, which other programs may rely on.
pub table reason_of(problem: Problem) -> Str {
  :unplaced_page(_)                                  => "unplaced_page"
  :missing_page(_) or :torn_page(_) or :no_last_page => "missing_page"
  :miscounted_pages                                  => "miscounted_pages"
  :damaged_line(_) or :unreadable_columns(_) or :unchecked_total(_) => "unreadable"
  :no_opening_balance or :no_closing_balance         => "missing_balance"
  :totals_differ(_, _)                               => "totals_differ"
  :ambiguous_columns or :ambiguous_sign(_) or :ambiguous_wrapping(_) => "ambiguous"
  :ambiguous_dates(_) or :ambiguous_day(_) or :ambiguous_year(_) => "ambiguous"
  :undated_entry(_) or :no_period or :date_outside_period(_) => "bad_date"
  :carried_forward_entry(_)                          => "carried_forward"
  :duplicate(_)                                      => "duplicate"
}

pub fn Problem.message(self) -> Text {
  match self {
    :unplaced_page(reason) => reason.message
    :missing_page(number) => "page {number} is missing"
    :torn_page(number) => "page {number} breaks off, and the next sheet may be the rest of it"
    :no_last_page => "nothing shows that the statement ends here, so a page may be missing"
    :miscounted_pages => "there are more pages than a page's count allows"
    :damaged_line(place) => "{at(place)}: a date or an amount can't be read"
    :no_opening_balance => "there's no opening balance"
    :no_closing_balance => "there's no closing balance"
    :unreadable_columns(place) => "{at(place)}: the table's amounts can't be put in columns"
    :unchecked_total(place) => "{at(place)}: this total couldn't be checked against the entries"
    :totals_differ(total, cents) => "{at(total.place)}: the printed {total.measure.noun} is {total.printed}, but the entries give {cents_text(cents)}"
    :ambiguous_columns => "the printed totals don't settle which amounts are debits and credits"
    :ambiguous_sign(place) => "{at(place)}: the dash beside this balance could be a minus"
    :ambiguous_dates(place) => "{at(place)}: this table's dates could be part of its descriptions"
    :ambiguous_day(place) => "{at(place)}: the date above this entry could be the statement's"
    :ambiguous_wrapping(place) => "{at(place)}: this text could belong to the entry above or below"
    :undated_entry(place) => "{at(place)}: the first entry has no date"
    :no_period => "there's no statement period or date with a year"
    :date_outside_period(place) => "{at(place)}: no year fits this date into the statement"
    :ambiguous_year(place) => "{at(place)}: more than one year fits this date"
    :carried_forward_entry(place) => "{at(place)}: this entry looks like a carried-forward line"
    :duplicate(:this_run(first)) =>
      "this statement was already accepted from {first.file}, sheet {first.sheet}"
    :duplicate(:earlier_run(folder)) => "this statement was already accepted in {folder}"
  }
}

fn at(place: Place) -> Text { "page {place.page}, line {place.line}" }

// A sum of amounts can be too large for Money.
fn cents_text(cents: i128) -> Text {
  sign = if cents < 0 { "-" } else { "" }
  size = if cents < 0 { -cents } else { cents }
  "{sign}{size / 100}.{size / 10 % 10}{size % 10}"
}

expect cents_text(-5) == "-0.05" and cents_text(123_450) == "1234.50"
