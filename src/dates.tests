fn date_shown(line: Str, order: Order = :day_first) -> Text {
  split = words.split(line, :point)
  (date, size) = leading_date(split, order) else return "none"
  "{date.day}/{date.month}/{date.year else 0} {words.text_of(split[size..])}"
}

fn period_shown(text: Str) -> Text {
  period = parse_period(text, :day_first) else return "none"
  if period.start is some(start) { "{start} {period.end}" } else { "{period.end}" }
}

test "a line's date is read in each of its forms" {
  expect date_shown(each("15 Dec 1998  A", "December 15th, 1998 A", "1998-12-15 A"))
    == "15/12/1998 A"
  expect date_shown(each("15DEC98 A", "15-Dec-98 A", "15.12.98 A")) == "15/12/98 A"
  expect date_shown(each("2/1 A", "02.01. A", "Jan  2  A")) == "2/1/0 A"
  expect date_shown("02/01 A", :month_first) == "1/2/0 A"
}

expect date_shown("15 Dec  24 HOUR SHOP") == "15/12/0 24 HOUR SHOP"

test "other words aren't dates" {
  expect date_shown(each("15.12", "12 MARKET ST", "20-45-67", "12 11", "MAY", "32 Dec")) == "none"
}

test "periods are read in each of their forms" {
  text = each("15 Dec 1998 TO 14 Jan 1999", "15 Dec - 14 Jan 99", "15-12-98-14-01-99")
  expect period_shown(text) == "1998-12-15 1999-01-14"
}

expect period_shown("February 2000") == "2000-02-01 2000-02-29"
expect period_shown("1998") == "1998-01-01 1998-12-31"
expect period_shown("14 Jan 03") == "2003-01-14"

test "a period needs its year, real dates, and a start that isn't after its end" {
  expect period_shown(each("1 Dec to 31 Dec", "30 Feb 1999", "2/1/99 - 1/1/99")) == "none"
}

test "no word that follows a date is part of it, unless it could be its year" (
  letters: [Letter; 2],
) {
  word = letters.map(letter => "{Char(letter)}").join("")
  date = each("04 Jan", "4th Jan", "Jan 4", "04JAN", "04JAN99", "04/01")
  for text in [word, "ST", "ND", "RD", "TH"] {
    expect date_shown("{date} {text} MARY").ends_with(" {text} MARY")
  }
}

type Letter = u8 where 'A' <= it <= 'Z'
