import ./samples { labels_with }

fn kinds_on(line: Str) -> List<Kind> {
  labels_with().find_all(words.split(line, :point)).map(found => found.kind)
}

test "case, punctuation and letter spacing don't count" {
  expect kinds_on(each("A/C NO. 1", "ac no: 1", "A C C O U N T N U M B E R")) == [:account]
}

expect kinds_on("Page total") == [:page_total, :page]
expect kinds_on("Paid  out   Pages") == []
expect kinds_on("Carried-forward") == [:carried]

test "settings are read" {
  labels = labels_with("Dates: Month first\ndecimal: comma\namounts: last line")
  expect labels.order == :month_first and labels.notation == :comma
  expect labels.amount_line == :last_line
}

test "the longest period is 35 days, or any whole number from 1" {
  (setting, days) = each(
    ("", 35),
    ("longest period: 1", 1),
    ("Longest  Period:095 ", 95),
    ("longest period: 99999999999999999999", Int.max_value()),
  )

  expect labels_with(setting).longest_period == days
}

test "any other longest period is a mistake" {
  days = each("", "0", "00", "-5", "9.5", "95 days", "long")
  expect parse("longest period: {days}") fails InvalidLabels {
    message: "line 1: expected a whole number of days, from 1",
  }
}

test "the days before the period are 0, or any whole number up to 31" {
  days = each(0..32)
  expect labels_with().days_before == 0
  expect labels_with("days before period: {days}").days_before == days
  expect labels_with("Days  Before Period:{days.zero_pad(3)} ").days_before == days
}

test "any other days before the period are a mistake" {
  days = each("", "32", "-1", "-0", "+7", "7.0", "7 days", "week", "99999999999999999999")
  expect parse("\ndays before period: {days}") fails InvalidLabels {
    message: "line 2: expected a whole number of days, from 0 to 31",
  }
}

test "a mistake is reported with its line" {
  (text, message) = each(
    ("# note\n\nacount: A", "line 3: unknown name: acount"),
    ("account", "line 1: expected NAME: VALUE"),
    ("account: --", "line 1: a label needs a letter or a digit"),
    ("dates: soon", "line 1: expected day first or month first"),
    ("account: A\npage: P", "there's no label for period"),
    ("account: A\npage: P\nperiod: D", "add dates: day first, or dates: month first"),
  )

  refusal = {
    _ = parse(text)
    ""
  } catch e {
    e.message
  }

  expect refusal == message
}
