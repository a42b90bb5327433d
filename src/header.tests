import ./samples { labels_with, texts_of }

fn header_of(text: Str, more_labels: Str = "") -> Header {
  labels = labels_with(more_labels)
  read(lines.read_all(texts_of(text), labels), labels)
}

test "a value follows its label or stands under it" {
  header = header_of(
    each(
      "Account number: 20-45-67 1234   Page 2 of 3\nStatement period 1 Dec to 31 Dec 1998",
      "A/C No.  20-45-67  1234 (continued)\nStatement period  From 1 Dec 98   To 31 Dec 98\n- Sheet 2/3 -",
      "Account number   Statement period\n----\n 20-45-67 1234   December 1998\nPAGE   2 OF   3",
      "Account number   14 Jan 1999\n20-45-67 1234\nPage 2 / 3   Statement date 1/12/98-31/12/98",
    )
  )

  expect header.owner == Owner { account: "20-45-67 1234" }
  expect header.page == PageNumber { number: 2, count: 3 }
  expect header.period == dates.parse_period("Dec 1998", :day_first)
}

fn account_of(text: Str) -> Text { header_of("Page 1\nA/C No {text}").owner.account }

test account_of {
  "1234        01"                              => "1234 01"
  "1234         01"                             => "1234"
  "20-45-67  1234 01"                           => "20-45-67 1234 01"
  "1234  -  01  -"                              => "1234 - 01"
  "1234    01    (continued)"                   => "1234 01"
  "1234    56 78"                               => "1234"
  "1234    01  140 MILL LANE"                   => "1234 01"
  "1234  12-03-45"                              => "1234 12-03-45"
  "1234    12-03-45"                            => "1234"
  "1234    1999-01-31"                          => "1234"
  "   Sort code\n1234          7"               => "1234"
  "            Branch\n1234    01         0412" => "1234 01"
  "   ---\n1234      01"                        => "1234 01"
}

test "labels inside sentences don't count" {
  header =
    header_of("Account number 1  Page 1\nQuote account number 2, and see page 4\nPage 2 has more")
  expect header == Header {
    owner: Owner { account: "1" },
    page: PageNumber { number: 1 },
    period: none,
    says_last: false,
  }
}

test "a page that doesn't say just whose it is, and which, is unplaced" {
  expect header_of("Page 1") fails :no_account
  expect header_of("A/C No 1   Page 1\nA/C No 2") fails :two_customers
  expect header_of("A/C No 1   Page 1\nName A\nName B", "customer: Name") fails :two_customers
  expect header_of("A/C No 1") fails :no_page_number
  expect header_of("A/C No 1   Page 1\nPage 2") fails :two_page_numbers
}

test "a masked account needs a customer beside it" {
  text = "A/C No {each("****1234", "**** 1234", "XXXX-1234")}   Page 1\nName: A SMITH"
  expect header_of(text) fails :masked_account
  expect header_of(text, "customer: Name").owner.customer == "A SMITH"
}

test "a masked number is recorded with its mask, unless that's a leader" {
  (printed, recorded) = each(
    ("...3456", "...3456"),
    ("…3456", "…3456"),
    ("......3456", "3456"),
    (": ••••  ••••  7788", "•••• •••• 7788"),
    ("\n•••• 7788", "•••• 7788"),
    ("\n....3456", "3456"),
  )

  text = "Page 1   Name A\nA/C No {printed}"
  expect header_of(text) fails :masked_account
  expect header_of(text, "customer: Name").owner.account == recorded
}

expect header_of("A/C No 3456   Page 1\nA/C No....3456") fails :masked_account
expect header_of("A/C No • 7788   Page 1") fails :masked_account
expect account_of("• 10023456") == "10023456"

test "punctuation around a whole number isn't a mask" {
  line = each(
    "A/C No # 1234",
    "A/C No. 1234",
    "A/C No ...... 1234",
    "A/C No 1234 *",
    "A/C No 1234......Leeds",
    "A/C No 1234 *** continued ***",
    "*** A/C No 1234 ******",
  )

  expect header_of("Page 1\n{line}").owner.account == "1234"
}

expect header_of("A/C No 1   Page 1\nStatement period 1 Dec 1998 to 1 Jan 19Q9").period is none
expect header_of("A/C No 1   Page 1\n*** End of statement ***").says_last

test "the label beside a customer's label isn't taken for the name" {
  text = "A/C No ****1234\nName        Page 1"
  expect header_of(text, "customer: Name") fails :masked_account
  expect header_of("{text}\nA SMITH", "customer: Name").owner.customer == "A SMITH"
}

test "a column of dates doesn't give a second period, even if their labels are the same" {
  text = "A/C No 1   Page 1   Date 31 Jan 1999\nDate         Balance\n01 Jan 1999  B/F  5.00"
  expect header_of(text, "period: Date").period == dates.parse_period("31 Jan 1999", :day_first)
}
