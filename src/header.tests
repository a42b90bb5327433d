import ./samples { header_of }

test "a value follows its label or stands under it" {
  header = header_of(
    each(
      "Account number: 20-45-67 1234   Page 2 of 3\nStatement period 1 Dec to 31 Dec 1998",
      "A/C No.  20-45-67  1234 (continued)\nStatement period  From 1 Dec 98   To 31 Dec 98\n- Sheet 2/3 -",
      "Account number   Statement period\n----\n 20-45-67 1234   December 1998\nPAGE   2 OF   3",
      "Account number   14 Jan 1999\n20-45-67 1234\nPage 2 / 3   Statement date 1/12/98-31/12/98",
    )
  )

  expect header.owner == Owner { account: "20-45-67 1234" }
  expect header.page == PageNumber { number: 2, count: 3 }
  expect header.period == dates.parse_period("Dec 1998", :day_first)
}

test "labels inside sentences don't count" {
  header =
    header_of("Account number 1  Page 1\nQuote account number 2, and see page 4\nPage 2 has more")
  expect header == Header {
    owner: Owner { account: "1" },
    page: PageNumber { number: 1 },
    period: none,
    says_last: false,
  }
}

test "a page that doesn't say just whose it is, and which, is unplaced" {
  expect header_of("Page 1") fails :no_account
  expect header_of("A/C No 1   Page 1\nA/C No 2") fails :two_customers
  expect header_of("A/C No 1   Page 1\nName A\nName B", "customer: Name") fails :two_customers
  expect header_of("A/C No 1") fails :no_page_number
  expect header_of("A/C No 1   Page 1\nPage 2") fails :two_page_numbers
}
