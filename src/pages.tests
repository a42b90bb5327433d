import ./samples { reading_of }

test "an account in a description isn't the page's account" {
  entry = "02 Jan  TRANSFER TO      5.00\n        ACCOUNT NUMBER 2"
  expect reading_of("Account number 1   Page 1\n{entry}") is :page(page)
    and page.header.owner.account == "1"
  expect reading_of("Page 1\n{entry}") is :unplaced(:no_account)
}

test "only a sheet with no sign of a statement is an insert" {
  expect reading_of("JOB 4471 START\nLoans from   500.00") is :insert
  expect reading_of("Totals for January 1999") is :insert
  text = each(
    "02 Jan  SHOP   5.00",
    "Closing balance  5.00",
    "Carried forward  5.00",
    "Page total  5.00",
  )
  expect reading_of(text) is :unplaced(:no_header)
  expect reading_of("Page 2") is :unplaced(:no_account)
}

test "a page may have a very long line, but not one that could be a whole file" {
  page = "Account number 1   Page 1\n" + "=".repeat(max_line_bytes)
  expect reading_of(page) is :page(_) and reading_of(page + "=") is :unplaced(:no_line_ends)
}

test "a page's number may be beside a carried-forward line that has no amount" {
  label = each("Brought forward", "Brought forward balance")
  text = "A/C No 1\nDate    Details   Amount\n  {label}    Page 2\n02 Jan  SHOP        5.00"
  :page(page) = reading_of(text) else panic("it has an account and a page number")
  expect page.number() == 2
  expect page.loose_rows.is_empty() == (label == "Brought forward")
}
