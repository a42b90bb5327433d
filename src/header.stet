// What a page says about whose it is, and about where it belongs in their statement.
import json { Json }
import ./accounts
import ./customers
import ./dates { Period }
import ./labels { Labels }
import ./last_page
import ./lines { Line }
import ./page_numbers { PageNumber }
import ./periods

// Two pages are the same customer's only if all of this is equal.
pub data Owner is Json { account: Text, customer: Text? = none }

pub data Header { owner: Owner, page: PageNumber, period: Period?, says_last: Bool }

// Why a page can't be given to any statement.
pub table Unplaced | message: Str {
  no_header        | "the page has no account number and no page number"
  no_account       | "the page has no account number"
  worded_account   | "words come between an account's label and its number"
  masked_account   | "the account number is masked, and nothing else says whose page it is"
  two_customers    | "the page names more than one account or customer"
  no_page_number   | "the page has no page number"
  two_page_numbers | "the page has more than one page number"
  no_line_ends     | "a line is far wider than any paper, so the file may have lost its line ends"
  two_periods      | "the page has more than one period"
}

// Takes the lines that aren't part of an entry, since a description can name another account.
pub fn read(lines: [Line], labels: Labels) -> Header {
  all_accounts = accounts.find_all(lines, labels)
  all_customers = customers.find_all(lines, labels)
  var numbers = List<PageNumber>()
  for line in lines {
    for number in page_numbers.find_all(line) { numbers.push_unique(number) }
  }

  if all_accounts.is_empty() and numbers.is_empty() { fail Unplaced.no_header }
  account = all_accounts.first() else fail Unplaced.no_account
  if lines.any(accounts.has_worded_number) { fail Unplaced.worded_account }
  if all_accounts.any(other => other.number != account.number) or all_customers.size > 1 {
    fail Unplaced.two_customers
  }

  if all_accounts.any(other => other.is_masked) and all_customers.is_empty() {
    fail Unplaced.masked_account
  }

  page = numbers.first() else fail Unplaced.no_page_number
  if numbers.size > 1 { fail Unplaced.two_page_numbers }

  all_periods = periods.find_all(lines, labels)
  if all_periods.size > 1 { fail Unplaced.two_periods }
  Header {
    owner: Owner { account: account.number, customer: all_customers.first() },
    page,
    period: all_periods.first(),
    says_last: lines.any(line => last_page.is_said_on(line, labels)),
  }
}

// Returns true if the lines give an account, a customer, a period or a page number.
pub fn is_on(lines: [Line], labels: Labels) -> Bool {
  lines.any(line => not page_numbers.find_all(line).is_empty())
    or not accounts.find_all(lines, labels).is_empty()
    or not customers.find_all(lines, labels).is_empty()
    or not periods.find_all(lines, labels).is_empty()
}
