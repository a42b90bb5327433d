// Pages and rows for tests that print their statements by hand.

pub const whole_january = "1 Jan 1999 to 31 Jan 1999"
const january_line = "Statement period  {whole_january}"

pub const headings = "Date    Details                           Paid out    Paid in     Balance"
pub const opening = "        Opening balance                                            100.00"
pub const shop = "04 Jan  SHOP                                 10.00                  90.00"
pub const lettings = "        RIVERSIDE LETTINGS"
pub const carried = "        Balance carried forward                                     90.00"
pub const brought = "        Balance brought forward                                     90.00"
pub const gas = "        GAS                                   5.00"
pub const refund = "        REFUND                                           5.00"
pub const garage = "18 Jan  GARAGE                               20.00"
pub const pay = "20 Jan  PAY                                             50.00      140.00"
pub const undated_pay = "        PAY                                             50.00      140.00"
pub const closing = "        Closing balance                                            140.00"
pub const closing_100 = "        Closing balance                                            100.00"
pub const closing_90 = "        Closing balance                                             90.00"
pub const closing_70 = "        Closing balance                                             70.00"

// A sound statement's table, on one page or on two.
pub const whole_table: List<Text> = [headings, opening, shop, pay, closing]
pub const first_half: List<Text> = [headings, opening, shop, carried]
pub const second_half: List<Text> = [headings, brought, pay, closing]

// Prints a page's heading, the lines that give its period, a blank line and its rows. What's left
// out is that of a sound statement for January.
pub fn page_with(
  heading: Str = "A/C No 1   Page 1 of 1",
  rows: [Text] = whole_table,
  period: Str = january_line,
) -> Text {
  "{heading}\n{period}\n\n{rows.join("\n")}\n"
}

// Prints a page on a bank's letterhead, so that its rows start on line 6.
pub fn northgate(
  account: Str,
  page: Str,
  rows: [Text],
  name: Str = "MRS A OKAFOR",
  period: Str = january_line,
) -> Text {
  letterhead = """
    NORTHGATE BANK                                         Page {page}

    {name.pad_end(30)}Account number  {account}
    """

  page_with(letterhead, rows, " ".repeat(30) + period)
}

const standing_order = "04 Jan  STANDING ORDER TO                    10.00                  90.00"

// Page 1 ends with a standing order, and these are the pages after it.
pub fn after_standing_order(later: [List<Text>]) -> List<Text> {
  count = later.size + 1
  var pages =
    [northgate("10023456", "1 of {count}", [headings, opening, standing_order])] + List<Text>()
  for rest in later {
    pages.push(northgate("10023456", "{pages.size + 1} of {count}", rest))
  }

  pages
}

// The page's heading closes the statement, so no total could show that later entries are lost.
pub fn summarized(page: Str, line: Str) -> Text {
  northgate("1", page, [
    "Opening balance  100.00",
    "Closing balance  90.00",
    line,
    "",
    headings,
    shop,
  ])
}
