dates: day first
account: Account number
period: Statement period
page: Page
opening: Opening balance
closing: Closing balance
date column: Date
description column: Details
debit column: Paid out
credit column: Paid in
balance column: Balance
