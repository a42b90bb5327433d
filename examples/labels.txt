# Each line gives words as the bank printed them. Repeat a name for other wordings.
dates: day first

account: Account number
account: A/C No
period: Statement period
period: Statement date
page: Page
page: Sheet
last page: End of statement

opening: Opening balance
closing: Closing balance
carried: B/F
carried: C/F
debit total: Total paid out
credit total: Total paid in
total: Totals
page total: Page total
subtotal: Subtotal

date column: Date
description column: Details
debit column: Paid out
debit column: Debits
credit column: Paid in
credit column: Credits
amount column: Amount
balance column: Balance

table end: Upcoming payments
ignore: Continued overleaf
