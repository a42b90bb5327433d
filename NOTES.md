# Notes

## Rules that must always hold
README.md's limits give the known cases in which the program falls short of these.

1. A statement is accepted only when its entries reproduce its labelled totals to the cent. That covers each opening, closing and carried-forward balance, each total of debits or credits, and each amount of a `total`, `page total` or `subtotal`. It leaves out totals on an `ignore` line, labels among column headings, further amounts beside a balance or a total of debits or credits, amounts after other words if a sum's label has no gap after it, and a sum below a `table end` that adds up what's listed there.
2. A carried-forward line never becomes an entry, or part of one.
3. A page is never attached to another customer's statement. Pages whose account numbers or customers differ in any piece are never put together, called duplicates or put in one history. README.md says what their pieces are.
4. A missing page always makes the statement a reject.
5. An unclear column or a missing year is never guessed. If the print allows two answers, the statement is a reject.
6. No page vanishes. Each one that isn't blank is in one record, in one reject, or listed as skipped.
7. A clear heading is never overruled.
8. A history is whole only if each record follows on from the one before, in its dates and to the cent, and each of its rejected statements has a record.
9. A statement that a named earlier folder holds is never recorded again.
10. An earlier folder never changes.
11. No entry is recorded with a date after its period, or more days before a printed start than `days before period` allows, which is none without that setting. Such an entry makes its statement a reject.

## Other rules
### Pages
- A page that lacks its account or its page number, counting from 1 in each statement, is never attached by its position, so its statement is a reject.
- A page that doesn't print its period is attached only if it comes straight after the statement's previous page. Only a sheet with no account and no page number, such as a banner, may come between them.
- A statement's pages have to come in order, though they may run on into the next file, or be mixed with other customers' pages. A spare copy of the first or last page is rejected alone, and the statement is accepted. Any other page that's printed twice makes its statement a reject.
- A page that breaks off below its column headings or among its entries is a reject if the next sheet has no account, and has either the same page number, or no page number but entries or totals. Any amount in one of that page's columns counts as an entry.
- A sheet with a line of more than 100,000 bytes is an `unplaced_page`, since its file has probably lost its line ends.
- A page that prints two different periods, or no period and two different statement dates, is an `unplaced_page`.

### Accounts and customers
- Account numbers are compared as they're printed. A leader of dots isn't part of one, even where it masks it: ....3456 is recorded as 3456.
- Words between an account's label and a digit leave the page unplaced, even if it gives an account somewhere else. A leader of dots among them isn't a gap, however long it is.
- A mask may be one blank after its digits, as in 1002 ••••, and dots may follow a sort code, as in 20-45-67 ...3456. A single mark that stands apart, as in "Account # 1234", isn't a mask, unless it's a star before the number, or a bullet before at most four digits. Nor is a frame around the line.
- A piece of an account number or a customer is only under another heading if the value is under its own label, and the piece is clear of that label. Text above a value that follows its label isn't a heading.

### Amounts and columns
- An amount has to show two decimal places. A minus, brackets, DR, DB, D, OD, O/D, DEBIT or OVERDRAWN makes it a debit or an overdrawn balance, and a plus, CR, C or CREDIT a credit. Such a word may stand alone at any distance after it. Among plain debits, a minus is a reversal, which counts as a credit.
- Blanks may group an amount's thousands, if it starts a line or follows a gap. A total such as `Closing balance 1 234.56`, with no gap before the 1, is `unreadable`, since that could belong to the words before it.
- A dash that stands further off isn't read as a minus. If one is beside a balance, the statement is a reject, unless entries whose signs are printed change that balance. Two dashes together only fill empty columns.
- A heading is clear if it's squarely over one column of the entries' amounts, and over no other. A heading of debits or credits is also clear for a plain amount that ends just where it does. A page's columns are never taken from another page's.

### Balances and totals
- A statement needs a period with a year, an opening balance and a closing balance. A balance that's brought forward before any entry can open it. A carried-forward line only closes it if its words are a `closing` label too.
- If several amounts follow a label, a total of debits or credits is the first, and an opening or closing balance is the last. The others are only checked on a balance's row in a table, or as a sum's later amounts. A period's label, such as "Statement date", doesn't make a line one of column headings.
- A line's second carried-forward amount, or one beside an opening or closing balance outside a table, has to be the balance there, or at the start or end of its page or statement.
- An unknown word after a carried-forward amount only makes it `unreadable` if that amount opens or closes the statement. A number or punctuation isn't a word. A known overdraft mark that can't be read with its balance, as in `100.00 GBP DR`, makes it `unreadable` too.
- An amount on the next line is only a sum's or a carried-forward label's if it stands under that label with no text beside it, or if the two lines have nothing else. A bare number between a sum's amounts is a count, and isn't checked.
- A sum above a table has to be right either where it stands, or as a summary of what follows: a `total` for the statement or up to that page's end, a `page total` for that page, and a `subtotal` up to the next one. Its debits and credits may be in either order. A lone amount, or one after other words, may be either of those, the net or the balance. It doesn't help to settle columns or years. With no amount, it's just a title.
- A sum on a `table end` line or below it that's all zeros is always taken for the statement's, and never for the sum of what's listed there.
- A later amount on a sum's line belongs to the nearest sum before it that has a gap after its label. A date or a count may come before that gap. An amount that shares its cell with words is only in a column if it ends where that column does. A `debit column`, `credit column` or `balance column` label straight before it says which it is, wherever it stands.
- An amount of a sum in a table is in a column if it's squarely under that column's entries or its clear heading. If the row's amounts aren't each in a column of their own, only a heading of debits, credits or balances counts. If a balance's row has several amounts and none is in a column, they're its debits, its credits and its balance, in that order.
- A carried-forward wording that wraps, onto a second line or a third, is one line, with its amount on any of them or under them. The first line has no other cell of text, the second starts under it and has no date, and only one has amounts. `BALANCE` alone counts as a first half. After any other word, as in `AMOUNT CARRIED`, it needs an amount, no date, and no word after the wording.

### Descriptions and notes
- Text that starts where descriptions do, and touches an entry, is part of it. If it stands apart it's a note, and other text is stripped.
- Text between two amounts goes with the one above, unless the statement shows that its descriptions lead down to their amounts. If it shows both, it's a reject unless the labels say which.
- Dashes that stand apart from any text, in or among the columns of amounts, are left out of descriptions and notes. With no headings, so are any that are more than four blanks after a line's last word.
- A line of a table that has a carried-forward label and then other words, but no amount, is a note, as `BF GOODRICH` and `CARRIED FORWARD FROM DEC` are. Another label in a cell of its own doesn't count as words.
- On a later page with no column headings and no brought-forward line, text needs a blank line between it and the page's heading, which runs down to the last line that gives an account, a customer, a period or a page number. If the page has no entries, text directly above its closing balance, carried-forward line or page total, starting in that label's column, is the next part of the description. A total or a subtotal may come between them. Text that stands alone above the page's first entry, and starts where descriptions do, is a note.

### Dates
- A single date that follows "from", or has a later one straight after it or under it, isn't taken for the statement's date, unless the later one is under another heading.
- A total's date may be anywhere on its line, except after another label.
- An entry with no date has the date above it, even that of a balance on its page. The period's first day beside such a balance is passed over, and its last day makes a reject, unless the entries have reached it. A second date or a reference before the description stays in the description.
- A number that's one blank after a day and a month is their year, unless the page's heading or its other entries show that descriptions start there.
- A period's two-digit year is from 1950 to 2049.
- Ten years before a statement of 29 February is 1 March.
- An opening line's date isn't a printed start, so no entry may be dated before it if the period prints none.
- An early entry may stand even above a subtotal for a later month, and doesn't help to settle the other entries' years. An entry with no date takes an early date from above it like any other.
- A date that fits both the early days and the period is early only if the other entries and the dated totals are in date order, and its day in the period would be out of that order by more than `days before period`. Otherwise it's `ambiguous`, even above a subtotal for its month in the period.

### Duplicates, earlier runs and histories
- A later statement for one account, customer and last day is a duplicate even if it differs from the first. One that doesn't pass keeps its own reason.
- An earlier folder's line is damaged if it isn't a record or a reject as this program writes them. That includes a blank line, an unknown field, a period that ends before it starts, and a record whose entries don't lead from its opening balance to its closing one. Rejects are checked even without `--history`.
- A reject is matched with a record by its account, customer and last day alone. So a duplicate makes a `rejected` break if the folder with its record isn't named.
- Histories are sorted by the characters of the account and the customer, so account 10 comes before account 9.
- A run without `--history` leaves any history.jsonl in its folder alone, even one from a run that didn't finish.
