# unprint

unprint turns a bank's archived print files back into records. It's for statements that only survive as the text that was sent to a printer.

You give it a few labels, which are the words that the bank printed beside each figure. It separates the statements, finds their columns, strips headings and advertising, and rejoins entries that are broken across lines or pages. The printed totals settle unclear columns and missing years. It writes a record for each statement that agrees with its totals, and rejects the rest with a reason.

Some prints still give a wrong record, so read [Limits](#limits) before you rely on a run.

## A first run
Build it with `stet build`, which writes tmp/main. The commands below run from the project's top folder. Here is a small print file:

    $ cat examples/small/january.prn
    NORTHGATE BANK                                  Page 1 of 1
    Account number  10000001
    Statement period  1 Jan 1999 to 31 Jan 1999

    Date    Details                Paid out   Paid in   Balance
            Opening balance                              100.00
    04 Jan  STANDING ORDER TO         10.00               90.00
            RIVERSIDE LETTINGS
    20 Jan  PAY                                 50.00
            Closing balance                              140.00

Its labels say what each of the bank's wordings means:

    $ cat examples/small/labels.txt
    dates: day first
    account: Account number
    period: Statement period
    page: Page
    opening: Opening balance
    closing: Closing balance
    date column: Date
    description column: Details
    debit column: Paid out
    credit column: Paid in
    balance column: Balance

The command reads both, and writes one line of JSON for the statement:

    $ tmp/main --labels examples/small/labels.txt --out tmp/first examples/small/january.prn
    1 accepted, 0 rejected, 0 skipped
    $ cat tmp/first/statements.jsonl
    {"account":"10000001","period":{"start":"1999-01-01","end":"1999-01-31"},"opening":100.00,"closing":140.00,"pages":[{"page":1,"file":"examples/small/january.prn","sheet":1}],"entries":[{"date":"1999-01-04","description":"STANDING ORDER TO RIVERSIDE LETTINGS","amount":-10.00,"balance":90.00,"inferred":false,"lines":[{"page":1,"line":7},{"page":1,"line":8}]},{"date":"1999-01-20","description":"PAY","amount":50.00,"inferred":false,"lines":[{"page":1,"line":9}]}],"notes":[]}

[examples/january.prn](examples/january.prn) is a longer print, with advertising, a page break and a lost page. Its labels are in [examples/labels.txt](examples/labels.txt).

## Mending a reject
The next month's print says `New balance` where January's said `Closing balance`. The labels lack that wording, so the statement is rejected, and rejects.jsonl says why:

    $ tmp/main --labels examples/small/labels.txt --out tmp/second examples/small/february.prn
    0 accepted, 1 rejected, 0 skipped
    $ cat tmp/second/rejects.jsonl
    {"reason":"missing_balance","message":"there's no closing balance","account":"10000001","period":{"start":"1999-02-01","end":"1999-02-28"},"pages":[{"page":1,"file":"examples/small/february.prn","sheet":1}]}

The rejected pages are in rejects.txt, which is itself a print file. Add the label, and run that file into a new folder. Name each earlier run with `--earlier`, so that no statement is recorded twice:

    $ cp examples/small/labels.txt tmp/labels.txt
    $ echo 'closing: New balance' >> tmp/labels.txt
    $ tmp/main --labels tmp/labels.txt --out tmp/mended --earlier tmp/first --earlier tmp/second tmp/second/rejects.txt
    1 accepted, 0 rejected, 0 skipped

If the print itself is at fault, as with a misprinted date or a lost page, mend a copy of rejects.txt and run that. Leave out `--asa` and `--page-length`, since rejects.txt is always plain text with form feeds.

## The command and its files
Name the print files in the order that they were printed. They may be UTF-8 or Latin-1, with pages that end at form feeds. Add `--asa` if each line starts with a carriage control character, or `--page-length 66` if pages are just counted out in lines.

It exits with 0 if it accepted something and rejected nothing, with 1 after any other finished run, and with 2 if it couldn't finish. `--history` has its own rule, below. It won't write to a folder that already has records.

| File | What it holds |
|-|-|
| statements.jsonl | A line for each accepted statement: `account`, any `customer`, `period`, `opening`, `closing`, `pages`, `entries` and `notes`. It's saved last, so if it's there, the run finished. |
| rejects.jsonl | A line for each reject: a `reason`, a `message`, its `pages`, and its account and period if they're known. |
| rejects.txt | The rejected pages as a plain print file, to mend and run again. |
| skipped.jsonl | The sheets with no sign of a statement, such as banners and leaflets. |
| history.jsonl | With `--history`, a line for each account and customer. |

A page reference gives the printed `page` number, the `file`, and which `sheet` of that file it is, not counting blank ones. An entry's `lines` give the page and the line of each of its parts.

A debit is negative. `balance` is there if one was printed. `inferred` means that the totals gave the amount its sign, since no heading or mark did. `notes` keeps text that was printed among the entries, or alone above a later page's first one, but isn't part of one.

Of two statements with the same account, customer and last day, the first that passes is kept, and the other is a `duplicate`.

A reject's `reason` is one of missing_page, miscounted_pages, unplaced_page, totals_differ, missing_balance, unreadable, bad_date, ambiguous, carried_forward and duplicate.

## Labels
Each line of the labels file is `NAME: WORDS`, as in [examples/labels.txt](examples/labels.txt). Repeat a name for each wording that the bank used. Case and punctuation don't count. A value may follow its label or stand under it. **Give each total's whole wording,** apart from dates, words such as "for this period", and a count such as "(2 items)" or "1 item".

| Name | The words that are printed |
|-|-|
| `account`, `period`, `page` | before the account number, the period or statement date, and the page number. These are required. |
| `customer` | before anything else on every page that tells customers apart, such as a sort code. |
| `last page` | only on a statement's last page. If its pages don't say "of 3", a statement without these words is a reject, since a lost last page couldn't be noticed. The words only count if nothing but a date, a number, an amount or punctuation follows them before a gap or the line's end. So `End of statement period` doesn't count, but `End of statement  period` does, and `End of statement. Thank you` needs a label of its whole wording. |
| `opening`, `closing` | before those balances |
| `carried` | on carried-forward lines. Some are always known, as [Carried-forward lines](#carried-forward-lines) says. A wording may wrap onto the next line. |
| `debit total`, `credit total` | before the whole statement's totals |
| `total`, `page total`, `subtotal` | on rows that add up the columns since the statement's start, the page's start, or the last subtotal |
| `date column`, `description column`, `debit column`, `credit column`, `amount column`, `balance column` | over those columns, if there are headings |
| `table end` | at the start of a line below which the page has no more entries |
| `ignore` | at the start of advertising that would pass for part of the table. No total on that line is checked. |

The file may also have these settings. Only `dates` is required.

| Setting | Its values |
|-|-|
| `dates` | `day first` or `month first` |
| `decimal` | `point`, which is the default, or `comma` |
| `amounts` | `first line` or `last line`, for the line of a wrapped entry that has its amount. Without it, that's worked out. |
| `days before period` | a whole number from 0, the default, to 31. See [Early entries](#early-entries). |
| `longest period` | a whole number from 1, for the most days in a history's statement that prints no start. The default is 35. |

## Earlier runs
`--earlier FOLDER` names a finished run's output, and may be repeated. Its records count as already accepted, so a statement that passes with the same account, customer and last day is a `duplicate`, and the message names that folder. If several folders have that record, the first that's named counts. Earlier records aren't written again or counted as accepted. **So name every earlier folder each time,** since a run's folder has only its own records.

An earlier folder is never changed, and `--out` can't be inside one. If its statements.jsonl or rejects.jsonl is missing or damaged, the run names the file and any bad line, writes no records and exits with 2.

## Histories
`--history` makes a history for each account and customer, from the records and rejects of this run and the earlier ones. With `--earlier` too, the print files may be left out:

    $ tmp/main --labels tmp/labels.txt --out tmp/all --history --earlier tmp/first --earlier tmp/second --earlier tmp/mended
    0 accepted, 0 rejected, 0 skipped
    1 whole, 0 broken (0 gap, 0 overlap, 0 balance, 0 rejected)

The second line counts the histories, and then their breaks. A history is whole if it has no breaks. The run exits with 0 only if it rejected nothing, there's a history, and all are whole. Any other finished run exits with 1.

Records are taken in order of their last days, and each is compared with the one before. A pair has at most one of the first three breaks, the first that fits.

| Break | What it means |
|-|-|
| `overlap` | It starts before the previous last day. Starting on that day is fine. |
| `gap` | It starts more than one day after the previous last day, even if the balances agree. If it prints no start, the last days are more than 35 days apart, or the labels' `longest period`. |
| `balance` | Its opening balance isn't the previous closing balance. |
| `rejected` | This last day has a reject but no record. The records on either side aren't compared. |

history.jsonl is sorted by account and then customer, with no customer first:

    {"account":"10000001","statements":2,"from":"1999-01-01","to":"1999-03-31","breaks":[{"kind":"gap","end":"1999-03-31","opening":140.00,"previous_end":"1999-01-31","previous_closing":140.00}]}

Any `customer` follows `account`. `statements` counts the records. `from` is the first record's start, or else its last day, and `to` is the last record's last day. With no records, both are left out. Breaks are in order of `end`, and a `rejected` one has only `kind` and `end`.

## Limits
### What can give a wrong record
In each of these cases, a statement can be accepted with no warning. Totals can't vouch for a date or a description. Nor can they notice two errors that cancel out, such as a damaged amount and an `inferred` sign, or a mark that's passed over on both the opening and the closing balance.

**Two accounts or customers can be taken for one.** Their pages can then be joined, one's statement can be called the other's duplicate, and they share a history.
- Accounts are taken for one if they only differ beyond the pieces that [Account numbers](#account-numbers) describes. That goes for a piece that's nine blanks away, for `AB` or `01A` after a gap, and for `1002 3456` or a sort code such as `12-03-45` after four blanks. Give a `customer` label if your print has those. An unrelated figure that fits the rule is taken as part of the number.
- The line below an account's label can be taken for the account. That happens if another label or a gap of more than eight blanks comes before the first digit beside the label, or if a date or an amount is straight after the label.
- `Account number  PENDING` takes an address on the line below as the account, such as `1 HIGH STREET BRANCH`.
- A mask that isn't known, such as `x3456` or `... 3456`, passes for a whole number.
- Customers are taken for one if they only differ beyond the pieces that [Customers](#customers) describes. That goes for a piece that's nine blanks away, and for one that only looks like a label or a date: `MR  PAGE` is read as `MR`, and so is `MR  B F SMITH` if `B/F` is a label.
- `PAGE  J` with its gap, and `PAGE 3 LTD`, are passed over as labels, and give the line below or no customer. `ACME CONT HIRE` is cut at `CONT`, and read as `ACME`.
- A heading beside a customer's label, as in `Name   Branch`, is itself read as the customer unless it's a label too.
- A `customer` label that's one blank after other text, as in `Sort code 20-45-67 Name: SMITH J`, isn't read at all.

**Entries can be lost or made up.**
- Running rejects.txt again can accept a statement that wasn't mended, since its pages no longer have their old neighbors. A page that a stray form feed tore is accepted without its second part, if that part's entries cancel out. A page with no period is joined to one that another customer's statement had parted it from.
- A page that prints no period can join another month's statement, if it comes straight after that one's page and the balances and dates fit.
- A page that brings forward its totals as well as its balance, as with `Totals brought forward`, loses what's above its first dated entry. That may be the end of a description, or entries that cancel out.
- Entries that cancel out become notes if their amounts have an unknown mark, as a cheque and its return do when each is printed as `20.00*` or `20.00 R`.
- A stray form feed is only noticed if the page breaks off below its column headings or among its entries. One that's above them, or below a carried-forward or closing line, leaves what looks like a whole page, so entries after it are lost if they cancel out.
- A carried-forward wording that's neither known nor a label, such as `Bal c/d`, can become a debit and a credit of the whole balance in the middle of a page. It can at a page break too, if the page also says `Carried forward to page 2` with no amount. A carried 0.00 in unknown words can become an entry anywhere.

**An amount can have the wrong sign.**
- An overdraft is taken to be in credit if it's marked in a way that [Overdrafts](#overdrafts) doesn't cover. That goes for `100.00 OVD`, `100.00 *`, `100.00  S` with its gap, and a word after the currency or the date. No total shows that if the month is quiet or every sign is `inferred`.
- Headings of debits and credits aren't recognized unless their line also has a `date column` or `description column` label. So the totals can overrule headings that are on two lines, or that start with unknown words such as `Posted     Particulars`. Those signs are marked `inferred`.
- Column headings that are underlined across their gaps aren't recognized, so the totals can overrule them too.
- A code letter after an amount overrules its heading. `20.00  C` under `Paid out` is recorded as a credit, and `20.00  D` under `Paid in` as a debit, and neither is marked `inferred`.

**A wrong total can pass.** These four are known faults, since the totals have their labels and ought to be checked:
- An amount isn't checked if it's joined to a letter, or by one point to a digit, as in `Carried forward91.00` and `Carried forward to page 2.91.00`. The first joins a description too.
- Nor is one that reads as a rate or a date, such as `11.00%` or `11.01.`, if its line has another amount.
- Nor is a carried-forward amount that's on the next line with other words, as in `to page 2   91.00`.
- Nor is a total that's one blank after a word, such as the second in `Total paid out 10.00 GBP Total paid in 51.00`.

These aren't checked either:
- A total whose wording differs from its label by more than [Labels](#labels) allows, or wraps onto a second line. That goes for `Total paid out GBP 11.00`, `Total paid out in January`, `Total paid out during this period`, `Total paid out (2 transactions)` and `Totals: Debits 31.00  Credits 51.00`.
- A total that's made bold with `ESC[1m`, or printed as `Total paid out NIL`.
- A running balance that's printed as `91.00*`. It joins the description.
- A total on an `ignore` line, as in `Continued overleaf   Page total 11.00`. That's how to pass over an unrelated figure that has a total's label.
- A further amount beside a total of debits or credits, such as the second in `Total paid out  10.00  51.00`, or beside a balance that isn't a row of a table.
- An amount under a total's label that's among column headings, as in `Date   Total paid out`.
- An amount after other words, if the sum's label has no gap after it, such as the second in `Totals 10.00  Credits 51.00`.
- The order of a sum's amounts, if no column or label says which is which. So `Totals  Debits 50.00  Credits 10.00` passes with its amounts the wrong way round, unless those words are column labels.
- A count of items, such as `(2 items)`.

**An entry can have the wrong date.**
- An entry takes the date above it if its own has no digit left, is misprinted beside a balance, or is alone with a blank line or a page break below it. So can one whose page has no date heading, or whose date runs into a description that has its amount on a later line. A date that's misprinted as another date is never noticed.
- An entry loses its first line if that has the words of two column labels, as `09 Jan  BALANCE TRANSFER DETAILS` does. The line is taken for headings, so the entry gets the date above it and an `inferred` sign.
- Advertising that starts with a date, such as `29 Jan is the last day to apply`, joins the next entry that has no date, and dates it. It can also turn the rest of a description on the next page into a note.
- An entry with no date, below a dated subtotal such as `20 Jan  Subtotal`, takes the date of the entry above that subtotal.
- `--asa` on a plain file, such as rejects.txt, takes the first character off each line. If the heading is indented, the statement can still be accepted, with `24 Jan` recorded as 4 January.
- A period's start can be taken for the statement's date, which puts each entry with no year a year early. That happens with an unknown joining word, as in `1 Jan 1999  bis  31 Jan 1999`, and with an end that's further right on the next line, or misprinted there under its joining word.
- With no printed start, an entry that's dated after its statement gets the year before. `01 Feb` on a statement of 31 Jan 1999 is recorded as 1 Feb 1998, even below `01 Jan  Opening balance`, unless the order of the other entries rules that out.
- With no printed start, a description's number can pass for a year in the last ten. A lone `04 Jan 95 FUELS`, with no heading to show where descriptions start, is recorded in 1995.
- In a long period, an entry that's out of order can be a year early. In one of 13 months, that happens to `06 Jan` above `04 Jan`. On a statement for 1999 with `days before period: 7`, it happens to `31 Dec` above `15 Jun`.
- Without `days before period`, an early date that fits the period is put in it. `30 Dec` on a statement for all of 1999 is recorded in 1999, even as its first entry.

**A description can lose a line.**
- A line is stripped if it doesn't start where descriptions do, or up to four columns further in.
- So is one that starts and ends with punctuation, such as `* SAVINGS *` or `- REF 12 -`, and one with the words of two column labels, such as `PAID IN  VALUE DATE 12 JAN`.
- A last line that's just `BALANCE` is lost if it's straight above `Carried forward`.

### What can be missed
A file in EBCDIC, or one whose lines end in a bare carriage return, has all its statements listed as skipped. If another file has a good statement, the exit code is still 0, so look at skipped.jsonl.

An earlier folder's damage isn't noticed if whole lines were removed, or if an edit leaves a valid line whose entries add up.

A whole history can't show:
- Months that were lost from either end, or an account that was lost altogether. Compare `from` and `to` with what you expect.
- A reject with no account or no period, such as any `unplaced_page`. It's in no history, and doesn't affect the exit code if it's an earlier run's.
- A lost statement before one that prints no start, if it left the balance as it was and the last days on either side are within the longest period. Nor can it show an overlap with such a statement.
- That a reject differs from the record with its last day, or that two earlier folders disagree about a record.
- That two histories are one account's. If the number or the customer is printed differently from some month on, or the labels change how they're read, each part is judged alone.
- That one history is two accounts', if they're taken for one.

### What can reject a good statement
- Credit card and loan statements aren't supported. A balance has to be the customer's money, which credits raise. Entries have to run oldest first, apart from early ones, with their dates in the first column.
- Unsigned amounts in one column are only settled one by one if there are at most 10 between two printed figures. A statement with more than 4,096 readings open at once is a reject. Beyond these, a match could be chance.
- Words between an account's label and its number, as in `Account number  SAV 10000001`, make an `unplaced_page`. Without the gap, as in `Account number: SAV 10000001`, the page is only placed if it gives an account somewhere else.
- Unrelated text that fits the rule for customers is taken as part of the customer, so it has to be the same on every page.
- A description's line that's only a figure, such as `2.78`, can be taken for an amount.
- An entry whose description has a carried-forward wording, such as `BALANCE CD 1234`, is taken for a carried-forward line.
- Below `Totals brought forward` and a brought-forward balance, a page's first entries are lost if they have no dates, so the totals differ.
- An unrelated figure is checked if it has a sum's label above a table, or is on a sum's line. So is an entry such as `TOTALS  FUEL STOP`. A sum that's out of line fails if one of its amounts lands under the wrong heading.
- A total is `unreadable` if punctuation that could be a sign touches it, as in `90.00*` and `Total paid out------10.00`, even if it's right.
- A short advertisement with a digit, such as `Call 0800`, is `unreadable` if it stands where an entry's date would. So is a date such as `18 Jan*` or `Mon 18 Jan`.
- A statement is a `bad_date` if its date is followed by a joining word and a number, as in `31 Jan 1999   Up to 56 days free`.
- So is one whose period is printed as `1 to 31 January 1999`, and one whose first entry has no date, even if there's one beside its opening balance.
- Advertising that starts like a date, such as `24/7 banking is here`, can date the next entry and make a `bad_date`. So can a second date that's one blank after the first, as in `04 Jan 06 Jan`, since its day is read as a year.
- With no printed start, a year in an address beside the opening balance is taken for that balance's date. `1950 MAIN STREET` makes the statement `ambiguous`, and `SYDNEY NSW 2000` a `bad_date`.
- A dozen or more entries of 0.00 make a page `ambiguous` if they're in one column with no signs, even with running balances.
- In a period of about a year or more, `days before period` can make a new reject. On a statement for all of 1999, `28 Dec` is `ambiguous` unless something rules out 1999, even as the last entry. If you know that it isn't early, run that reject again without the setting.

### Speed and memory
It reads about 20 MB a second. It keeps only unfinished statements in memory, along with a small key for each accepted or earlier one. Earlier records are read one at a time. `--history` also keeps each statement's dates and balances, and took 550 MB in all for a million accounts of one statement each.

## How the print is read
A gap is two or more blanks. A sum is a `total`, a `page total` or a `subtotal`. [NOTES.md](NOTES.md) has the finer rules.

### Account numbers
The print can't always show where a number ends, so there's one rule. The number runs to the first gap. It takes any groups of three or more digits and dashes that are up to three blanks on. Then it takes each further piece that's up to eight blanks on, has a gap or the line's end after it, and is only digits and dashes, or one letter, or a masked number such as `****3456`. It stops at such a piece if it reads as a date or stands under another heading. Each gap is recorded as one blank, as in `20-45-67 10023456`.

A page is an `unplaced_page` if a gap, words and then a digit follow the label, whatever is on the line below. Without the gap, that label is passed over.

A page whose number is masked needs a `customer`, or it's an `unplaced_page`. The known masks are `*`, `#`, `xx`, `XX`, the bullet `•`, characters that were struck over, and two or more dots (or `…`) straight before the last four digits or fewer, as in `...3456`. Dots before a longer number are only a leader.

### Customers
A `customer`'s first piece, beside or under its label, counts whatever it starts with, as `PAGE J` and `B F SMITH` do. It's only passed over if it's just a label, or starts with one and has a digit. The words `continued`, `contd` and `cont` count as labels here, and a name is cut at one that isn't its first word.

A customer takes each further piece of its line that's up to eight blanks on. It stops at a piece that starts with another label or a date, or stands under another heading. Each gap is recorded as one blank, as in `MR A SMITH`.

### Totals
Where a sum's label has a gap after it, each later amount on its line is checked, whatever words come before it. Unless a column or a label says which it is, it may be that sum's debits, credits, net or balance.

A sum above a table could be about the entries before it or a summary of those below it, so it passes if it's right either way.

Punctuation or a currency sign that touches the amount of a total, a balance or a carried-forward line doesn't hide it. The amount is checked after dots, stars, `$`, `£`, `€`, `¥` or one of `,;:=_)]`, as in `Total paid out...10.00`, and before a point, a comma or a semicolon. Anything else could be a sign, so the statement is `unreadable`.

### Carried-forward lines
These are known without a label: `carried` or `brought` before `forward` or `fwd`, and `balance` before `forward`, `fwd`, `c/f`, `b/f`, `c/fwd`, `b/fwd`, `c/d`, `b/d`, `carried down` or `brought down`.

Any other wording needs a `carried` label, even `Bal c/d` or `Carried down`. If a page break has no known carried-forward line, a debit and a credit of the whole balance on its two sides are taken for one in unknown words, and make a reject.

### Periods
A period's two dates are joined by dashes, or by `to`, `through`, `thru`, `until`, `till` or `up to`, with or without a colon. They may be a gap apart, or on two lines if the second starts under the first one's label, date or joining word. If a number that isn't a date follows those, the statement is a `bad_date`. After a gap, any other word makes the first date the statement's date, as in `31 Jan 1999   Next statement  28 Feb 1999`.

### Dates that can't be read
Text with a digit that's under the first `date column` heading, and left of the descriptions, has to be a date if it's beside an entry or alone straight above one. Otherwise the statement is `unreadable`, as it is for `I8 Jan`. A month or a year, such as `Jan 1999`, may stand above an entry that has its own date.

### Years
Where the period allows several years, entries that aren't early are taken to be in date order. A statement that prints no start reaches back one year from its date, unless its opening line, its first entry or a subtotal gives an earlier one.

With no printed start, an entry is a `bad_date` if its two-digit year puts it more than ten years before the statement's date. On a statement of 31 Jan 1999, `31 Jan 89` passes, and `30 Jan 89` and `01 Feb 99` don't. A four-digit year has no such limit.

### Early entries
A card purchase may be printed with the day that it was made. With `days before period: 7`, an entry may be dated up to seven days before its period's printed start. So on a statement for January 1999, `25 Dec` is recorded as 1998-12-25, while `24 Dec` and `01 Feb` are each a `bad_date`. Such an entry may stand anywhere, keeps its place and counts in the totals. The record's `period` stays as it's printed, and histories and duplicates go by that. A later run can read the record back whatever its own labels say. The setting does nothing for a statement that prints no start.

On a statement for all of 1999, `28 Dec` could then be in 1998 or 1999. It's recorded as 1998 if the order of the entries or a dated subtotal rules out 1999, as when `04 Jan` comes below it.

### Overdrafts
An opening or closing balance is `unreadable` if an unknown word is one blank after it, as in `100.00 owing`. A known mark such as `DR` is allowed there. So is another label, three capitals, which are taken for a currency, and a date, with or without `at`, `on`, `as at` or `as of`.

## What's proved
The compiler proves the rules in this section for every input. The proofs start from what was read: the words, labels, dates and amounts on each line, and each page's account, customer, period and number. **They don't show that the print was read correctly.** A total that wasn't recognized isn't checked, and two accounts that were read alike count as one. [Limits](#limits) has cases of both.

Every statement goes through one last check, at run time, before its record is made. That check is proved to let a statement through only if:
- Its entries lead from its opening balance to its closing balance, and reproduce the `balance` of each entry that has one, to the cent.
- They reproduce each recognized opening balance, closing balance, total of debits and total of credits, taken over the whole statement.
- They reproduce each recognized carried-forward balance, and each amount of a `total`, `page total` or `subtotal`. Here the proof only says that the amount is right for some run of the entries. Choosing that run, and the column, is only tested. So is taking the opening or closing balance from a carried-forward line.
- No line that was recognized as a carried-forward line is part of an entry.
- Its pages are numbered from 1 with no gap, and match any printed page count. Either that count or the last page's words show that there are no more.

Those proofs leave out sums below a `table end` line, further amounts beside a balance, and the wrong totals that [Limits](#limits) says can pass.

These are proved too:
- A total is always recognized if its label starts a line or follows a gap, and the next word was read as an amount. Reading one that punctuation touches is only tested. This leaves out an `ignore` line, a line with the word "item" or "items", and a label that's part of another total's.
- Pages are only put together if the same account and customer were read from each. Those that print a period have the same last day, and the same first day where that's printed.
- A record has just the account, customer, balances, entries, notes and pages of the statement that was checked. Its period is one that those pages print.
- No entry's recorded date is after its period, or more days before a printed start than `days before period` allows.
- Settling an entry's year never changes the day, the month or a four-digit year that was read. A two-digit year keeps its digits.
- When years are settled with no printed start, a two-digit year never puts an entry more than ten years before the statement's date. Telling that step whether a start was printed is only tested, and nothing is proved about how early such a statement's other entries can be.
- No page vanishes. Each sheet that's read is named once, by a record, a reject or a skipped line. Which sheets are skipped is only tested.
- A statement that passes is accepted, unless one was already accepted for the same account, customer and last day.
- Once an earlier run's record has been read back, no statement with its account, customer and last day is accepted.
- A record or a reject only goes in the history of its own account and customer. A reject never takes a record's place, and of two records with one last day, the first is kept.
- A history is whole if, and only if, there's a record for each of its rejects' last days, and no record has an `overlap`, a `gap` or a `balance` break with the one before it. [What can be missed](#what-can-be-missed) says what a whole one can't show.

## What's only tested
These jobs are checked on examples and on random statements, but aren't proved:
- Reading the print is only tested. That covers cutting files into sheets, and finding words, amounts, labels, accounts with their pieces and masks, customers, periods, page numbers, columns, running balances, dates and descriptions.
- Recognizing a total is only tested if it has a date, a count or other words after its label, or its amount below it. So is finding a sum's later amounts, a carried-forward wording that wraps, a date that can't be read, an unknown word after a balance, the last page's words and a torn page.
- Placing a page that prints no period is only tested. So is holding entries to clear headings, and settling columns and years without a guess.
- It's only tested that good statements and early entries are accepted, and that a statement with no start is read the same whatever `days before period` says.
- Reading the settings and writing the files are only tested. So is reading earlier folders back, noticing their damage and leaving them unchanged.
- Passing each record and reject to the histories is only tested. So are each break's kind and fields, a history's count and dates, the order of histories, the summary and the exit code. Random histories are compared with a plain walk through the calendar.

The tests include a pretend bank that prints random statements in changing layouts and wordings, with subtotals, summaries, masked accounts, and periods of a month or of years. They lose, mix and damage its pages, put each figure a cent out, and plant wrong totals anywhere on a page. Signs and years are also compared with trying every choice. Other tests vary how periods, masks, customers, overdrafts and thousands are spaced, move totals out of line, and put dashes and text that looks like a label among the entries. They also start accounts with words and names with labels, misprint dates, and put each punctuation mark against each kind of total.

## Changing the program
`stet prove` checks the proofs, and `stet test --scripts` runs the tests, including this page's commands. [NOTES.md](NOTES.md) has the rules that a change has to keep.

In src/, `printer` cuts a file into sheets, and `pages` reads each one with `lines`, `rows` and `header`. `bundles` puts a statement's pages together, `recover` settles its columns, entries and years, and `statement` makes the last check. `archive` decides what becomes of each sheet, and only `main` uses files.

A subject's tests are in a file of that name, such as accounts.tests or carried_forward.tests. They print pages with prints.tests and read them back with spool.tests. The pretend bank is bank.tests, which shares no code with the program.
