# Reviews

## 2027-01-08, at d4dade5
I tried about 70 hand-made statements: early entries, years with and without a printed start, totals among words, text that looks like labels, carried-forward lines in unknown words, and files that are cut short or named twice. I also ran rejects again, reached earlier folders through links, ran twice into one folder at once, read an 83 MB archive, and read back a statement of 20,000 pages. About 450,000 randomly damaged copies of the example files gave no panic, and the same histories when they were read back. I found five bugs, none of them in `days before period`.

Each input is this statement with the changes that are given, run with examples/labels.txt. As it stands, it's rightly accepted.

    Page 1 of 1
    Account number  10000001
    Statement period  1 Jan 1999 to 31 Jan 1999

    Date       Details                     Paid out   Paid in   Balance
               Opening balance                                   100.00
    04 Jan     SHOP                           10.00
               Closing balance                                    90.00

### Bugs, worst first
**1. An account number that starts with a word is replaced by the line below it, so two customers are taken for one.** In place of the account's line, print:

    Account number  SAV 10000001
    1 HIGH STREET BRANCH

The account should be `SAV 10000001`, or else the page a reject. It's accepted with exit 0 and `"account":"1 HIGH STREET BRANCH"`. A second statement, for `SAV 20000002`, is then rejected as its `duplicate`. If `Page 1 of 2` is for `SAV 10000001`, and `Page 2 of 2` is for `SAV 20000002` with balances that follow on, they become one record with both customers' entries. SPEC.md and rules 3 and 7 of NOTES.md forbid that, and README.md's limits on account numbers don't include it.

**2. With no printed start, a two-digit year can put an entry up to a century early.** In place of the period's line, print `Statement date  31 Jan 1999`. Each of these is then accepted with exit 0:

| The entry starts | It's recorded as | The right answer |
|-|-|-|
| `01 Feb 99  SHOP` | 1899-02-01 | `bad_date`, as it is for `01 Feb 1999`, since it's after the statement |
| `01/01/00   SHOP`, with `Statement date  31/12/99` | 1900-01-01 | `bad_date`, likewise |
| `04 Jan 06 Jan  SHOP`, which has a second date | 1906-01-04, `Jan SHOP` | 1999-01-04 with the second date in the description, or a reject |
| `04 Jan 24 HOUR GARAGE` | 1924-01-04, `HOUR GARAGE` | 1999-01-04, or a reject |

README.md says that such a statement reaches back one year. Its warning about the year before is for dates that print no year.

**3. A wrong total is accepted if it has a comma and more words after it.** Below the closing balance, add:

    Total paid out 11.00, Total paid in 51.00

It should be a reject, since 10.00 was paid out and nothing in, and both wordings are labels in full (SPEC.md, and rules 1 and 8). It's accepted with exit 0. So are `Total paid out: 11.00; Total paid in: 0.00`, `Page total 11.00, thank you`, `Totals 11.00, 0.00` and `Total paid out 10.00 GBP Total paid in 51.00 GBP`. Without its comma, the first is a `totals_differ`. None is among README.md's totals that can be wrong unnoticed.

**4. An entry whose first line has the words of two column labels loses that line, and takes another entry's date.** In place of the entry and the closing balance, print:

    02 Jan     SHOP
               LEEDS                          10.00
    09 Jan     BALANCE TRANSFER DETAILS
               REF 1234                       20.00
               Closing balance                                    70.00

The second entry should be 1999-01-09, `BALANCE TRANSFER DETAILS REF 1234`. It's accepted with exit 0 as 1999-01-02, `REF 1234`, and `inferred`, although it's under `Paid out`. The lost line isn't in `notes`. A description's later line, such as `PAID IN  VALUE DATE 12 JAN`, is lost too.

**5. Running rejects.txt again, unmended, accepts a statement that lacks part of its pages.** Make the statement `Page 1 of 2`. In place of its closing balance, print a stray form feed and then:

    05 Jan     CHEQUE                                   20.00
    06 Jan     CHEQUE UNPAID                  20.00

Follow that with `Page 2 of 2`, which has the same account, period and headings, and the closing balance of 90.00. The run rightly gives a `missing_page` and an `unplaced_page`. Now run its rejects.txt, as one would after adding a label for some other reject. It should still be a reject, since nothing was mended (rule 4). It's accepted without those two entries, and only the torn half is still a reject.

Likewise, a page 1 and a page 2 that prints no period are each a `missing_page` if another customer's accepted statement is between them. In the second run they're joined and accepted, with exit 0, if their balances and dates fit. NOTES.md only allows that for a page that came straight after the other.

### For the owner to decide
I saw each of these. README.md or NOTES.md names the first group, and each could hurt a user.
- **Accounts and customers can be taken for one.** With nine blanks in `20-45-67         10000001`, the account is `20-45-67`, and another customer's page 2 was attached. `x3456` passes for a whole number, and `MR  PAGE` is read as `MR`.
- **An overdraft can be recorded as a credit.** A quiet month at `100.00 OVD` has balances of +100.00.
- **Entries that cancel out can be lost,** with exit 0. A cheque and its return, each printed as `20.00*` or `20.00 R`, become notes. After a stray form feed below a carried-forward line, such a pair with no dates is skipped.
- **A year can be wrong.** With no printed start, `01 Feb` on a statement of 31 Jan 1999 is in 1998, even below `01 Jan  Opening balance`. In a period of 13 months, `06 Jan` above `04 Jan` puts the first a year earlier. With `days before period: 7`, a statement for 1999 that lists `31 Dec` above `15 Jun` has the first in 1998.
- **NOTES.md's open question stands.** With 7, a last entry of `28 Dec` makes a statement for 1999 `ambiguous`, where the ticket would accept it.
- **A wrong total can pass** on an `ignore` line, or as the second amount of `Total paid out  10.00  51.00`, or in `Total paid out GBP 11.00`, whose label lacks the currency.
- **A page with no period can join another month's statement,** if it comes straight after that one's page and the balances fit.
- **A description's line is dropped** if it's indented by five columns.

These aren't named, but an owner could have wanted them:
- A file whose lines end in a bare carriage return is overprinted, and its statements are listed as skipped. If another file has a good statement, the exit code is 0.
- `Balance c/d` and `Balance b/d` between two months on one page become a debit and a credit of the whole balance, unless they're labels. At a page break they make a reject.
- A description's line that starts and ends with punctuation, such as `* SAVINGS *` or `- REF 12 -`, is stripped as advertising, even where it touches its entry.
- A period that's printed as `1 to 31 January 1999` isn't read, so the statement is a `bad_date`.

## 2027-01-08, a second review, at c29b086
I looked where the review above didn't, with about 170 hand-made inputs: how a period's dates are joined, customers' names, the tops and feet of pages, dates that can't be read, advertising that starts with a date, headings, leaders, printer codes and other encodings. I found eight more bugs. I found none in huge amounts, a piped or missing input, or an output folder with links to an earlier one's files. Nor was anything slow: 20,000 unfinished statements took 2 seconds, 2,000 pages of unsigned amounts 1 second, and one page of 80,000 undated entries 7 seconds.

Each input is this statement with the changes that are given, run with examples/labels.txt. `<FF>` is a form feed. As it stands, it's rightly accepted.

    Page 1 of 2
    Account number  10000001
    Statement period  1 Jan 1999 to 31 Jan 1999

    Date       Details                     Paid out   Paid in   Balance
               Opening balance                                   100.00
    04 Jan     SHOP                           10.00
               Balance carried forward                            90.00
    <FF>Page 2 of 2
    Account number  10000001
    Statement period  1 Jan 1999 to 31 Jan 1999

    Date       Details                     Paid out   Paid in   Balance
               Balance brought forward                            90.00
    18 Jan     GARAGE                         20.00
               Closing balance                                    70.00

### Bugs, worst first
**1. A period's start can be taken for the statement's date, so every entry is a year early.** On both pages, print either of these:

    Statement period  1 Jan 1999    To: 31 Jan 1999
    Statement period  1 Jan 1999  —  31 Jan 1999

The period should be 1 to 31 January 1999, since NOTES.md lets "to" or a dash join its dates across a gap. It's accepted with exit 0 and `"period":{"end":"1999-01-01"}`, and its entries are dated 1998-01-04 and 1998-01-18. The same happens with `To: 31 Jan 1999` on the next line, and with `--`, `till` or `up to` between gaps, where a reject would do too.

**2. A customer whose name starts like a label is read as no customer, so two are taken for one.** Add the label `customer: Name`. Below the account, print `Name: PAGE J` on page 1 and `Name: PAGE K` on page 2. Each page should be a `missing_page`, as it is with `SMITH J` and `SMITH K` (SPEC.md, and rules 3 and 7 of NOTES.md). They become one record with no `customer`, with exit 0. So do `B F SMITH` and `SHEET METAL CO`. Given whole statements for `PAGE J` and `SHEET METAL CO`, the second is rejected as a `duplicate` of the first. README.md's limit is for a name's further pieces, after a gap, and these names have none.

**3. A page that brings forward its totals as well as its balance loses what's above its first dated entry.** In place of page 2's brought-forward line, print:

               Totals brought forward         10.00      0.00
               Balance brought forward                            90.00
               CHEQUE                         20.00
               CHEQUE UNPAID                            20.00

The record should have four entries, with those two on 4 January, as it does without the first line. It's accepted with exit 0 and only two, and the others aren't in `notes`. The same happens with the first two lines swapped. With `LEEDS` in place of the cheques, the end of SHOP's description is lost. With nothing in their place and no date beside GARAGE, this good statement is a `totals_differ`.

**4. An entry whose date can't be read is given an earlier date.** In place of `18 Jan`, print `I8 Jan`. It should be `unreadable`, as it is if that page has another entry with a good date. It's accepted with exit 0 as 1999-01-04, `I8 Jan GARAGE`. So are `32 Jan`, `18 Jan*` and `Mon 18 Jan`, each in its own description.
- If page 1 opens with `01 Jan     Balance brought forward`, and the dates are `Mon 4 Jan` and `Mon 18 Jan`, both entries are recorded on 1999-01-01. They should have their printed dates, or be a reject.
- If a damaged date such as `I2 Jan` is alone on its line, above its entry, it vanishes even on a page with good dates. The entry takes the date above it.

**5. Advertising that starts with a date becomes part of an entry, and dates it.** Leave out GARAGE's date. Below page 1's carried-forward line, print a blank line and then, from the first column:

    29 Jan is the last day to apply for a loan.

The second entry should be 1999-01-04, `GARAGE`, as it is with `Ask us about a loan.` there, since SPEC.md has advertising stripped. It's accepted with exit 0 as 1999-01-29, `is the last day to apply for a loan. GARAGE`. `24/7 banking is here.` makes this good statement a `bad_date`, and on one for July such a line dates the entry 24 July. If page 2 starts with the rest of SHOP's description, either line takes that out of the entry and into a note.

**6. Clear headings of debits and credits are overruled, unless their line also has a known heading of dates or descriptions.** Make the closing balance 110.00, and print both pages' headings on two lines:

                                           Paid out   Paid in   Balance
    Date       Details

It should be a `totals_differ`, as it is with the headings on one line, since 20.00 ends just where `Paid out` does (rule 9). It's accepted with exit 0, and GARAGE is an `inferred` credit of 20.00. The same happens with one line of headings that starts `Posted     Particulars`, or if the labels have no `date column` and no `description column`, which README.md doesn't require.

**7. A wrong total is accepted if a leader or a sign joins its amount to its label.** Below the closing balance, add `Total paid out...31.00`. It should be a `totals_differ`, as it is with four dots, since 30.00 was paid out and a label's punctuation doesn't count (rules 1 and 8). It's accepted with exit 0. So are `Total paid out------31.00`, `Total paid out*****31.00` and `Total paid out$31.00`.

A wrong carried-forward balance on page 1 is accepted too, in each of these forms:
- `Balance carried forward...91.00`, which also becomes part of SHOP's description (rule 2).
- `91.00*` in place of its `90.00`, which makes the line a note.
- `Balance carried forward` with no amount, and then `to page 2` on the next line, with `91.00` under `Balance`.

**8. Two kinds of good statement are rejected for their dates.**
- Print `02 Jan` beside the opening balance, and no date beside SHOP. SHOP should be dated 1999-01-02, since NOTES.md gives an entry with no date the date above it, "even that of a balance". It's a `bad_date`: "the first entry has no date".
- Print `Statement date  31 Jan 1999` for the period, and move the opening balance up into the heading, beside the address: `1950 MAIN STREET     Opening balance  100.00`. The address shouldn't matter, and `14 MILL LANE` doesn't. It's `ambiguous`: "more than one year fits this date". `SYDNEY NSW 2000` there makes a `bad_date`.

### For the owner to decide
I saw each of these, and none is in the list above. README.md or NOTES.md names the first group, and each could hurt a user.
- **A wrong total passes if its wording differs a little from its label,** as in `Total paid out in January  31.00`, `Total paid out during this period  31.00`, `Total paid out (2 transactions)  31.00` and `Totals: Debits 31.00  Credits 51.00`. So does one whose label wraps onto a second line.
- **A code letter after an amount overrules its heading.** A cheque of `20.00  C` under `Paid out` and a deposit of `20.00  D` under `Paid in` are recorded the wrong way round, and not as `inferred`.
- **`Balance c/d` and `Balance b/d` at a page break become entries** if the first page also says `Carried forward to page 2`, with no amount.
- **Fourteen entries of 0.00 on a page make it `ambiguous`,** if they're in one `Amount` column with no signs, although each has a running balance.

These aren't named, but an owner could have wanted them:
- A wrong running balance that's printed as `91.00*` isn't checked, and joins the description.
- A wrong total isn't checked if it's made bold with `ESC[1m`, or is printed as `Total paid out NIL`.
- A name is cut at the word `CONT`, so pages for `ACME CONT SERVICES` and `ACME CONT HIRE` are joined, as `ACME`. A `customer` label that's one blank after other text, as in `Sort code 20-45-67 Name: SMITH J`, isn't read at all, and such pages are joined too.
- `--asa` on a plain file takes the first character off each line. If the heading is indented, the statement can still be accepted, with `24 Jan` recorded as 4 January. That could happen to rejects.txt, which is plain even after a run with `--asa`.
- An entry with no date, below `20 Jan     Subtotal`, takes the date of the entry above that subtotal.
- A file in EBCDIC is listed as skipped.
