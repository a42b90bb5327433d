# Reviews

## 2027-01-08, at d4dade5
I tried about 70 hand-made statements: early entries, years with and without a printed start, totals among words, text that looks like labels, carried-forward lines in unknown words, and files that are cut short or named twice. I also ran rejects again, reached earlier folders through links, ran twice into one folder at once, read an 83 MB archive, and read back a statement of 20,000 pages. About 450,000 randomly damaged copies of the example files gave no panic, and the same histories when they were read back. I found five bugs, none of them in `days before period`.

Each input is this statement with the changes that are given, run with examples/labels.txt. As it stands, it's rightly accepted.

    Page 1 of 1
    Account number  10000001
    Statement period  1 Jan 1999 to 31 Jan 1999

    Date       Details                     Paid out   Paid in   Balance
               Opening balance                                   100.00
    04 Jan     SHOP                           10.00
               Closing balance                                    90.00

### Bugs, worst first
**1. An account number that starts with a word is replaced by the line below it, so two customers are taken for one.** In place of the account's line, print:

    Account number  SAV 10000001
    1 HIGH STREET BRANCH

The account should be `SAV 10000001`, or else the page a reject. It's accepted with exit 0 and `"account":"1 HIGH STREET BRANCH"`. A second statement, for `SAV 20000002`, is then rejected as its `duplicate`. If `Page 1 of 2` is for `SAV 10000001`, and `Page 2 of 2` is for `SAV 20000002` with balances that follow on, they become one record with both customers' entries. SPEC.md and rules 3 and 7 of NOTES.md forbid that, and README.md's limits on account numbers don't include it.

**2. With no printed start, a two-digit year can put an entry up to a century early.** In place of the period's line, print `Statement date  31 Jan 1999`. Each of these is then accepted with exit 0:

| The entry starts | It's recorded as | The right answer |
|-|-|-|
| `01 Feb 99  SHOP` | 1899-02-01 | `bad_date`, as it is for `01 Feb 1999`, since it's after the statement |
| `01/01/00   SHOP`, with `Statement date  31/12/99` | 1900-01-01 | `bad_date`, likewise |
| `04 Jan 06 Jan  SHOP`, which has a second date | 1906-01-04, `Jan SHOP` | 1999-01-04 with the second date in the description, or a reject |
| `04 Jan 24 HOUR GARAGE` | 1924-01-04, `HOUR GARAGE` | 1999-01-04, or a reject |

README.md says that such a statement reaches back one year. Its warning about the year before is for dates that print no year.

**3. A wrong total is accepted if it has a comma and more words after it.** Below the closing balance, add:

    Total paid out 11.00, Total paid in 51.00

It should be a reject, since 10.00 was paid out and nothing in, and both wordings are labels in full (SPEC.md, and rules 1 and 8). It's accepted with exit 0. So are `Total paid out: 11.00; Total paid in: 0.00`, `Page total 11.00, thank you`, `Totals 11.00, 0.00` and `Total paid out 10.00 GBP Total paid in 51.00 GBP`. Without its comma, the first is a `totals_differ`. None is among README.md's totals that can be wrong unnoticed.

**4. An entry whose first line has the words of two column labels loses that line, and takes another entry's date.** In place of the entry and the closing balance, print:

    02 Jan     SHOP
               LEEDS                          10.00
    09 Jan     BALANCE TRANSFER DETAILS
               REF 1234                       20.00
               Closing balance                                    70.00

The second entry should be 1999-01-09, `BALANCE TRANSFER DETAILS REF 1234`. It's accepted with exit 0 as 1999-01-02, `REF 1234`, and `inferred`, although it's under `Paid out`. The lost line isn't in `notes`. A description's later line, such as `PAID IN  VALUE DATE 12 JAN`, is lost too.

**5. Running rejects.txt again, unmended, accepts a statement that lacks part of its pages.** Make the statement `Page 1 of 2`. In place of its closing balance, print a stray form feed and then:

    05 Jan     CHEQUE                                   20.00
    06 Jan     CHEQUE UNPAID                  20.00

Follow that with `Page 2 of 2`, which has the same account, period and headings, and the closing balance of 90.00. The run rightly gives a `missing_page` and an `unplaced_page`. Now run its rejects.txt, as one would after adding a label for some other reject. It should still be a reject, since nothing was mended (rule 4). It's accepted without those two entries, and only the torn half is still a reject.

Likewise, a page 1 and a page 2 that prints no period are each a `missing_page` if another customer's accepted statement is between them. In the second run they're joined and accepted, with exit 0, if their balances and dates fit. NOTES.md only allows that for a page that came straight after the other.

### For the owner to decide
I saw each of these. README.md or NOTES.md names the first group, and each could hurt a user.
- **Accounts and customers can be taken for one.** With nine blanks in `20-45-67         10000001`, the account is `20-45-67`, and another customer's page 2 was attached. `x3456` passes for a whole number, and `MR  PAGE` is read as `MR`.
- **An overdraft can be recorded as a credit.** A quiet month at `100.00 OVD` has balances of +100.00.
- **Entries that cancel out can be lost,** with exit 0. A cheque and its return, each printed as `20.00*` or `20.00 R`, become notes. After a stray form feed below a carried-forward line, such a pair with no dates is skipped.
- **A year can be wrong.** With no printed start, `01 Feb` on a statement of 31 Jan 1999 is in 1998, even below `01 Jan  Opening balance`. In a period of 13 months, `06 Jan` above `04 Jan` puts the first a year earlier. With `days before period: 7`, a statement for 1999 that lists `31 Dec` above `15 Jun` has the first in 1998.
- **NOTES.md's open question stands.** With 7, a last entry of `28 Dec` makes a statement for 1999 `ambiguous`, where the ticket would accept it.
- **A wrong total can pass** on an `ignore` line, or as the second amount of `Total paid out  10.00  51.00`, or in `Total paid out GBP 11.00`, whose label lacks the currency.
- **A page with no period can join another month's statement,** if it comes straight after that one's page and the balances fit.
- **A description's line is dropped** if it's indented by five columns.

These aren't named, but an owner could have wanted them:
- A file whose lines end in a bare carriage return is overprinted, and its statements are listed as skipped. If another file has a good statement, the exit code is 0.
- `Balance c/d` and `Balance b/d` between two months on one page become a debit and a credit of the whole balance, unless they're labels. At a page break they make a reject.
- A description's line that starts and ends with punctuation, such as `* SAVINGS *` or `- REF 12 -`, is stripped as advertising, even where it touches its entry.
- A period that's printed as `1 to 31 January 1999` isn't read, so the statement is a `bad_date`.
