# unprint

Recovers bank statements from archived print files. Given a few labels, it separates the statements, finds their columns, strips headings and advertising, and rejoins entries that are broken across lines or pages. The printed totals settle unclear columns and missing years. It writes a record for each statement that agrees with its totals, and rejects the rest with a reason.

## Running it
Build it with `stet build`, and then:

    $ tmp/main --labels examples/labels.txt --out tmp/january examples/january.prn
    1 accepted, 1 rejected, 1 skipped

Name the print files in the order that they were printed. They may be UTF-8 or Latin-1, with pages that end at form feeds. Add `--asa` if each line starts with a carriage control character, or `--page-length 66` if pages are just counted out in lines.

It exits with 0 if it accepted something and rejected nothing, with 1 after any other finished run, and with 2 if it couldn't finish. It won't write to a folder that already has records.

| File | What it holds |
|-|-|
| statements.jsonl | A line for each accepted statement: `account`, any `customer`, `period`, `opening`, `closing`, `pages`, `entries` and `notes`. It's saved last, so if it's there, the run finished. |
| rejects.jsonl | A line for each reject: a `reason`, a `message`, its `pages`, and its account and period if they're known. |
| rejects.txt | The rejected pages as a plain print file, to mend and run again. |
| skipped.jsonl | The sheets with no sign of a statement, such as banners and leaflets. |

A page reference gives the printed `page` number, the `file`, and which `sheet` of that file it is, not counting blank ones. An entry looks like this:

    {"date":"1999-01-02","description":"STANDING ORDER TO RIVERSIDE LETTINGS","amount":-425.00,"balance":1101.31,"inferred":false,"lines":[{"page":1,"line":16},{"page":2,"line":4}]}

A debit is negative. `balance` is there if one was printed. `inferred` means that the totals gave the amount its sign, since no heading or mark did. `notes` keeps text that was printed among the entries, or alone above a later page's first one, but isn't part of one.

A `reason` is one of missing_page, miscounted_pages, unplaced_page, totals_differ, missing_balance, unreadable, bad_date, ambiguous, carried_forward and duplicate.

## Labels
Each line of the labels file is `NAME: WORDS`, as in [examples/labels.txt](examples/labels.txt). Repeat a name for each wording that the bank used. Case and punctuation don't count. A value may follow its label or stand under it. **A total is only checked if you give its whole wording,** apart from dates, words such as "for this period", and a count such as "(2 items)" or "1 item". The count itself isn't checked.

| Name | The words that are printed |
|-|-|
| `account`, `period`, `page` | before the account number, the period or statement date, and the page number. These are required. |
| `customer` | before anything else on every page that tells customers apart, such as a sort code |
| `last page` | only on a statement's last page. It's needed if pages don't say "of 3". |
| `opening`, `closing` | before those balances |
| `carried` | on carried-forward lines. "Carried forward", "brought forward" and the like are always known. |
| `debit total`, `credit total` | before the whole statement's totals |
| `total`, `page total`, `subtotal` | on rows that add up the columns since the statement's start, the page's start, or the last subtotal |
| `date column`, `description column`, `debit column`, `credit column`, `amount column`, `balance column` | over those columns, if there are headings |
| `table end` | at the start of a line below which the page has no more entries |
| `ignore` | at the start of advertising that would pass for part of the table |

There are also three settings: `dates: day first` or `month first`, which is required; `decimal: point` (the default) or `comma`; and `amounts: first line` or `last line`, for the line of a wrapped entry that has its amount, which is otherwise worked out.

## Account numbers
The print can't always show where a number ends, so there's one rule. The number runs to the first gap, which is two or more blanks. It takes any groups of three or more digits and dashes that are up to three blanks on. Then it takes each further piece that's up to eight blanks on, has a gap or the line's end after it, and is only digits and dashes, or one letter. It stops at such a piece if it reads as a date or stands under another heading. Each gap is recorded as one blank, as in `20-45-67 10023456`.

**Accounts that differ only beyond that are taken for one.** That goes for a piece that's nine blanks away, for `AB`, `01A` or `****3456` after a gap, and for `1002 3456` or a sort code such as `12-03-45` after four blanks. Give a `customer` label if your print has those. An unrelated figure that fits the rule is taken as part of the number.

A page whose number is masked needs a `customer`, or it's an `unplaced_page`. The known masks are `*`, `#`, `xx`, `XX`, the bullet `•`, characters that were struck over, and two or more dots (or `…`) straight before the last four digits or fewer, as in `...3456`. Dots before a longer number are only a leader. Any other mask, such as `x3456` or `... 3456`, passes for a whole number.

## What's proved
Each statement goes through one last check before its record is written. That check is proved to let a statement through only if:
- Its entries lead from its opening balance to its closing balance, and reproduce each total and running balance that was found, to the cent.
- No line that was found to be a carried-forward line is part of an entry.
- Its pages are numbered from 1 with no gap, they match any printed page count, and either such a count or the last page's words show that there are no more.

It's also proved that pages are only ever put together if the same account and customer were read from each.

## What's only tested
Reading the print is only tested: finding accounts, their pieces and masks, page numbers, totals, carried-forward lines, columns, dates and descriptions. So are settling columns and years, keeping one customer's months apart, accepting good statements, and writing the files. The tests include a pretend bank that prints random statements in changing layouts, and then loses, swaps and damages their pages.

Totals can't vouch for a date or a description. Nor can they notice two errors that cancel out, such as a damaged amount and an `inferred` sign.

It reads about 20 MB a second. It keeps only unfinished statements in memory, along with a small key for each accepted one.
