# Notes

## Open questions
SPEC.md comes with no sample print file, so these are decided on the safe side: where the print can't show that a rule holds, the statement is a reject.

- Does every page print its account and its page number? A page that lacks either is never attached by its position, so its statement is a reject.
- Does every statement say where it ends? It needs "Page 2 of 3", or words that only a last page has. Without either, a lost last page couldn't be noticed, so it's a reject.

## Rules that must always hold
1. A statement is accepted only when its entries reproduce its printed totals to the cent.
2. A carried-forward line never becomes an entry.
3. A page is never attached to another customer's statement.
4. A missing page always makes the statement a reject.
5. An unclear column or a missing year is never guessed. If the print allows two answers, the statement is a reject.
6. No page vanishes. Each one that isn't blank is in one record, in one reject, or listed as skipped.
