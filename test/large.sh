#!/bin/sh
# Runs the built program, $PROGRAM, on a large archive and on one very long statement.
set -eu

cat > labels <<'END'
dates: day first
account: Account
period: Period
page: Page
opening: Opening balance
closing: Closing balance
END

# Prints $1 statements of $2 pages each, with no headings. Every hundredth has lost its second page.
print_archive() {
  awk -v statements="$1" -v pages="$2" 'BEGIN {
    for (account = 1; account <= statements; account++) {
      balance = 100
      for (page = 1; page <= pages; page++) {
        if (account % 100 == 0 && page == 2) { balance += 30; continue }
        printf "Account %d   Page %d of %d   Period January 1999\n\n", account, page, pages
        printf "        %-40s%12.2f\n", page == 1 ? "Opening balance" : "Brought forward", balance
        for (pair = 0; pair < 10; pair++) {
          printf "02 Jan  %-20s%10.2f\n        HIGH STREET\n", "SHOP", 2.25
          balance += 3
          printf "        %-30s%10.2f%12.2f\n", "PAY", 5.25, balance
        }
        printf "        %-40s%12.2f\n\f", page == pages ? "Closing balance" : "Carried forward", balance
      }
    }
  }'
}

check() {
  [ "$1" = "$2" ] || { echo "expected '$2', but got '$1'"; exit 1; }
}

print_archive 10000 3 > many.prn
code=0
"$PROGRAM" --labels labels --out many many.prn > summary || code=$?
check "$code $(cat summary)" "1 9900 accepted, 100 rejected, 0 skipped"
check "$(grep -c '"closing":190.00' many/statements.jsonl)" 9900
check "$(grep -c 'page 2 is missing' many/rejects.jsonl)" 100

print_archive 1 5000 > long.prn
check "$("$PROGRAM" --labels labels --out long long.prn)" "1 accepted, 0 rejected, 0 skipped"
check "$(tr '{' '\n' < long/statements.jsonl | grep -c '"SHOP HIGH STREET","amount":-2.25')" 50000

# A file is refused quickly if it has lost its form feeds, or its line ends too, as one of
# fixed-length records has.
check_refused() {
  code=0
  timeout 20 "$PROGRAM" --labels labels --out "$1" "$1.prn" > summary || code=$?
  check "$code $(cat summary)" "1 0 accepted, 1 rejected, 0 skipped"
}

print_archive 1000 3 | tr -d '\f' > unpaged.prn
awk '{ printf "%-80s", $0 }' unpaged.prn > records.prn
tr -s ' \n' ' ' < unpaged.prn > squeezed.prn
for name in unpaged records squeezed; do check_refused $name; done

# A line that's nearly as long as one may be is read quickly, even if it's all one cell.
awk 'BEGIN {
  print "Account 1   Page 1 of 1   Period January 1999\nOpening balance  1.00"
  printf "02 Jan  SHOP   1.00+  "
  for (at = 0; at < 45000; at++) printf "- "
  printf "\nClosing balance  2.00\nEnd of statement"
  for (at = 0; at < 45000; at++) printf " 1"
}' > wide.prn
echo 'last page: End of statement' >> labels
check "$(timeout 10 "$PROGRAM" --labels labels --out wide wide.prn)" "1 accepted, 0 rejected, 0 skipped"

# Every page of a very long statement has its balances joined to their labels, and advertising with
# a digit under the date heading. One such balance that's wrong is still found.
{ cat labels; printf 'date column: Date\nbalance column: Balance\n'; } > headed-labels
awk '{ sub(/forward +/, "forward..."); print }
  /Period/ { printf "%-8s%52s\n", "Date", "Balance" }
  /PAY/ { print "Call 0800 123456 for loans from 9.99%." }' long.prn > joined.prn
check "$(timeout 60 "$PROGRAM" --labels headed-labels --out joined joined.prn)" "1 accepted, 0 rejected, 0 skipped"
check "$(tr '{' '\n' < joined/statements.jsonl | grep -c '"PAY","amount":5.25')" 50000
sed 's/Carried forward...75100.00/Carried forward...75100.01/' joined.prn > misjoined.prn
timeout 60 "$PROGRAM" --labels headed-labels --out misjoined misjoined.prn > summary || true
check "$(grep -c 'page 2500, .* balance is 75100.01' misjoined/rejects.jsonl)" 1

# An earlier run's records are read back, however many or long they are.
code=0
"$PROGRAM" --labels labels --out again --earlier many --history many.prn > summary || code=$?
check "$code $(cat summary)" "1 0 accepted, 10000 rejected, 0 skipped
9900 whole, 100 broken (0 gap, 0 overlap, 0 balance, 100 rejected)"
check "$(grep -c 'already accepted in many' again/rejects.jsonl)" 9900
check "$("$PROGRAM" --labels labels --out longer --earlier long --history | tail -n 1)" \
  "1 whole, 0 broken (0 gap, 0 overlap, 0 balance, 0 rejected)"

# Half of a very long statement's entries are early. In a period of 99 years, each could be inside
# it too, but for the entries below it.
{ cat labels; echo 'days before period: 31'; } > early-labels
sed -e 's/^02 Jan  SHOP/01 Dec  SHOP/' -e 's/^        PAY/02 Jan  PAY/' long.prn > early.prn
sed -e 's/January 1999/1 Jan 1900 to 31 Dec 1998/' -e 's|^02 Jan  PAY|2/1/00  PAY|' early.prn > ages.prn
for name in early ages; do
  check "$(timeout 60 "$PROGRAM" --labels early-labels --out $name $name.prn)" "1 accepted, 0 rejected, 0 skipped"
done
check "$(tr '{' '\n' < early/statements.jsonl | grep -c '"1998-12-01","description":"SHOP HIGH')" 50000
check "$(tr '{' '\n' < ages/statements.jsonl | grep -c '"1899-12-01","description":"SHOP HIGH')" 50000

# One account has a statement for the first 28 days of each month for 300 years, newest first.
awk 'BEGIN {
  for (year = 2199; year >= 1900; year--) for (month = 12; month >= 1; month--)
    for (day = 28; day >= 1; day--) {
      printf "Account 1   Page 1 of 1   Period %d/%d/%d\n\n", day, month, year
      printf "Opening balance  1.00\nClosing balance  1.00\n\f"
    }
}' > daily.prn
echo 'longest period: 3' >> labels
code=0
timeout 60 "$PROGRAM" --labels labels --out daily --history daily.prn > summary || code=$?
check "$code $(cat summary)" "1 100800 accepted, 0 rejected, 0 skipped
0 whole, 1 broken (2099 gap, 0 overlap, 0 balance, 0 rejected)"
