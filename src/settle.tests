import ./samples { body_of }

fn amounts_of(text: Str) -> List<Money> {
  whole = body_of(text)
  settle(whole, whole.opening()).amounts
}

const unheaded = """
  Opening balance 10.00

  02 Jan  SHOP      1.00
  03 Jan  PAY              5.00
  04 Jan  GAS       4.00

  """

test "a subtotal or a balance settles columns that have no headings" {
  expect amounts_of(unheaded + "Total paid in 5.00\n05 Jan  FEE       2.00")
    == [-1.00, 5.00, -4.00, -2.00]
  expect amounts_of(unheaded + "05 Jan  FEE       2.00\nClosing balance 12.00")
    == [1.00, -5.00, 4.00, 2.00]
}

test "columns that would agree with the totals either way aren't guessed" {
  expect amounts_of(unheaded + "Closing balance 10.00") fails :ambiguous_columns
}

test "a page isn't settled by the pages that look like it" {
  text = unheaded + "Carried forward 10.00\n|05 Jan  FEE       2.00\nClosing balance 8.00"
  expect amounts_of(text) fails :ambiguous_columns
}

test "plain amounts in one column are settled by the balances" {
  expect amounts_of("""
    Date    Details  Amount  Balance
            B/F                10.00
    02 Jan  SHOP       1.00
            PAY        5.00    14.00
    03 Jan  GAS        4.00    10.00
    """)
    == [-1.00, 5.00, -4.00]
}

test "a page total, a subtotal and a total each cover their own entries" {
  text = """
    Date    Details  Debits  Credits
            B/F                10.00
    02 Jan  SHOP       1.00
            Subtotal   1.00     0.00
    03 Jan  PAY                 5.00
            Page total 1.00     5.00
    |Date    Details  Debits  Credits
    04 Jan  GAS        4.00
            Subtotal   4.00     5.00
            Page total 4.00
            Totals     5.00     5.00
    """

  expect amounts_of(text) == [-1.00, 5.00, -4.00]
  line = each("Subtotal   4.00", "Page total 4.00", "Totals     5.00")
  expect amounts_of(text.replace(line, line.replace(".00", ".01"))) fails :totals_differ(_, _)
}

test "clear headings aren't overruled to make the totals agree" {
  text = "Opening balance 10.00\nDate    Debits  Credits\n02 Jan    1.00\nClosing balance 11.00"
  message = {
    _ = amounts_of(text)
    ""
  } catch problem {
    problem.message()
  }

  expect message == "page 1, line 6: the printed balance is 11.00, but the entries give 9.00"
}

// With so few sizes, two choices of signs often give the same balance.
type Pounds = Int where 1 <= it <= 4
type Moves = List<Move> where 1 <= it.size <= 7

data Move { pounds: Pounds, is_debit: Bool, has_balance: Bool }

test "signs are settled just when exactly one choice of them fits" (moves: Moves, error: Pounds?) {
  var text = "Opening balance 50.00\nDate    Details  Amount  Balance\n"
  var balance = 50, printed = List<(Int, Int)>()
  for index, move in moves {
    balance += if move.is_debit { -move.pounds } else { move.pounds }
    text.add("02 Jan  SHOP       {move.pounds}.00")
    if move.has_balance {
      text.add("    {balance}.00")
      printed.push((index + 1, balance))
    }

    text.add("\n")
  }

  closing = balance + (error else 0)
  text.add("Closing balance {closing}.00")
  printed.push((moves.size, closing))

  var fitting = List<List<Money>>()
  for choice in 0..(1 << moves.size) {
    signed = List.filled_by(moves.size, at => moves[at].pounds * (1 - 2 * ((choice >> at) & 1)))
    if printed.all(((count, stated)) => 50 + signed[..count].sum() == stated) {
      fitting.push(signed.map(pounds => Money.units(pounds * 100)))
    }
  }

  match fitting {
    [] => expect amounts_of(text) fails :totals_differ(_, _)
    [only] => expect amounts_of(text) == only
    else => expect amounts_of(text) fails :ambiguous_columns
  }
}

// Each page has one amount that could be on either side, and only all credits give the balance.
fn doubling_pages(count: Int) -> Text {
  pages = List.filled_by(count, at => "02 Jan  PAY   {1 << at}.00")
  "Opening balance 1.00\n\n{pages.join("|")}\nClosing balance {1 << count}.00"
}

test "too many open readings make a reject, even if just one of them would fit" {
  expect amounts_of(doubling_pages(8)).size == 8
  expect amounts_of(doubling_pages(13)) fails :ambiguous_columns
}
