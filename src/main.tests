// These tests run the real main on a simulated machine.
import random
import server/scenarios { CommandResult, check_concurrent, read_file, run_command, write_file }
import ./bank { Customer }
import ./draws { pick }
import ./prints { northgate }
import ./records { PageReference, Record, Reject }
import ./samples { sample_labels }

const january: [u8] = embed "../examples/january.prn"
const usual = "--labels labels --out out"

fn with_tool(scene: fn()) {
  scenarios.run(main, autostart: false, () => {
    write_file("labels", sample_labels)
    write_file("january", january)
    scene()
  })
}

fn sheets() -> List<Text> { january.utf8_lossy().split(12).map(sheet => Text(sheet)) }

fn refused(message: Str) -> CommandResult {
  CommandResult { exit_code: 2, stderr: "unprint: {message}\n" }
}

test "the example gives a record, a reject and a skipped banner" with scenarios {
  with_tool(() => {
    expect run_command("{usual} january")
      == CommandResult { exit_code: 1, stdout: "1 accepted, 1 rejected, 1 skipped\n" }
    expect read_file("out/statements.jsonl") == expected_records.utf8()
    expect read_file("out/rejects.jsonl") == expected_rejects.utf8()
    expect read_file("out/rejects.txt") == sheets()[3] + "\u{C}"
    expect read_file("out/skipped.jsonl") == `{"file":"january","sheet":1}` + "\n"
  })
}

const expected_records: [u8] = embed "../test/january-statements.jsonl"
const expected_rejects: [u8] = embed "../test/january-rejects.jsonl"

test "a statement may run on into the next file, but is accepted only once" with scenarios {
  with_tool(() => {
    write_file("a", sheets()[1])
    write_file("b", sheets()[2])
    expect run_command("{usual} a b")
      == CommandResult { stdout: "1 accepted, 0 rejected, 0 skipped\n" }
    expect run_command("{usual}2 a b a b").stdout == "1 accepted, 1 rejected, 0 skipped\n"
    expect (read_file("out2/rejects.jsonl") else "").contains("already accepted from a, sheet 1")
  })
}

test "carriage control and a page length are options" with scenarios {
  with_tool(() => {
    write_file("asa", sheets()[1..3].map(sheet => "1" + sheet.lines().join("\n ")).join("\n"))
    write_file(
      "fixed",
      sheets()[1..3].map(sheet => sheet + "\n".repeat(30 - sheet.count("\n"))).join(""),
    )
    expect run_command("{usual} --asa asa").exit_code == 0
    expect run_command("{usual}2 --page-length 30 fixed").exit_code == 0
    expect run_command("{usual}3 fixed").exit_code == 1
  })
}

test "finding no statement at all isn't a success" with scenarios {
  with_tool(() => {
    expect run_command("{usual} labels")
      == CommandResult { exit_code: 1, stdout: "0 accepted, 0 rejected, 1 skipped\n" }
  })
}

test "a run that can't finish writes nothing, and none replaces records or an input"
    with scenarios {
  with_tool(() => {
    expect run_command("--labels january --out out january")
      == refused("january: line 1: expected NAME: VALUE")
    expect run_command("{usual} january lost") == refused("\"lost\": no such file or folder")
    expect read_file("out/statements.jsonl") is none and read_file("out/rejects.jsonl") is none

    write_file("out/rejects.txt", january)
    expect run_command("{usual} out/rejects.txt")
      == refused("out/rejects.txt is an input, and would be replaced")
    expect run_command("{usual} january").exit_code == 1
    expect run_command("{usual} january")
      == refused("out already has statements.jsonl, so choose another folder")
  })
}

test "two runs into one folder act as if one ran after the other" with scenarios {
  with_tool(() => {
    write_file("part", sheets()[1])
    check_concurrent("{usual} january", "{usual} part")
  })
}

test "whatever fails, records are only there along with the rest of their run" with scenarios {
  with_tool(() => {
    simulate(() => { _ = run_command("{usual} january") })
    if read_file("out/statements.jsonl") is none { _ = run_command("{usual} january") }
    expect read_file("out/statements.jsonl") == expected_records.utf8()
    expect read_file("out/rejects.jsonl") == expected_rejects.utf8()
  })
}

fn lines_in<T: json.Json + Owned>(name: Str) -> List<T> {
  (read_file("out/{name}") else panic("the run finished")).lines().map(line => json.decode<T>(line))
}

test "each sheet of each file is written out once, and each rejected one is reprinted" (seed: u32)
    with scenarios {
  var rng = random.new(seed), pages = List<Text>()
  for name in ["A SMITH", "B JONES", "C LEE"] {
    pages.append(bank.make_up(edit rng, Customer { name }, 0).pages)
    pages.push(pick(edit rng, ["JOB 4471 START", "Page 2", "Closing balance  5.00"]))
  }

  _ = pages.remove(rng.below(pages.size))
  cut = rng.below(pages.size + 1)
  sheets =
    List.filled_by(pages.size, at => if at < cut { ("a", at + 1) } else { ("b", at - cut + 1) })
  with_tool(() => {
    write_file("labels", sample_labels.utf8_lossy() + bank.more_labels)
    write_file("a", pages[..cut].join("\u{C}"))
    write_file("b", pages[cut..].join("\u{C}"))
    summary = run_command("{usual} a b").stdout

    accepted = lines_in<Record>("statements.jsonl")
    rejected = lines_in<Reject>("rejects.jsonl")
    skipped = lines_in<PageReference>("skipped.jsonl")
    expect summary == "{accepted.size} accepted, {rejected.size} rejected, {skipped.size} skipped\n"
    expect accepted.all(record => record.account == "****1001" and record.customer is not none)

    refused_pages = rejected.flat_map(reject => reject.pages)
    named = accepted.flat_map(record => record.pages) + refused_pages + skipped
    expect named.map(page => (page.file[..], page.sheet)).sorted() == sheets

    reprints = refused_pages.map(page => {
      printed = pages[page.sheet - 1 + if page.file == "a" { 0 } else { cut }]
      printed.lines().map(line => line.trim_end()).join("\n") + "\n\u{C}"
    })

    expect read_file("out/rejects.txt") == reprints.join("")
  })
}

const northgate_labels = """
  dates: day first
  account: Account number
  customer: Name
  period: Statement period
  period: Statement date
  page: Page
  last page: End of statement
  opening: Opening balance
  closing: Closing balance
  debit total: Total paid out
  credit total: Total paid in
  page total: Page total
  subtotal: Subtotal
  date column: Date
  description column: Details
  debit column: Paid out
  credit column: Paid in
  amount column: Amount
  balance column: Balance

  """

const jan = "1 Jan 1999 to 31 Jan 1999"
const feb = "1 Feb 1999 to 28 Feb 1999"
const mar = "1 Mar 1999 to 31 Mar 1999"
const pay = "31 Jan       PAY                                        40.00"
const shop = "28 Feb       SHOP                            10.00"

// Prints a statement of one page, with room for dates that have their years.
fn slip(
  account: Str,
  period: Str,
  opening: Str,
  entries: [Text],
  closing: Str,
  name: Str = "",
) -> Text {
  holder = if name.is_empty() { "" } else { "Name  {name}" }
  label = if period.contains(" to ") { "Statement period" } else { "Statement date" }
  var rows: List<Text> = [
    "Date         Details                      Paid out    Paid in     Balance",
    "        Opening balance{opening.pad_start(50)}",
  ]

  rows.extend(entries)
  rows.push("        Closing balance{closing.pad_start(50)}")
  northgate(account, "1 of 1", rows, holder, "{label}  {period}")
}

fn quiet(account: Str, period: Str, balance: Str, name: Str = "") -> Text {
  slip(account, period, balance, [], balance, name)
}

fn paid_in_january(account: Str, closing: Str = "140.00") -> Text {
  slip(account, jan, "100.00", [pay], closing)
}

fn with_northgate_labels(scene: fn()) {
  with_tool(() => {
    write_file("labels", northgate_labels)
    scene()
  })
}

// Runs the tool on a new print file that has these pages.
fn run_on(pages: [Text], folder: Str, options: Str = "") -> CommandResult {
  write_file("{folder}.prn", pages.join("\u{C}"))
  run_command("--labels labels --out {folder} {options} {folder}.prn")
}

fn reasons_in_out() -> List<Text> {
  lines_in<Reject>("rejects.jsonl").map(reject => "{reject.reason}: {reject.message}")
}

// Shows each record's entries.
fn entries_in(folder: Str) -> List<Text> {
  file = read_file("{folder}/statements.jsonl") else panic("the run finished")
  file.lines().map(line => {
    entries = json.decode<Record>(line).entries.map(entry => {
      "{entry.date} {entry.description} {entry.amount}{if entry.is_inferred { " inferred" } else { "" }}"
    })

    entries.join("; ")
  })
}

const shop_page = """
  Page 1 of 2
  Account number  10000001
  Statement period  1 Jan 1999 to 31 Jan 1999

  Date       Details                         Paid out   Paid in   Balance
             Opening balance                                       100.00
  04 Jan     SHOP                               10.00
             Balance carried forward                                90.00

  """

const garage_page = """
  Page 2 of 2
  Account number  10000001
  Statement period  1 Jan 1999 to 31 Jan 1999

  Date       Details                         Paid out   Paid in   Balance
             Balance brought forward                                90.00
  18 Jan     GARAGE                             20.00
             Closing balance                                        70.00

  """

const shop_and_garage = "1999-01-04 SHOP -10.00; 1999-01-18 GARAGE -20.00"

test "carriage control may skip a line, underline headings and strike a total twice"
    with scenarios {
  with_northgate_labels(() => {
    write_file(
      "print",
      """
        1JOB 4471 START
        1Page 1 of 2
         Account number  10000001
         Statement period  1 Jan 1999 to 31 Jan 1999
        0Date       Details                         Paid out   Paid in   Balance
        +____       _______                         ____ ___   ____ __   _______
                    Opening balance                                       100.00
         04 Jan     SHOP                               10.00
                    Balance carried forward                                90.00
        1Page 2 of 2
         Account number  10000001
         Statement period  1 Jan 1999 to 31 Jan 1999
        0Date       Details                         Paid out   Paid in   Balance
        +____       _______                         ____ ___   ____ __   _______
                    Balance brought forward                                90.00
         18 Jan     GARAGE                             20.00
                    Closing balance                                        70.00
        +           Closing balance                                        70.00
        """,
    )

    expect run_command("{usual} --asa print")
      == CommandResult { stdout: "1 accepted, 0 rejected, 1 skipped\n" }
    expect entries_in("out") == [shop_and_garage]
  })
}

test "two statements' pages may be counted out in lines, with each file's side by side"
    with scenarios {
  with_northgate_labels(() => {
    for (name, page) in [("a", shop_page), ("b", garage_page)] {
      twelve_lines = page + "\n".repeat(4)
      write_file(name, twelve_lines + twelve_lines.replace("10000001", "10000002"))
    }

    expect run_command("{usual} --page-length 12 a b")
      == CommandResult { stdout: "2 accepted, 0 rejected, 0 skipped\n" }
    expect entries_in("out") == [shop_and_garage, shop_and_garage]
  })
}

test "the labels may put months first, a comma before cents and amounts on last lines"
    with scenarios {
  page = """
    Page 1 of 1
    Account number  10000001
    Statement period  01/01/1999 to 01/31/1999

    Date       Details                         Paid out   Paid in   Balance
               Opening balance                                     2.000,00
    01/04      SHOP                               10,50
               STANDING ORDER TO
               RIVERSIDE LETTINGS              1.200,00
    01/18      PAY                                          50,25
               Closing balance                                       839,75
    """

  with_tool(() => {
    month_first = northgate_labels.replace("day first", "month first")
    write_file("labels", "{month_first}decimal: comma\namounts: last line\n")
    expect run_on([page], "out") == CommandResult { stdout: "1 accepted, 0 rejected, 0 skipped\n" }
    expect entries_in("out") == [
      "1999-01-04 SHOP -10.50; 1999-01-04 STANDING ORDER TO RIVERSIDE LETTINGS -1200.00; 1999-01-18 PAY 50.25",
    ]
  })
}

test "the totals settle columns that have no headings, unless two answers add up" with scenarios {
  settled = """
    Page 1 of 1
    Account number  10000001
    Statement period  1 Jan 1999 to 31 Jan 1999

               Opening balance                                       100.00
    04 Jan     SHOP                               10.00
    18 Jan     PAY                                          50.00
               Closing balance                                       140.00
    """

  even = settled.replace("10000001", "10000002").replace("50.00", "10.00").replace("140.", "100.")
  with_northgate_labels(() => {
    expect run_on([settled, even], "out")
      == CommandResult { exit_code: 1, stdout: "1 accepted, 1 rejected, 0 skipped\n" }
    expect entries_in("out") == ["1999-01-04 SHOP -10.00 inferred; 1999-01-18 PAY 50.00 inferred"]
    expect reasons_in_out()
      == ["ambiguous: the printed totals don't settle which amounts are debits and credits"]
  })
}

test "dated subtotals settle the years, unless an entry is left with two" with scenarios {
  settled = """
    Page 1 of 1
    Account number  10000001
    Statement period  1 Jan 1995 to 31 Dec 1999

    Date       Details                         Paid out   Paid in   Balance
               Opening balance                                       100.00
    02 Mar     SHOP                               10.00
               Subtotal for March 1996            10.00      0.00
    03 Sep     PAY                                          50.00
               Subtotal for 1998                   0.00     50.00
               Closing balance                                       140.00
    """

  undated = settled.replace("10000001", "10000002").replace("for 1998", "        ")
  with_northgate_labels(() => {
    expect run_on([settled, undated], "out")
      == CommandResult { exit_code: 1, stdout: "1 accepted, 1 rejected, 0 skipped\n" }
    expect entries_in("out") == ["1996-03-02 SHOP -10.00; 1998-09-03 PAY 50.00"]
    expect reasons_in_out() == ["ambiguous: page 1, line 9: more than one year fits this date"]
  })
}

test "a label mends a reject, and a run into the mended folder changes nothing" with scenarios {
  rejected: List<Text> = [
    shop_page.replace(
      "Balance carried forward                                90.00",
      "To next page                       90.00",
    ),
    garage_page.replace(
      "Balance brought forward                                90.00",
      "From last page                               90.00",
    ),
  ]

  sound = """
    Page 1 of 1
    Account number  10000002
    Statement period  1 Jan 1999 to 31 Jan 1999

    Date       Details                         Paid out   Paid in   Balance
               Opening balance                                       100.00
    04 Jan     SHOP                               10.00
               Closing balance                                        90.00

    Upcoming payments
    02 Feb     RENT                              400.00
    03 Feb     GAS                                25.00
               Totals                            425.00
    """

  with_tool(() => {
    write_file("labels", "{northgate_labels}total: Totals\ntable end: Upcoming payments\n")
    expect run_on(rejected + [sound], "out")
      == CommandResult { exit_code: 1, stdout: "1 accepted, 1 rejected, 0 skipped\n" }
    expect entries_in("out") == ["1999-01-04 SHOP -10.00"]
    expect reasons_in_out()
      == ["carried_forward: page 1, line 8: this entry looks like a carried-forward line"]

    write_file("more", "{northgate_labels}carried: To next page\ncarried: From last page\n")
    expect run_command("--labels more --out second --earlier out out/rejects.txt")
      == CommandResult { stdout: "1 accepted, 0 rejected, 0 skipped\n" }
    expect entries_in("second") == [shop_and_garage]

    names = [records_name, rejects_name, reprints_name, skipped_name]
    before = names.map(name => read_file("second/{name}"))
    expect run_command("--labels more --out second out.prn")
      == refused("second already has statements.jsonl, so choose another folder")
    expect names.map(name => read_file("second/{name}")) == before
  })
}

test "an earlier folder's statement is a duplicate, and the first folder that has it is named"
    with scenarios {
  with_northgate_labels(() => {
    _ = run_on([quiet("1", jan, "5.00"), quiet("1", feb, "5.00")], "first")
    _ = run_on([quiet("1", feb, "5.00")], "second")
    pages = [quiet("1", "31 Jan 1999", "6.00"), quiet("1", feb, "5.00"), quiet("1", mar, "5.00")]
    expect run_on(pages, "out", "--earlier second --earlier first")
      == CommandResult { exit_code: 1, stdout: "1 accepted, 2 rejected, 0 skipped\n" }
    expect reasons_in_out() == [
      "duplicate: this statement was already accepted in first",
      "duplicate: this statement was already accepted in second",
    ]
    expect lines_in<Record>("statements.jsonl").map(record => "{record.period.end}")
      == ["1999-03-31"]
    expect read_file("out/rejects.txt") == pages[0] + "\u{C}" + pages[1] + "\u{C}"
  })
}

test "another customer's record or an earlier reject doesn't make a duplicate" with scenarios {
  with_northgate_labels(() => {
    _ = run_on([quiet("1", jan, "5.00", "A LEE"), paid_in_january("2", "140.01")], "first")
    pages = [
      quiet("1", jan, "5.00"),
      quiet("1", jan, "5.00", "B LEE"),
      quiet("3", jan, "5.00", "A LEE"),
      paid_in_january("2"),
    ]

    expect run_on(pages, "out", "--earlier first")
      == CommandResult { stdout: "4 accepted, 0 rejected, 0 skipped\n" }
  })
}

test "a folder that was written before there was --earlier can be named" with scenarios {
  with_tool(() => {
    write_file("old/statements.jsonl", expected_records)
    write_file("old/rejects.jsonl", expected_rejects)
    expect run_command("{usual} --earlier old january").stdout
      == "0 accepted, 2 rejected, 1 skipped\n"
  })
}

test "whatever a run accepts, a run that names its folder doesn't" (seed: u32) with scenarios {
  var rng = random.new(seed), pages = List<Text>()
  for customer in [Customer {}, Customer { name: "É \"Q\" O'NEIL\\" }] {
    pages.append(bank.make_up(edit rng, customer, 0).pages)
  }

  with_tool(() => {
    write_file("labels", sample_labels.utf8_lossy() + bank.more_labels)
    _ = run_on(pages, "first")
    expect run_on(pages, "out", "--earlier first").exit_code == 1
    expect read_file("out/statements.jsonl") == ""
    expect reasons_in_out().count(reason => reason.starts_with("duplicate"))
      == read_file("first/statements.jsonl")?.count("\n")
  })
}

test "an earlier folder's missing or damaged file is named, and nothing is written" with scenarios {
  record = `{"account":"10000001","period":{"start":"1999-01-01","end":"1999-01-31"},"opening":140.00,"closing":140.00,"pages":[{"page":1,"file":"a.prn","sheet":1}],"entries":[],"notes":[]}`
  cut = `{"account":"10000001","period":{"start":"1999-01-01","end":"`
  with_northgate_labels(() => {
    pages = [quiet("10000001", feb, "140.00")]
    expect run_on(pages, "out", "--earlier old")
      == refused("\"old/statements.jsonl\": no such file or folder")

    write_file("old/statements.jsonl", "{record}\n")
    expect run_on(pages, "out", "--earlier old")
      == refused("\"old/rejects.jsonl\": no such file or folder")

    write_file("old/rejects.jsonl", "{record}\n")
    expect run_on(pages, "out", "--earlier old")
      == refused("old/rejects.jsonl: line 1: it can't be read as a reject, near byte 84")

    write_file("old/rejects.jsonl", "")
    write_file("old/statements.jsonl", "{record}\n{cut}\n")
    expect run_on(pages, "out", "--earlier old")
      == refused("old/statements.jsonl: line 2: it can't be read as a record, near byte 61")
    expect read_file("out/statements.jsonl") is none and read_file("out/rejects.jsonl") is none
  })
}

test "a run can't write in an earlier folder" with scenarios {
  with_tool(() => {
    _ = run_command("{usual} january")
    folder = each("out", "./out/", "out/more", "out/more/still")
    expect run_command("--labels labels --out {folder} --earlier out january")
      == refused("{folder} would change the earlier folder out, so choose another")
    expect read_file("out/statements.jsonl") == expected_records.utf8()
    expect read_file("out/rejects.jsonl") == expected_rejects.utf8()
    expect run_command("{usual}2 --earlier out january").exit_code == 1
  })
}

test "a run that names an unfinished folder sees all of it or none" with scenarios {
  with_tool(() => {
    check_concurrent("{usual} january", "{usual}2 --earlier out january")
  })
}

fn summaries(exit_code: u8, accepted: Int, rejected: Int, second_line: Str) -> CommandResult {
  CommandResult {
    exit_code,
    stdout: "{accepted} accepted, {rejected} rejected, 0 skipped\n{second_line}\n",
  }
}

fn history_in(folder: Str) -> List<Text> {
  samples.texts_of(read_file("{folder}/history.jsonl") else panic("the run finished"))
}

test "histories are whole however they were printed, and each customer has their own"
    with scenarios {
  with_northgate_labels(() => {
    pages = [
      quiet("10000001", mar, "130.00"),
      paid_in_january("10000001"),
      slip("10000001", "31 Jan 1999 to 28 Feb 1999", "140.00", [shop], "130.00"),
      quiet("****3456", jan, "5.00", "MR A SMITH"),
      quiet("****3456", mar, "9.00", "MR D PRYCE"),
    ]

    expect run_on(pages, "out", "--history")
      == summaries(0, 5, 0, "3 whole, 0 broken (0 gap, 0 overlap, 0 balance, 0 rejected)")
    expect history_in("out") == [
      `{"account":"****3456","customer":"MR A SMITH","statements":1,"from":"1999-01-01","to":"1999-01-31","breaks":[]}`,
      `{"account":"****3456","customer":"MR D PRYCE","statements":1,"from":"1999-03-01","to":"1999-03-31","breaks":[]}`,
      `{"account":"10000001","statements":3,"from":"1999-01-01","to":"1999-03-31","breaks":[]}`,
    ]
  })
}

test "gaps, overlaps and balances that differ are breaks" with scenarios {
  with_northgate_labels(() => {
    var pages = List<Text>()
    for (account, period, balance) in [
      ("10000001", mar, "140.00"),
      ("10000002", "30 Jan 1999 to 28 Feb 1999", "7.00"),
      ("10000003", feb, "140.01"),
      ("10000004", "2 Feb 1999 to 28 Feb 1999", "7.00"),
      ("10000005", feb, "140.00-"),
      ("10000006", feb, "140.00"),
    ] {
      pages.append([paid_in_january(account), quiet(account, period, balance)])
    }

    expect run_on(pages, "out", "--history")
      == summaries(1, 12, 0, "1 whole, 5 broken (2 gap, 1 overlap, 2 balance, 0 rejected)")
    expect history_in("out")[0]
      == `{"account":"10000001","statements":2,"from":"1999-01-01","to":"1999-03-31","breaks":[{"kind":"gap","end":"1999-03-31","opening":140.00,"previous_end":"1999-01-31","previous_closing":140.00}]}`
  })
}

test "statements that print no start may be the longest period apart" with scenarios {
  with_northgate_labels(() => {
    var pages = List<Text>()
    for (account, date, balance) in [
      ("10000001", "7 Mar 1999", "140.00"),
      ("10000002", "8 Mar 1999", "140.00"),
      ("10000003", "30 Apr 1999", "150.00"),
    ] {
      pages.append([quiet(account, "31 Jan 1999", "140.00"), quiet(account, date, balance)])
    }

    expect run_on(pages, "out", "--history")
      == summaries(1, 6, 0, "1 whole, 2 broken (2 gap, 0 overlap, 0 balance, 0 rejected)")

    write_file("labels", northgate_labels + "longest period: 95\n")
    expect run_on(pages, "out2", "--history")
      == summaries(1, 6, 0, "2 whole, 1 broken (0 gap, 0 overlap, 1 balance, 0 rejected)")
  })
}

test "a reject breaks its history until a later run mends it" with scenarios {
  with_northgate_labels(() => {
    printed = [
      paid_in_january("10000001"),
      slip("10000001", feb, "140.00", [shop], "130.01"),
      quiet("10000001", mar, "130.00"),
      paid_in_january("10000002", "140.01"),
    ]

    expect run_on(printed, "first", "--history")
      == summaries(1, 2, 2, "0 whole, 2 broken (0 gap, 0 overlap, 0 balance, 2 rejected)")

    mended = [
      slip("10000001", feb, "140.00", [shop], "130.00"),
      paid_in_january("10000002"),
      printed[0],
    ]
    expect run_on(mended, "second", "--earlier first")
      == CommandResult { exit_code: 1, stdout: "2 accepted, 1 rejected, 0 skipped\n" }
    expect read_file("second/history.jsonl") is none

    expect run_command("{usual} --history --earlier second --earlier first --earlier second")
      == summaries(0, 0, 0, "2 whole, 0 broken (0 gap, 0 overlap, 0 balance, 0 rejected)")
    expect read_file("out/statements.jsonl") == ""
    expect run_command("{usual}2 --history --earlier first")
      == summaries(1, 0, 0, "0 whole, 2 broken (0 gap, 0 overlap, 0 balance, 2 rejected)")
    expect history_in("out2") == history_in("first")
  })
}

test "a history takes a shared record from the folder that's named first" with scenarios {
  with_northgate_labels(() => {
    _ = run_on([quiet("1", jan, "5.00")], "right")
    _ = run_on([quiet("1", jan, "6.00")], "wrong")
    pages = [quiet("1", feb, "5.00")]
    expect run_on(pages, "out", "--history --earlier right --earlier wrong")
      == summaries(0, 1, 0, "1 whole, 0 broken (0 gap, 0 overlap, 0 balance, 0 rejected)")
    expect run_on(pages, "out2", "--history --earlier wrong --earlier right")
      == summaries(1, 1, 0, "0 whole, 1 broken (0 gap, 0 overlap, 1 balance, 0 rejected)")
  })
}

test "with --history, a reject or having no history isn't a success" with scenarios {
  with_northgate_labels(() => {
    page = quiet("1", jan, "5.00")
    expect run_on([page, page], "out", "--history")
      == summaries(1, 1, 1, "1 whole, 0 broken (0 gap, 0 overlap, 0 balance, 0 rejected)")
    expect run_on([], "empty", "--history")
      == summaries(1, 0, 0, "0 whole, 0 broken (0 gap, 0 overlap, 0 balance, 0 rejected)")
    expect history_in("empty") == []
  })
}

test "print files may only be left out with both options" with scenarios {
  with_tool(() => {
    expect run_command("{usual} {each("", "--history", "--earlier old")}")
      == refused("too few arguments for FILE...: expected at least 1 (see --help)")
  })
}

test "history.jsonl doesn't replace an input" with scenarios {
  with_tool(() => {
    write_file("out/history.jsonl", january)
    expect run_command("{usual} --history out/history.jsonl")
      == refused("out/history.jsonl is an input, and would be replaced")
    expect run_command("{usual} out/history.jsonl").exit_code == 1
  })
}

test "whatever fails, records are only there along with their history" with scenarios {
  with_tool(() => {
    _ = run_command("{usual}2 --history january")
    simulate(() => { _ = run_command("{usual} --history january") })
    if read_file("out/statements.jsonl") is none { _ = run_command("{usual} --history january") }
    expect read_file("out/statements.jsonl") == expected_records.utf8()
    expect read_file("out/rejects.jsonl") == expected_rejects.utf8()
    expect history_in("out") == history_in("out2") and history_in("out").size == 2
  })
}

test "histories are the same from one run or two, and change no other file" (seed: u32)
    with scenarios {
  var rng = random.new(seed), pages = List<Text>()
  for _ in 0..10 {
    period = pick(edit rng, [jan, feb, mar, "28 Feb 1999"])
    name = if rng.chance(0.5) { "A LEE" } else { "" }
    pages.push(slip("1", period, "{rng.below(2)}.00", [], "{rng.below(2)}.00", name))
  }

  cut = rng.below(pages.size + 1)
  with_northgate_labels(() => {
    _ = run_on(pages, "out", "--history")
    _ = run_on(pages[..cut], "first")
    _ = run_on(pages[cut..], "second", "--history --earlier first")
    expect history_in("second") == history_in("out")

    _ = run_command("{usual}2 out.prn")
    for name in [records_name, rejects_name, reprints_name, skipped_name] {
      expect read_file("out/{name}") == read_file("out2/{name}")
    }
  })
}

// Prints a statement that opens at 100.00, and has a purchase of 10.00 on each of these dates.
fn purchases(account: Str, period: Str, printed: [Str], closing: Str) -> Text {
  entries = printed.map(date => "{date.pad_end(13)}CARD PURCHASE                   10.00")
  slip(account, period, "100.00", entries, closing)
}

fn early_purchases() -> List<Text> {
  [
    purchases("10000001", jan, ["25 Dec", "04 Jan"], "80.00"),
    purchases("10000002", jan, ["04 Jan", "30 Dec", "05 Jan"], "70.00"),
    purchases("10000003", jan, ["31 Dec 1998", "04 Jan 1999"], "80.00"),
  ]
}

fn with_days_before(days: Int, scene: fn()) {
  with_tool(() => {
    write_file("labels", "{northgate_labels}days before period: {days}\n")
    scene()
  })
}

fn dates_in_out() -> List<Text> {
  lines_in<Record>("statements.jsonl")
    .map(record => { record.entries.map(entry => "{entry.date}").join(" ") })
}

fn bad_date_on(line: Int) -> Text {
  "bad_date: page 1, line {line}: no year fits this date into the statement"
}

test "early entries keep their places, and the period stays as it's printed" with scenarios {
  with_days_before(7, () => {
    expect run_on(early_purchases(), "out")
      == CommandResult { stdout: "3 accepted, 0 rejected, 0 skipped\n" }
    expect dates_in_out()
      == ["1998-12-25 1999-01-04", "1999-01-04 1998-12-30 1999-01-05", "1998-12-31 1999-01-04"]
    expect lines_in<Record>("statements.jsonl").all(record => {
      json.encode(record.period) == `{"start":"1999-01-01","end":"1999-01-31"}`
    })
  })
}

test "an early entry is a bad date without the setting, or with 0" with scenarios {
  with_tool(() => {
    write_file("labels", northgate_labels + each("", "days before period: 0"))
    expect run_on(early_purchases(), "out")
      == CommandResult { exit_code: 1, stdout: "0 accepted, 3 rejected, 0 skipped\n" }
    expect reasons_in_out() == [bad_date_on(8), bad_date_on(9), bad_date_on(8)]
  })
}

test "the setting excuses no other date, and no total" with scenarios {
  with_days_before(7, () => {
    pages = [
      purchases("10000001", jan, ["24 Dec", "04 Jan"], "80.00"),
      purchases("10000002", jan, ["04 Jan", "01 Feb"], "80.00"),
      purchases("10000003", jan, ["30 Dec 1997"], "90.00"),
      purchases("10000004", jan, ["30 Dec"], "90.01"),
    ]

    expect run_on(pages, "out")
      == CommandResult { exit_code: 1, stdout: "0 accepted, 4 rejected, 0 skipped\n" }
    expect reasons_in_out() == [
      bad_date_on(8),
      bad_date_on(9),
      bad_date_on(8),
      "totals_differ: page 1, line 9: the printed balance is 90.01, but the entries give 90.00",
    ]
  })
}

test "29 February counts among the days before a period" with scenarios {
  with_days_before(7, () => {
    leap_march = "1 Mar 1996 to 31 Mar 1996"
    pages = [
      purchases("10000001", leap_march, ["23 Feb", "29 Feb"], "80.00"),
      purchases("10000002", mar, ["22 Feb"], "90.00"),
      purchases("10000003", leap_march, ["22 Feb"], "90.00"),
    ]

    expect run_on(pages, "out")
      == CommandResult { exit_code: 1, stdout: "2 accepted, 1 rejected, 0 skipped\n" }
    expect dates_in_out() == ["1996-02-23 1996-02-29", "1999-02-22"]
    expect reasons_in_out() == [bad_date_on(8)]
  })
}

test "a whole year's statement is a reject if its last days could be the year before's"
    with scenarios {
  with_days_before(7, () => {
    year = "1 Jan 1999 to 31 Dec 1999"
    pages = [
      purchases("10000001", year, ["04 Jan", "28 Dec"], "80.00"),
      purchases("10000002", year, ["28 Dec", "04 Jan"], "80.00"),
      purchases("10000003", year, ["28 Dec 1999", "28 Dec 1998"], "80.00"),
    ]

    _ = run_on(pages, "out")
    expect reasons_in_out() == ["ambiguous: page 1, line 9: more than one year fits this date"]
    expect dates_in_out() == ["1998-12-28 1999-01-04", "1999-12-28 1998-12-28"]
  })
}

test "early entries make no overlap, and a run without the setting reads them back" with scenarios {
  with_days_before(31, () => {
    pages = [
      purchases("10000001", jan, ["01 Dec", "29 Jan"], "80.00"),
      purchases("10000001", feb, ["28 Jan", "03 Feb"], "60.00").replace("100.00", " 80.00"),
    ]

    whole = "1 whole, 0 broken (0 gap, 0 overlap, 0 balance, 0 rejected)"
    expect run_on(pages, "first", "--history") == summaries(0, 2, 0, whole)
    _ = run_on(pages, "out", "--earlier first")
    expect reasons_in_out()
      == List.filled(2, Text("duplicate: this statement was already accepted in first"))

    write_file("plain", northgate_labels)
    expect run_command("--labels plain --out second --history --earlier first")
      == summaries(0, 0, 0, whole)
    expect history_in("second") == history_in("first")
  })
}

test "more than 31 days before the period stops the run" with scenarios {
  with_days_before(32, () => {
    expect run_on(early_purchases(), "out")
      == refused("labels: line 20: expected a whole number of days, from 0 to 31")
    expect read_file("out/statements.jsonl") is none
  })
}
