fn print_all(file: [u8], setup: Setup = Setup {}) -> List<Sheet> {
  var printer = Printer("spool", setup), sheets = List<Sheet>()
  for line in file.split('\n') { sheets.append(printer.print(line)) }
  sheets + printer.finish()
}

fn printed(file: [u8], setup: Setup = Setup {}) -> Text {
  print_all(file, setup).map(sheet => sheet.lines.join("/")).join("|")
}

test "form feeds end sheets, and blank sheets don't count" {
  expect printed("\u{C}a\n\nb\u{C}c\n\u{C}  \n\u{C}d\n") == "a//b|c|d"
  expect print_all("\u{C}a\u{C}\u{C}b").map(sheet => sheet.source.sheet) == [1, 2]
}

test "a page length ends sheets too" {
  expect printed("a\nb\nc\nd\n\u{C}e\u{C}f\ng", Setup { page_length: 2 }) == "a/b|c/d|e|f/g"
}

test "carriage control skips lines, overprints and starts sheets" {
  expect printed("1a\n b\n+  c\n0d\n-e\n\n1f", Setup { has_carriage_control: true })
    == "a/b c//d///e|f"
}

test "tabs, bold, underlining and printer commands leave text in its columns" {
  expect printed("a\tb") == "a       b"
  expect printed("Total\rTotal\r_____ 1\u{8}1") == "Total 1"
  expect printed("\u{1B}E\u{1B}(s3BTotal\u{1B}&d@ 1") == "Total 1"
}

expect printed("12.00\r13") == "1\u{FFFD}.00"
expect printed([0xA3, '5']) == "£5"
expect printed([0x85]) == "" and printed("a\u{A0}b") == "a b"
expect printed("\u{FEFF}\u{C}\u{FEFF}a") == "a"

test "any bytes can be printed" (file: List<u8>, has_carriage_control: Bool) {
  for sheet in print_all(file, Setup { has_carriage_control }) {
    expect sheet.lines.any(line => not line.is_blank())
  }
}
