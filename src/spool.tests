// Helpers that run a print file through an archive, and show what comes of it.
import ./archive { Archive, Outcome }
import ./bank
import ./ledger { Place }
import ./printer { Printer, Setup, Sheet }
import ./prints { northgate }
import ./records { Record }
import ./samples { labels_with }

pub fn outcomes_of(file: [u8], more_labels: Str = "") -> List<Outcome> {
  var printer = Printer("spool", Setup {}), sheets = List<Sheet>()
  for line in file.split('\n') { sheets.append(printer.print(line)) }
  sheets.append(printer.finish())

  var archive = Archive(labels_with("{bank.more_labels}\n{more_labels}"))
  var outcomes = List<Outcome>()
  for sheet in sheets { outcomes.append(archive.add(sheet)) }
  outcomes.append(archive.finish())

  // No page vanishes, and none is used twice.
  used = outcomes.flat_map(outcome => match outcome {
    :accepted(record) => record.pages.map(page => page.sheet)
    :rejected(reject, _) => reject.pages.map(page => page.sheet)
    :skipped(page) => [page.sheet] + List<Int>()
  })

  expect used.sorted() == sheets.map(sheet => sheet.source.sheet)

  // Whatever the print, the last check never has to catch a total that was dropped on the way.
  expect not outcomes.any(outcome => {
    outcome is :rejected(reject, _) and reject.message.contains("couldn't be checked")
  })

  outcomes
}

pub fn records_of(file: [u8]) -> List<Record> {
  outcomes_of(file).filter_map(outcome => if outcome is :accepted(record) { record } else { none })
}

pub fn spooled(pages: [Text]) -> Text { pages.join("\u{C}") }

// Shows each record as `show` does, and otherwise what became of the pages.
pub fn verdicts_by(pages: [Text], show: fn(Record) -> Text, more_labels: Str = "") -> List<Text> {
  outcomes_of(spooled(pages), more_labels).map(outcome => match outcome {
    :accepted(record) => show(record)
    :rejected(reject, _) => reject.reason
    :skipped(_) => "skipped"
  })
}

// Shows each record's account, or else why the pages were rejected.
pub fn verdicts_of(pages: [Text]) -> List<Text> { verdicts_by(pages, record => record.account) }

// Shows each entry and then each note, with its pages and lines.
pub fn contents_of(pages: [Text]) -> List<Text> {
  [record] = records_of(spooled(pages)) else return verdicts_of(pages)
  record.entries.map(entry => "{entry.description} {entry.amount} at {shown(entry.lines)}")
    + record.notes.map(note => "note {note.text} at {shown(note.lines)}")
}

fn shown(places: [Place]) -> Text { places.map(place => "{place.page}:{place.line}").join(" ") }

// Shows the period and each entry's date.
pub fn dates_of(pages: [Text]) -> List<Text> {
  [record] = records_of(spooled(pages)) else return verdicts_of(pages)
  period = record.period
  span: Text = if period.start is some(start) { "{start} {period.end}" } else { "{period.end}" }
  [span] + record.entries.map(entry => "{entry.date}")
}

// Shows the opening balance, each entry and the closing balance.
pub fn money_of(page: Str) -> List<Text> {
  [record] = records_of(page) else return verdicts_of([Text(page)])
  entries = record.entries.map(entry => "{entry.description} {entry.amount}")
  ["{record.opening}"] + entries + ["{record.closing}"]
}

// Prints these rows on one page. Shows each entry's amount, and if the totals gave it its sign.
pub fn signs_of(rows: [Text]) -> List<Text> {
  page = northgate("1", "1 of 1", rows)
  [record] = records_of(page) else return verdicts_of([page])
  record.entries.map(entry => "{entry.amount}{if entry.is_inferred { " inferred" } else { "" }}")
}
