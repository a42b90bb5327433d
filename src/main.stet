// unprint --labels FILE --out FOLDER [--earlier FOLDER]... [--history] FILE...
import cli
import io
import json
import system
import ./archive { Archive, Outcome }
import ./earlier { Damage }
import ./histories { Histories, History }
import ./labels { InvalidLabels }
import ./printer { Printer, Setup }

// Recovers bank statements from archived print files.
data Options {
  labels: cli.File,          // the words that the bank printed beside each figure
  out: cli.File,             // the folder for the records and the rejects
  asa: Bool,                 // each line starts with a carriage control character
  page_length: PageLength?,  // start a page after every N lines, as well as at each form feed
  earlier: List<cli.File>,   // a finished run's folder, whose records count as already accepted
  history: Bool,             // check that each account's statements follow on from each other
  files: List<cli.File>,     // the print files, in the order that they were printed
}
  where files.size > 0 or (history and earlier.size > 0),
    "too few arguments for FILE...: expected at least 1"

type PageLength = Int where it >= 1, "must be at least 1"

Options is cli.Cli {
  labels as "--labels FILE"
  out as "--out FOLDER"
  earlier as "--earlier FOLDER"
  files as "FILE"
}

data Report {
  accepted: Int = 0,
  rejected: Int = 0,
  skipped: Int = 0,
  histories: List<History>? = none,  // They're only made for --history.
}

fn Report.is_success(self) -> Bool {
  all = @histories else return @accepted > 0 and @rejected == 0
  @rejected == 0 and not all.is_empty() and all.all(history => history.is_whole())
}

// A reason that the run can't start.
data Refusal { message: Text }

const records_name = "statements.jsonl"
const rejects_name = "rejects.jsonl"
const reprints_name = "rejects.txt"
const skipped_name = "skipped.jsonl"
const history_name = "history.jsonl"

fn each_earlier_line(file: Path, handle: fn([u8]) fails Damage) {
  var number = 0
  io.reader(file).each_line(line => {
    number += 1
    handle(line)
  }) catch Damage(damage) {
    fail Refusal { message: "{file}: line {number}: {damage.message}" }
  }
}

// It needs no lock. The records are read first, and once they're there the rejects are final too.
fn read_earlier(folder: Path, edit archive: Archive, edit gathered: Histories?) {
  each_earlier_line("{folder}/{records_name}", line => {
    record = earlier.parse_record(line)
    archive.recall(record, "{folder}")
    if edit gathered is some(all) { all.add_record(record) }
  })

  each_earlier_line("{folder}/{rejects_name}", line => {
    reject = earlier.parse_reject(line)
    if edit gathered is some(all) { all.add_reject(reject) }
  })
}

fn read_archive(options: Options, edit archive: Archive, handle: fn(Outcome) fails io.Error) {
  setup = Setup { has_carriage_control: options.asa, page_length: options.page_length }
  for file in options.files {
    var printer = Printer("{file.path()}", setup)
    io.reader(file.path()).each_line(line => {
      for sheet in printer.print(line) {
        for outcome in archive.add(sheet) { handle(outcome) }
      }
    })

    for sheet in printer.finish() {
      for outcome in archive.add(sheet) { handle(outcome) }
    }
  }

  for outcome in archive.finish() { handle(outcome) }
}

// The records are saved last, so a folder that has them holds the whole of a finished run.
fn write_outcomes(
  options: Options,
  edit archive: Archive,
  edit gathered: Histories?,
  longest_period: Int,
  folder: Path,
) -> Report {
  var report = Report {}
  io.save_with("{folder}/{records_name}", add_record => {
    io.save_with("{folder}/{rejects_name}", add_reject => {
      io.save_with("{folder}/{reprints_name}", add_reprint => {
        io.save_with("{folder}/{skipped_name}", add_skipped => {
          read_archive(options, edit archive, outcome => match outcome {
            :accepted(record) => {
              add_record(json.encode(record) + "\n")
              report.accepted += 1
              if edit gathered is some(all) { all.add_record(record) }
            }
            :rejected(reject, reprint) => {
              add_reject(json.encode(reject) + "\n")
              add_reprint(reprint)
              report.rejected += 1
              if edit gathered is some(all) { all.add_reject(reject) }
            }
            :skipped(reference) => {
              add_skipped(json.encode(reference) + "\n")
              report.skipped += 1
            }
          })
        })
      })
    })

    report.histories = gathered?.list(longest_period)
    if report.histories is some(all) {
      io.save_with("{folder}/{history_name}", add => {
        for history in all { add(json.encode(history) + "\n") }
      })
    }
  })

  report
}

fn check_folder(options: Options, folder: Path) {
  if io.exists("{folder}/{records_name}") {
    fail Refusal { message: "{folder} already has {records_name}, so choose another folder" }
  }

  inputs = options.files + [options.labels]
  var names: List<Str> = [rejects_name, reprints_name, skipped_name]
  if options.history { names.push(history_name) }
  for name in names {
    if not io.exists("{folder}/{name}") { continue }
    for input in inputs {
      if io.is_same_file(input.path(), "{folder}/{name}") {
        fail Refusal { message: "{input.path()} is an input, and would be replaced" }
      }
    }
  }
}

fn check_apart(folder: Path, finished: Path) {
  if io.is_within(folder, finished) {
    fail Refusal {
      message: "{folder} would change the earlier folder {finished}, so choose another",
    }
  }
}

fn run(options: Options) -> Report {
  known = labels.parse(io.read_text(options.labels.path())) catch InvalidLabels(invalid) {
    fail Refusal { message: "{options.labels.path()}: {invalid.message}" }
  }

  folder = options.out.path()
  longest_period = known.longest_period
  var archive = Archive(known)
  var gathered: Histories? = if options.history { Histories() } else { none }
  for finished in options.earlier {
    read_earlier(finished.path(), edit archive, edit gathered)
    check_apart(folder, finished.path())
  }

  io.make_private_folders(folder)
  _lock = io.lock("{folder}/")
  check_folder(options, folder)
  write_outcomes(options, edit archive, edit gathered, longest_period, folder)
}

fn main() -> u8 {
  options = cli.read<Options>("unprint") catch e { return cli.report(e) }
  report = run(options) catch e {
    return match e {
      Refusal(refusal) => io.report(2, "unprint: {system.unquoted_line(refusal.message)}")
      io.Error(error) => io.report(2, "unprint: {error}")
    }
  }

  Console.print("{report.accepted} accepted, {report.rejected} rejected, {report.skipped} skipped")
  if report.histories is some(all) { Console.print(histories.summary(all)) }
  if report.is_success() { 0 } else { 1 }
}
