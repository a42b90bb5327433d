// unprint --labels FILE --out FOLDER FILE...
import cli
import io
import json
import system
import ./archive { Archive, Outcome }
import ./earlier { Damage }
import ./labels { InvalidLabels }
import ./printer { Printer, Setup }

// Recovers bank statements from archived print files.
data Options {
  labels: cli.File,          // the words that the bank printed beside each figure
  out: cli.File,             // the folder for the records and the rejects
  asa: Bool,                 // each line starts with a carriage control character
  page_length: PageLength?,  // start a page after every N lines, as well as at each form feed
  earlier: List<cli.File>,   // a finished run's folder, whose records count as already accepted
  files: Files,              // the print files, in the order that they were printed
}

type PageLength = Int where it >= 1, "must be at least 1"
type Files = List<cli.File> where it.size > 0

Options is cli.Cli {
  labels as "--labels FILE"
  out as "--out FOLDER"
  earlier as "--earlier FOLDER"
  files as "FILE"
}

data Counts { accepted: Int = 0, rejected: Int = 0, skipped: Int = 0 }

// A reason that the run can't start.
data Refusal { message: Text }

const records_name = "statements.jsonl"
const rejects_name = "rejects.jsonl"
const reprints_name = "rejects.txt"
const skipped_name = "skipped.jsonl"

fn each_earlier_line(file: Path, handle: fn([u8]) fails Damage) {
  var number = 0
  io.reader(file).each_line(line => {
    number += 1
    handle(line)
  }) catch Damage(damage) {
    fail Refusal { message: "{file}: line {number}: {damage.message}" }
  }
}

// It needs no lock. The records are read first, and once they're there the rejects are final too.
fn read_earlier(folder: Path, edit archive: Archive) {
  each_earlier_line("{folder}/{records_name}", line => {
    archive.recall(earlier.parse_record(line), "{folder}")
  })

  each_earlier_line("{folder}/{rejects_name}", line => { _ = earlier.parse_reject(line) })
}

fn read_archive(options: Options, edit archive: Archive, handle: fn(Outcome) fails io.Error) {
  setup = Setup { has_carriage_control: options.asa, page_length: options.page_length }
  for file in options.files {
    var printer = Printer("{file.path()}", setup)
    io.reader(file.path()).each_line(line => {
      for sheet in printer.print(line) {
        for outcome in archive.add(sheet) { handle(outcome) }
      }
    })

    for sheet in printer.finish() {
      for outcome in archive.add(sheet) { handle(outcome) }
    }
  }

  for outcome in archive.finish() { handle(outcome) }
}

// The records are saved last, so a folder that has them holds the whole of a finished run.
fn write_outcomes(options: Options, edit archive: Archive, folder: Path) -> Counts {
  var counts = Counts {}
  io.save_with("{folder}/{records_name}", add_record => {
    io.save_with("{folder}/{rejects_name}", add_reject => {
      io.save_with("{folder}/{reprints_name}", add_reprint => {
        io.save_with("{folder}/{skipped_name}", add_skipped => {
          read_archive(options, edit archive, outcome => match outcome {
            :accepted(record) => {
              add_record(json.encode(record) + "\n")
              counts.accepted += 1
            }
            :rejected(reject, reprint) => {
              add_reject(json.encode(reject) + "\n")
              add_reprint(reprint)
              counts.rejected += 1
            }
            :skipped(reference) => {
              add_skipped(json.encode(reference) + "\n")
              counts.skipped += 1
            }
          })
        })
      })
    })
  })

  counts
}

fn check_folder(options: Options, folder: Path) {
  if io.exists("{folder}/{records_name}") {
    fail Refusal { message: "{folder} already has {records_name}, so choose another folder" }
  }

  inputs = options.files + [options.labels]
  for name in [rejects_name, reprints_name, skipped_name] {
    if not io.exists("{folder}/{name}") { continue }
    for input in inputs {
      if io.is_same_file(input.path(), "{folder}/{name}") {
        fail Refusal { message: "{input.path()} is an input, and would be replaced" }
      }
    }
  }
}

fn check_apart(folder: Path, finished: Path) {
  if io.is_within(folder, finished) {
    fail Refusal {
      message: "{folder} would change the earlier folder {finished}, so choose another",
    }
  }
}

fn run(options: Options) -> Counts {
  known = labels.parse(io.read_text(options.labels.path())) catch InvalidLabels(invalid) {
    fail Refusal { message: "{options.labels.path()}: {invalid.message}" }
  }

  folder = options.out.path()
  var archive = Archive(known)
  for finished in options.earlier {
    read_earlier(finished.path(), edit archive)
    check_apart(folder, finished.path())
  }

  io.make_private_folders(folder)
  _lock = io.lock("{folder}/")
  check_folder(options, folder)
  write_outcomes(options, edit archive, folder)
}

fn main() -> u8 {
  options = cli.read<Options>("unprint") catch e { return cli.report(e) }
  counts = run(options) catch e {
    return match e {
      Refusal(refusal) => io.report(2, "unprint: {system.unquoted_line(refusal.message)}")
      io.Error(error) => io.report(2, "unprint: {error}")
    }
  }

  Console.print("{counts.accepted} accepted, {counts.rejected} rejected, {counts.skipped} skipped")
  if counts.accepted > 0 and counts.rejected == 0 { 0 } else { 1 }
}
