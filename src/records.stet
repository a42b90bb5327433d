// The lines of the output files. README.md describes their fields.
import json { Json }
import ./bundles { Bundle }
import ./dates { Period }
import ./header { Unplaced }
import ./ledger { Money }
import ./pages { Page }
import ./printer { Sheet }
import ./problems { Problem }
import ./statement { Entry, Statement }
import ./stitch { Note }

// Where a page is in the archive, and the number that's printed on it.
pub data PageReference is Json { page: Int? = none, file: Text, sheet: Int }

pub data Record is Json {
  account: Text,
  customer: Text?,
  period: Period,
  opening: Money,
  closing: Money,
  pages: List<PageReference>,
  entries: List<Entry>,
  notes: List<Note>,
}

pub data Reject is Json {
  reason: Text,
  message: Text,
  account: Text? = none,
  customer: Text? = none,
  period: Period? = none,
  pages: List<PageReference>,
}

pub fn record_of(accepted: Statement) -> Record {
  // What's written is what was checked.
  claim result.entries == accepted.contents.entries and result.account == accepted.owner.account
  claim result.opening == accepted.contents.opening and result.closing == accepted.contents.closing

  Record {
    account: accepted.owner.account,
    customer: accepted.owner.customer,
    period: accepted.contents.period,
    opening: accepted.contents.opening,
    closing: accepted.contents.closing,
    pages: accepted.pages.map(page_reference),
    entries: accepted.contents.entries,
    notes: accepted.contents.notes,
  }
}

pub fn bundle_reject(bundle: Bundle, problem: Problem) -> Reject {
  Reject {
    reason: problems.reason_of(problem),
    message: problem.message(),
    account: bundle.owner.account,
    customer: bundle.owner.customer,
    period: bundle.period,
    pages: bundle.pages.map(page_reference),
  }
}

pub fn sheet_reject(sheet: Sheet, reason: Unplaced) -> Reject {
  problem = Problem.unplaced_page(reason)
  Reject {
    reason: problems.reason_of(problem),
    message: problem.message(),
    pages: [sheet_reference(sheet)],
  }
}

pub fn sheet_reference(sheet: Sheet) -> PageReference {
  PageReference { file: sheet.source.file, sheet: sheet.source.sheet }
}

fn page_reference(page: Page) -> PageReference {
  PageReference { ..sheet_reference(page.sheet), page: page.number() }
}

// Returns the sheet as a plain print file would have it, so that it can be mended and read again.
pub fn reprint(sheet: Sheet) -> Text { sheet.lines.join("\n") + "\n\u{C}" }
