// The lines of the output files. README.md describes their fields.
import json { Json }
import ./bundles { Bundle }
import ./dates { Period }
import ./header { Owner, Unplaced }
import ./ledger { Money }
import ./pages { Page }
import ./printer { Sheet, Source }
import ./problems { Problem }
import ./statement { Entry, Statement }
import ./stitch { Note }

// Where a page is in the archive, and the number that's printed on it.
pub data PageReference is Json { page: Int? = none, file: Text, sheet: Int }

// `record_of` makes one from a statement that passed the last check, or it's read back from an
// earlier run. No other module can change it.
pub type Record {
  pub readonly account: Text,
  pub readonly customer: Text?,
  pub readonly period: Period,
  pub readonly opening: Money,
  pub readonly closing: Money,
  pub readonly pages: List<PageReference>,
  pub readonly entries: List<Entry>,
  pub readonly notes: List<Note>,
}

pub Record is Json

pub fn Record.owner(self) -> Owner { Owner { account: @account, customer: @customer } }

pub data Reject is Json {
  reason: Text,
  message: Text,
  account: Text? = none,
  customer: Text? = none,
  period: Period? = none,
  pages: List<PageReference>,
}

pub spec fn names(reference: PageReference, source: Source) -> Bool {
  reference.file == source.file and reference.sheet == source.sheet
}

// The references name just these pages, in their order.
pub spec fn refer_to(references: [PageReference], pages: [Page]) -> Bool {
  references.size == pages.size and every index, page in pages {
    references[index].page == page.header.page.number
      and names(references[index], page.sheet.source)
  }
}

// What's written is what was checked, in every field.
pub spec fn is_record_of(record: Record, accepted: Statement) -> Bool {
  record.account == accepted.owner.account
    and record.customer == accepted.owner.customer
    and record.period == accepted.contents.period
    and record.opening == accepted.contents.opening
    and record.closing == accepted.contents.closing
    and refer_to(record.pages, accepted.pages)
    and record.entries == accepted.contents.entries
    and record.notes == accepted.contents.notes
}

pub fn record_of(accepted: Statement) -> Record {
  claim is_record_of(result, accepted)

  Record {
    account: accepted.owner.account,
    customer: accepted.owner.customer,
    period: accepted.contents.period,
    opening: accepted.contents.opening,
    closing: accepted.contents.closing,
    pages: accepted.pages.map(page_reference),
    entries: accepted.contents.entries,
    notes: accepted.contents.notes,
  }
}

pub fn bundle_reject(bundle: Bundle, problem: Problem) -> Reject {
  claim result.account == bundle.owner.account and result.customer == bundle.owner.customer
  claim result.period == bundle.period and refer_to(result.pages, bundle.pages)

  Reject {
    reason: problems.reason_of(problem),
    message: problem.message(),
    account: bundle.owner.account,
    customer: bundle.owner.customer,
    period: bundle.period,
    pages: bundle.pages.map(page_reference),
  }
}

pub fn sheet_reject(sheet: Sheet, reason: Unplaced) -> Reject {
  problem = Problem.unplaced_page(reason)
  Reject {
    reason: problems.reason_of(problem),
    message: problem.message(),
    pages: [sheet_reference(sheet)],
  }
}

pub fn sheet_reference(sheet: Sheet) -> PageReference {
  PageReference { file: sheet.source.file, sheet: sheet.source.sheet }
}

fn page_reference(page: Page) -> PageReference {
  PageReference { ..sheet_reference(page.sheet), page: page.number() }
}

// Returns the sheet as a plain print file would have it, so that it can be mended and read again.
pub fn reprint(sheet: Sheet) -> Text { sheet.lines.join("\n") + "\n\u{C}" }
