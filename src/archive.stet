// Takes an archive's sheets in order, and decides what becomes of each.
import ./bundles { Bundle, Sorter }
import ./header { Owner }
import ./labels { Labels }
import ./pages { Page }
import ./printer { Sheet, Source }
import ./problems { Problem }
import ./records { PageReference, Record, Reject }
import ./recover

pub type Outcome = accepted(Record) | rejected(Reject, reprint: Text) | skipped(PageReference)

pub type Archive {
  labels: Labels,
  latest: Page? = none,  // It waits here until the next sheet shows whether it was torn.
  sorter: Sorter = Sorter.new(),
  accepted: Map<(Owner, Int), Source> = Map(),  // It's keyed by the period's last day.
}

pub fn Archive.new(take labels: Labels) -> Archive { Archive { labels } }

// Returns the outcomes that this sheet settles, which may be those of earlier sheets.
pub fn Archive.add(edit self, sheet: Sheet) -> List<Outcome> {
  reading = pages.read(sheet, @labels)

  // A stray form feed splits a page in two. If the entries on the second part cancel out, no total
  // would show that they're lost.
  if reading is :unplaced(:no_header) and edit @latest is some(page) {
    page.is_torn = not page.has_foot()
  }

  var outcomes = @sort_latest()
  match take reading {
    :insert => outcomes.push(:skipped(records.sheet_reference(sheet)))
    :unplaced(reason) => {
      // A sheet with no heading at all may just be the rest of the page before it.
      if reason is not :no_header { @sorter.pass_page() }
      outcomes.push(:rejected(records.sheet_reject(sheet, reason), records.reprint(sheet)))
    }
    :page(page) => @latest = page
  }

  outcomes
}

// Returns the outcomes of the last page's statement, and of those that never ended.
pub fn Archive.finish(edit self) -> List<Outcome> {
  outcomes = @sort_latest()
  outcomes + replace(edit @sorter, Sorter()).finish().map(bundle => @outcome_of(bundle))
}

fn Archive.sort_latest(edit self) -> List<Outcome> {
  page = @latest.take() else return []
  @sorter.add(page).map(bundle => @outcome_of(bundle))
}

fn Archive.outcome_of(edit self, bundle: Bundle) -> Outcome {
  // Every record is that of a statement which passed the last check, and has this bundle's pages.
  claim if result is :accepted(record) {
    recover.recover(bundle, @labels) returns accepted and records.is_record_of(record, accepted)
  }

  record = records.record_of(recover.recover(bundle, @labels)) catch problem {
    return rejected(bundle, problem)
  }

  key = (copy bundle.owner, Int(record.period.end.day_number()))
  if @accepted.get(key) is some(first) { return rejected(bundle, :duplicate(first)) }
  @accepted[key] = bundle.pages[0].sheet.source
  :accepted(record)
}

fn rejected(bundle: Bundle, problem: Problem) -> Outcome {
  reprint = bundle.pages.map(page => records.reprint(page.sheet)).join("")
  :rejected(records.bundle_reject(bundle, problem), reprint)
}
