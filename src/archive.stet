// Takes an archive's sheets in order, and decides what becomes of each.
import ./bundles { Bundle, Sorter }
import ./dates { Period }
import ./header { Owner }
import ./labels { Labels }
import ./pages { Page }
import ./printer { Sheet, Source }
import ./problems { Origin, Problem }
import ./records { PageReference, Record, Reject }
import ./recover

pub type Outcome = accepted(Record) | rejected(Reject, reprint: Text) | skipped(PageReference)

pub type Archive {
  labels: Labels,
  latest: Page? = none,  // It waits here until the next sheet shows whether it was torn.
  sorter: Sorter = Sorter.new(),
  accepted: Map<(Owner, Int), Origin> = Map(),  // It's keyed by the period's last day.
}

// How many times its record, its reject or its line in skipped.jsonl names this sheet.
pub spec fn Outcome.times_named(self, source: Source) -> Int {
  match self {
    :accepted(record) => record.pages.count(page => records.names(page, source))
    :rejected(reject, _) => reject.pages.count(page => records.names(page, source))
    :skipped(page) => Int(records.names(page, source))
  }
}

// How many times this sheet has been added, and still has no outcome.
pub spec fn Archive.times_held(self, source: Source) -> Int {
  @sorter.times_held(source) + Int(@latest is some(page) and page.sheet.source == source)
}

// A record with this account, customer and last day was accepted, by this run or an earlier one.
pub spec fn Archive.has_recorded(self, record: Record) -> Bool {
  @accepted.has(key_of(record.owner(), record.period))
}

pub fn Archive.new(take labels: Labels) -> Archive {
  claim every source: Source { result.times_held(source) == 0 }

  Archive { labels }
}

// Counts an earlier run's record as already accepted.
pub fn Archive.recall(edit self, record: Record, folder: Str) {
  claim every other: Record {
    @has_recorded(other)
      == ((old self).has_recorded(other)
        or (other.account == record.account
          and other.customer == record.customer
          and other.period.end.day_number() == record.period.end.day_number()))
  }

  claim every source: Source { @times_held(source) == (old self).times_held(source) }

  key = key_of(record.owner(), record.period)
  if not @accepted.has(key) { @accepted[key] = :earlier_run(folder) }
}

// Returns the outcomes that this sheet settles, which may be those of earlier sheets.
pub fn Archive.add(edit self, sheet: Sheet) -> List<Outcome> {
  // No page vanishes, and none is named twice. Each is either in an outcome or still held.
  claim every source: Source {
    result.sum(outcome => outcome.times_named(source)) + @times_held(source)
      == (old self).times_held(source) + Int(sheet.source == source)
  }

  // What was recorded is never forgotten, or recorded again.
  claim every record: Record {
    if (old self).has_recorded(record) { @has_recorded(record) }
  }

  claim every outcome in result {
    if outcome is :accepted(record) { not (old self).has_recorded(record) }
  }

  var reading = pages.read(sheet, @labels)

  // A stray form feed splits a page in two. If the entries on the second part cancel out, no total
  // would show that they're lost.
  if reading is :insert and @latest is some(page) and page.could_go_on(sheet, @labels) {
    reading = :unplaced(:no_header)
  }

  if reading is :unplaced(reason) and edit @latest is some(page) {
    could_be_rest =
      reason is :no_header or (reason is :no_account and page.is_numbered_like(sheet, @labels))
    page.is_torn = could_be_rest and not page.has_foot()
  }

  var outcomes = @sort_latest()
  match take reading {
    :insert => outcomes.push(:skipped(records.sheet_reference(sheet)))
    :unplaced(reason) => {
      // A sheet with no heading at all may just be the rest of the page before it.
      if reason is not :no_header { @sorter.pass_page() }
      outcomes.push(:rejected(records.sheet_reject(sheet, reason), records.reprint(sheet)))
    }
    :page(page) => @latest = page
  }

  outcomes
}

// Returns the outcomes of the last page's statement, and of those that never ended.
pub fn Archive.finish(edit self) -> List<Outcome> {
  // Every page that was still held is in one of them.
  claim every source: Source {
    result.sum(outcome => outcome.times_named(source)) == (old self).times_held(source)
  }

  claim every outcome in result {
    if outcome is :accepted(record) { not (old self).has_recorded(record) }
  }

  outcomes = @sort_latest()
  outcomes + @outcomes_for(replace(edit @sorter, Sorter()).finish())
}

fn Archive.sort_latest(edit self) -> List<Outcome> {
  claim @latest is none
  claim every source: Source {
    result.sum(outcome => outcome.times_named(source)) + @times_held(source)
      == (old self).times_held(source)
  }

  claim every key: (Owner, Int) {
    if (old @accepted).has(key) { @accepted.has(key) }
  }

  claim every outcome in result {
    if outcome is :accepted(record) { not (old self).has_recorded(record) }
  }

  page = @latest.take() else return []
  @outcomes_for(@sorter.add(page))
}

fn Archive.outcomes_for(edit self, finished: [Bundle]) -> List<Outcome> {
  claim identical(@sorter, old @sorter) and identical(@latest, old @latest)
  claim every source: Source {
    result.sum(outcome => outcome.times_named(source))
      == finished.sum(bundle => bundle.times_held(source))
  }

  claim every key: (Owner, Int) {
    if (old @accepted).has(key) { @accepted.has(key) }
  }

  claim every outcome in result {
    if outcome is :accepted(record) { not (old self).has_recorded(record) }
  }

  finished.map(bundle => @outcome_of(bundle))
}

fn Archive.outcome_of(edit self, bundle: Bundle) -> Outcome {
  claim every source: Source { result.times_named(source) == bundle.times_held(source) }
  claim identical(@sorter, old @sorter) and identical(@latest, old @latest)

  // Every record is that of a statement which passed the last check, and has this bundle's pages.
  claim if result is :accepted(record) {
    recover.recover(bundle, @labels) returns accepted and records.is_record_of(record, accepted)
  }

  // A statement that passes is only a duplicate if its customer has a record with its last day.
  claim if recover.recover(bundle, @labels) returns passed {
    (result is :accepted(_))
      == not (old @accepted).has(key_of(passed.owner, passed.contents.period))
  }

  claim if result is :accepted(record) { not (old self).has_recorded(record) }
  claim every key: (Owner, Int) {
    @accepted.has(key)
      == ((old @accepted).has(key)
        or (result is :accepted(record) and key == key_of(bundle.owner, record.period)))
  }

  record = records.record_of(recover.recover(bundle, @labels)) catch problem {
    return rejected(bundle, problem)
  }

  key = key_of(bundle.owner, record.period)
  if @accepted.get(key) is some(first) { return rejected(bundle, :duplicate(first)) }
  @accepted[key] = :this_run(bundle.pages[0].sheet.source)
  :accepted(record)
}

fn key_of(owner: Owner, period: Period) -> (Owner, Int) {
  claim result.0 == owner and result.1 == period.end.day_number()

  (copy owner, Int(period.end.day_number()))
}

fn rejected(bundle: Bundle, problem: Problem) -> Outcome {
  reprint = bundle.pages.map(page => records.reprint(page.sheet)).join("")
  :rejected(records.bundle_reject(bundle, problem), reprint)
}
