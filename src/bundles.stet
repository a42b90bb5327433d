// Sorts the pages of an archive into bundles, one for each statement.
import ./dates { Period }
import ./header { Owner }
import ./pages { Page }
import ./printer { Source }

pub type Bundle {
  pub readonly owner: Owner,
  pub readonly pages: List<Page>,
  pub readonly period: Period?,
  page_count: Int?,
  last_position: Int,  // Where its last page is among all the archive's pages.
}
  claim @pages.size > 0
  // A page is never attached to another customer's statement.
  claim every page in @pages { page.header.owner == @owner }
  // Nor to the same customer's statement for another period.
  claim is_period_of(@period, @pages)

// Why a bundle isn't a whole statement.
pub type Gap = missing(Int) | no_end | miscounted

// Every page is there, in order, and the print shows that there are no more.
pub spec fn is_whole(pages: [Page]) -> Bool {
  pages.size > 0
    and (every index in 0..pages.size { pages[index].header.page.number == index + 1 })
    and (every page in pages {
      if page.header.page.count is some(count) { count == pages.size }
    })
    and (pages[pages.size - 1].header.says_last
      or any page in pages { page.header.page.count is not none })
}

// One of the pages prints this period, and each of the others prints it too, or just its last day,
// or none at all.
pub spec fn is_period_of(period: Period?, pages: [Page]) -> Bool {
  (any page in pages { page.header.period == period }) and every page in pages {
    if page.header.period is some(printed) {
      period is some(whole)
        and printed.end == whole.end
        and (printed.start is none or printed.start == whole.start)
    }
  }
}

pub fn Bundle.new(take page: Page, position: Int = 0) -> Bundle {
  claim result.pages == [old page]

  Bundle {
    owner: page.header.owner,
    period: page.header.period,
    page_count: page.header.page.count,
    last_position: position,
    pages: [page],
  }
}

pub fn Bundle.gap(self) -> Gap? {
  claim (result is none) == is_whole(@pages)

  for index, page in @pages {
    if page.number() != index + 1 { return :missing(index + 1) }
  }

  for page in @pages {
    count = page.header.page.count else continue
    if count > @pages.size { return :missing(@pages.size + 1) }
    if count < @pages.size { return :miscounted }
  }

  has_end = @last_page().header.says_last or @pages.any(page => page.header.page.count is not none)
  if has_end { none } else { :no_end }
}

fn Bundle.last_page(self) -> read Page { @pages[@pages.size - 1] }

fn Bundle.has_ended(self) -> Bool {
  if @page_count is some(count) {
    @last_page().number() >= count
  } else {
    @last_page().header.says_last
  }
}

// A page that doesn't print its period could be from another month, so it has to come straight
// after the bundle's last page.
fn Bundle.continues_with(self, page: Page, position: Int) -> Bool {
  if page.header.owner != @owner or page.number() <= @last_page().number() { return false }
  if @page_count is some(count) and page.header.page.count is some(printed) and printed != count {
    return false
  }

  (some(period), some(printed)) =
    (@period, page.header.period) else return position - 1 == @last_position
  period.end == printed.end
    and (period.start is none or printed.start is none or period.start == printed.start)
}

fn Bundle.plus(take self, take page: Page, position: Int) -> Bundle {
  proved require @continues_with(page, position)

  // A page that can't be matched by its period is only attached if it comes straight after the
  // last.
  proved require (@period is not none and page.header.period is not none)
    or position == @last_position + 1
  claim result.pages == old @pages + [old page]

  if @period?.start is none { @period = page.header.period else @period }
  @page_count = @page_count else page.header.page.count
  @last_position = position
  @pages.push(page)
  self
}

// Holds each customer's unfinished statement, so that pages of different statements may be mixed.
pub type Sorter { open: Map<Owner, Bundle> = Map(), position: Int = 0 }
  claim every owner, bundle in @open { bundle.owner == owner }

// How many of its pages are this sheet. A file that's named twice gives each of its sheets twice.
pub spec fn Bundle.times_held(self, source: Source) -> Int {
  @pages.count(page => page.sheet.source == source)
}

pub spec fn Sorter.times_held(self, source: Source) -> Int {
  @open.values().sum(bundle => bundle.times_held(source))
}

pub fn Sorter.new() -> Sorter {
  claim every source: Source { result.times_held(source) == 0 }

  Sorter {}
}

// Takes the archive's next page, and returns the bundles that no later page can join.
pub fn Sorter.add(edit self, take page: Page) -> List<Bundle> {
  // No page is dropped or repeated.
  claim every source: Source {
    result.sum(bundle => bundle.times_held(source)) + @times_held(source)
      == (old self).times_held(source) + Int((old page).sheet.source == source)
  }

  @position += 1
  var finished = List<Bundle>()
  bundle = match @open.swap_remove(page.header.owner) {
    some(earlier) if earlier.continues_with(page, @position) => earlier.plus(page, @position)
    some(earlier) => {
      finished.push(earlier)
      Bundle(page, @position)
    }
    none => Bundle(page, @position)
  }

  if bundle.has_ended() { finished.push(bundle) } else { @open[copy bundle.owner] = bundle }
  finished
}

// Counts a page that belongs in no bundle, since it still comes between the pages around it.
pub fn Sorter.pass_page(edit self) { @position += 1 }

// Returns the bundles that never ended, in the order of their last pages.
pub fn Sorter.finish(take self) -> List<Bundle> {
  claim every source: Source {
    result.sum(bundle => bundle.times_held(source)) == (old self).times_held(source)
  }

  var rest = List<Bundle>()
  for _, bundle in take @open { rest.push(bundle) }
  rest.sort_by_int(bundle => bundle.last_position)
  rest
}
