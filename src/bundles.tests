import ./samples { page_of }

fn sorted(pages: [Page]) -> List<Bundle> {
  var sorter = Sorter(), bundles = List<Bundle>()
  for page in pages { bundles.append(sorter.add(page)) }
  bundles + sorter.finish()
}

// Each page is written as its account, its number and any more of its text, with bars between them.
fn pages_from(pages: [Str]) -> List<Page> {
  pages.map(page => page_of("A/C No " + page.replace_first("|", "\nPage ").replace("|", "\n")))
}

fn shown(pages: [Str]) -> List<Text> {
  sorted(pages_from(pages)).map(bundle => {
    gap: Text = if bundle.gap() is some(gap) { "{gap}" } else { "whole" }
    "{bundle.owner.account}: {bundle.pages.map(page => page.number())} {gap}"
  })
}

const may = "Statement period May 1998"
const june = "Statement period June 1998"

test "pages that print their period may be mixed with other customers' pages" {
  expect shown(["1|1/2|{may}", "2|1/2|{may}", "2|2/2|{may}", "1|2/2|{may}"])
    == ["2: [1, 2] whole", "1: [1, 2] whole"]
}

test "a missing first, middle or last page is noticed" {
  expect shown(["1|2/2", "2|1/3", "2|3/3", "3|1/2"])
    == ["1: [2] missing(1)", "2: [1, 3] missing(2)", "3: [1] missing(2)"]
}

test "a statement with no page count has to say that it ends" {
  expect shown(["1|1", "1|2|End of statement", "1|1", "1|2"])
    == ["1: [1, 2] whole", "1: [1, 2] no_end"]
}

test "a page of another statement doesn't fill a gap" {
  expect shown(["1|1/2", "2|2/2"]) == ["2: [2] missing(1)", "1: [1] missing(2)"]
  expect shown(["1|1/2|{may}", "1|2/2|{june}"]) == ["1: [1] missing(2)", "1: [2] missing(1)"]
  expect shown(["1|1/2|{may}", "2|1/1", "1|2/2"])
    == ["2: [1] whole", "1: [1] missing(2)", "1: [2] missing(1)"]
}

type Small = Int where 1 <= it <= 3

test "every page ends up in exactly one bundle" (printed: List<(Small, Small, Small)>) {
  var pages = List<Page>()
  for (account, number, count) in printed {
    pages.push(page_of("A/C No {account}\nPage {number} of {count}", sheet: pages.size + 1))
  }

  sheets = sorted(pages).flat_map(bundle => bundle.pages.map(page => page.sheet.source.sheet))
  expect sheets.sorted() == pages.map(page => page.sheet.source.sheet)
}

const period_wordings: List<Text> = [
  "Statement period May 1998",
  "Statement period 1 May to 31 May 1998",
  "Statement date 31 May 1998",
  "",
]

test "one period may be worded differently on each page, and the fullest wording is kept" {
  middle = each(period_wordings)
  (first, last) = each((may, "Statement date 31 May 1998"), ("", may))
  [bundle] = sorted(pages_from(["1|1/3|{first}", "1|2/3|{middle}", "1|3/3|{last}"]))
    else panic("they make one bundle")
  expect bundle.gap() is none and bundle.period == dates.parse_period("May 1998", :day_first)
}

test "periods that differ in their first or last day stay apart, whatever pages are between" {
  middle = each(period_wordings)
  other = each(june, "Statement period 1 Apr to 31 May 1998", "Statement date 30 May 1998")
  expect shown(["1|1/3|{may}", "1|2/3|{middle}", "1|3/3|{other}"])
    == ["1: [1, 2] missing(3)", "1: [3] missing(1)"]
}

test "pages that give different counts are from different statements" {
  expect shown(["1|1/2|{may}", "1|2/3|{may}"]) == ["1: [1] missing(2)", "1: [2] missing(1)"]
}
