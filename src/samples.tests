// Helpers that the tests of several modules share.
import ./body { Body }
import ./header { Header }
import ./labels { Labels }
import ./lines { Line }
import ./pages
import ./printer { Sheet, Source }

pub const sample_labels: [u8] = embed "../examples/labels.txt"

// Returns the example's labels, with any lines added.
pub fn labels_with(more: Str = "") -> Labels {
  labels.parse(sample_labels.utf8_lossy() + more) catch e {
    panic("the labels are valid: {e.message}")
  }
}

pub fn texts_of(text: Str) -> List<Text> { text.lines().map(line => Text(line)) }

pub fn lines_of(text: Str) -> List<Line> { lines.read_all(texts_of(text), labels_with()) }

pub fn header_of(text: Str, more_labels: Str = "") -> Header {
  known = labels_with(more_labels)
  header.read(lines.read_all(texts_of(text), known), known)
}

pub fn reading_of(text: Str, more_labels: Str = "", sheet: Int = 1) -> pages.Reading {
  pages.read(
    Sheet { source: Source { file: "spool", sheet }, lines: texts_of(text) },
    labels_with(more_labels),
  )
}

pub fn page_of(text: Str, more_labels: Str = "", sheet: Int = 1) -> pages.Page {
  :page(page) =
    reading_of(text, more_labels, sheet) else panic("the sample has an account and a page number")
  page
}

// Splits the text into pages at each bar, and gives each page a heading of two lines.
pub fn pages_of(
  text: Str,
  period: Str = "January 1999",
  more_labels: Str = "",
) -> List<pages.Page> {
  texts = text.split('|').list()
  List.filled_by(texts.size, index => {
    page_of(
      "A/C No 1   Page {index + 1} of {texts.size}   Statement period {period}\n\n{texts[index]}",
      more_labels,
    )
  })
}

pub fn body_of(text: Str) -> Body { body.of(pages_of(text)) }
