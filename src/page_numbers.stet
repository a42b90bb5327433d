// Reads which page of its statement a page says that it is.
import ./fields { first_cell, without_continued }
import ./lines { Line }
import ./words { Word }

pub data PageNumber { number: Int, count: Int? = none } where number >= 1

// Reads "Page 2", "Page 2 of 3" and "Page 2/3", where that's all that the cell says.
pub fn find_all(line: Line) -> List<PageNumber> {
  line.captions(:page).filter_map(found => page_number_in(line.words[line.after(found)..]))
}

fn page_number_in(value: [Word]) -> PageNumber? {
  // Printers pad numbers to a fixed width, as in "Page   2 of   3".
  has_count = value.get(1) is some(link) and (link.key == "of" or link.text == "/")
  end = if has_count { min(3, value.size) } else { first_cell(value).size }
  text = without_continued(value[..end]).lower_ascii().replace("of", "/")
  (number_text, count_text) = text.cut('/')
  number = try number_text.trim().to_int()
  if number < 1 { return none }
  digits = count_text else return PageNumber { number }
  PageNumber { number, count: try digits.trim().to_int() }
}
