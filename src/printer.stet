// Plays a print file back as a printer would have, to get the text of each sheet of paper.

const form_feed: u8 = 12
const tab_width = 8

// Stands where two different characters were struck, so that neither is taken for what was printed.
const smudge: Char = '\u{FFFD}'

pub data Setup {
  has_carriage_control: Bool = false,  // Each line starts with an ASA control character.
  page_length: Int? = none,
}

// Where a sheet is in the archive. Sheets count from 1 in each file, and blank ones don't count.
pub data Source { file: Text, sheet: Int }

pub data Sheet { source: Source, lines: List<Text> }

pub type Printer {
  file: Text,
  setup: Setup,
  lines: List<List<Char>> = [],
  sheet_count: Int = 0,
  finished: List<Sheet> = [],
}

pub fn Printer.new(file: Str, setup: Setup) -> Printer { Printer { file, setup } }

// Prints one line of the file, and returns the sheets that it finishes.
pub fn Printer.print(edit self, line: [u8]) -> List<Sheet> {
  text: Text = line.utf8() else Text.from_latin1(line)
  var rest: Str = text
  control = if @setup.has_carriage_control { rest.next_char() else ' ' } else { ' ' }
  match control {
    '1' | '\u{C}' => @eject()
    '0' => @feed(1)
    '-' => @feed(2)
    else => {}
  }

  for index, part in rest.split(form_feed).list() {
    if index > 0 { @eject() }
    if control != '+' or @lines.is_empty() { @feed(1) }
    strike(edit @lines[@lines.size - 1], part)
  }

  replace(edit @finished, [])
}

// Returns the sheet that's still in the printer at the end of the file, unless it's blank.
pub fn Printer.finish(edit self) -> List<Sheet> {
  @eject()
  replace(edit @finished, [])
}

fn Printer.feed(edit self, count: Int) {
  for _ in 0..count {
    if @lines.size == @setup.page_length { @eject() }
    @lines.push([])
  }
}

fn Printer.eject(edit self) {
  var lines = @lines.map(line => Text.from_chars(line))
  @lines.clear()
  last = lines.find_last_where(line => not line.is_blank()) else return
  lines.truncate(last + 1)
  @sheet_count += 1
  @finished.push(Sheet { source: Source { file: @file, sheet: @sheet_count }, lines })
}

// Types the text over whatever the line already holds.
fn strike(edit line: List<Char>, text: Str) {
  var column = 0, rest = text
  while rest.next_char() is some(character) {
    match character {
      '\t' => column += tab_width - column % tab_width
      '\r' => column = 0
      '\u{8}' => column = max(column - 1, 0)
      '\u{1B}' => skip_escape_sequence(edit rest)
      '\u{0}'..='\u{1F}' | '\u{7F}' | '\u{FEFF}' => {}
      _ if character.is_space() => column += 1
      else => {
        while line.size <= column { line.push(' ') }
        line[column] = overstruck(line[column], character)
        column += 1
      }
    }
  }
}

// Printers made text bold by striking it twice, and underlined it by striking underscores over it.
fn overstruck(below: Char, above: Char) -> Char {
  if below is ' ' | '_' or below == above { above } else if above == '_' { below } else { smudge }
}

// A PCL command is one character, or else starts with punctuation and ends with a capital.
fn skip_escape_sequence(edit rest: Str) {
  if rest.next_char() is not some('!'..='/') { return }
  while rest.next_char() is some(character) {
    if character is '@'..='^' { return }
  }
}
