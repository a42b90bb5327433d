// Shows each cell's start as a bar, and each amount in brackets.
fn shown(line: Str, notation: Notation = :point) -> Text {
  split(line, notation)
    .map(word => {
      text: Text = if word.figure is some(figure) { "<{figure.signed()}>" } else { word.text }
      if word.starts_cell { "|{text}" } else { text }
    })
    .join(" ")
}

expect shown(" 02 Jan  CAFÉ 24   $ 12.00    1,000.00 DR") == "|02 Jan |CAFÉ 24 |<12.00> |<-1000.00>"
expect shown("FEE - 5.00   $    7.00  DR   - 9.00") == "|FEE - <5.00> |<-7.00> |<-9.00>"
expect shown("5.00  DR SMITH") == "|<5.00> |DR SMITH"
expect shown("LOYER 12  1 200,00", :comma) == "|LOYER 12 |<1200.00>"
expect shown("Account:123 at 10:30 Total......5.00") == "|Account: 123 at 10:30 Total |<5.00>"

test "columns count characters, and an amount's edge leaves out its mark" {
  words = split("CAFÉ  £5.00 CR", :point)
  expect words[1].span == Span { start: 6, end: 14 } and words[1].edge() == 11
  expect words[0].key == "café"
}

expect text_of(split("REF:AB   12.00 CR", :point)) == "REF:AB 12.00 CR"

test "any line can be split" (line: Text, notation: Notation) {
  expect split(line, notation).all(word => word.span.start < word.span.end)
}

expect shown("REF  12  200,00   -  5,00", :comma) == "|REF |12 |<200.00> |<-5.00>"
expect split("5.00      DR", :point)[0].edge() == 4
