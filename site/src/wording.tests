const terms: List<Text> = [
  "1.5", "7.5", "1.75", "1", "1,000", "1.000", "5,000", "1,000,000", "fee", "days", "語",
]

const gaps: List<Text> = [" ", ", ", ". ", "% ", " £", "円"]

fn drawn_terms(choices: [(u8, u8)]) -> List<Text> { choices.map(it => terms[it.0 % terms.size]) }

fn written(choices: [(u8, u8)]) -> Text {
  choices.map(((term, gap)) => terms[term % terms.size] + gaps[gap % gaps.size]).join("")
}

fn amounts_in(text: Str) -> List<Text> {
  runs = unicode.split_where(text, c => c is not '0'..='9' | '.' | ',')
  runs
    .map(run => Text(unicode.trim_where(run, c => c is '.' | ',')))
    .filter(it => not it.is_empty())
}

test "each side of a redline has its own words, and no amount is cut in two" (
  ours: List<(u8, u8)>,
  theirs: List<(u8, u8)>,
) {
  marked = pieces(written(ours), written(theirs))
  for (choices, hidden) in [(ours, prose_diff.Change.added), (theirs, prose_diff.Change.removed)] {
    side = marked.filter(piece => piece.change != hidden).map(piece => piece.text)
    expect side.join("") == written(choices)
    expect side.flat_map(it => amounts_in(it))
      == drawn_terms(choices).filter(it => it[0].is_digit())
  }
}
