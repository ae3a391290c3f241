// Generates paragraphs that have numbers inside them, for the tests of cards, the reply and text
// for the book.
import unicode

// Each has the gap that follows it.
pub const labels: List<Text> = [
  "3. ", "3 ", "3.1 ", "3.1. ", "3.1.\t", "3) ", "(3) ", "Section 3 ", "Section 3. ", "Section 3: ",
  "3. (a) ", "3.1 (a) ", "3.1. (a) ", "(a) ", "",
]

// A number may carry on from the label, or may miss and be wording.
const numbers: List<Text> = ["3.1", "3.1.", "3.1.1", "3.1.2", "3.2", "3.2.", "9.9", "(b)", "and"]

const phrases: List<Text> = [
  "Hosting is extra.", "Hosting is  extra.", "below;", "See clause", "Items 9 and", "as in 3.2.",
  "GB", "“GB”", "3.1. GB",
]

const indents: List<Text> = ["", "  ", "\t"]
const line_ends: List<Text> = ["\n", "\r\n", "\u{2028}"]

fn chosen(choices: [Text], pick: u8) -> Text { choices[pick % choices.size] }

// What follows a paragraph's opening, as in "3.1 Hosting is extra."
pub data Item { indent: u8, number: u8, phrase: u8 }

pub fn Item.text(self) -> Text {
  "{chosen(indents, @indent)}{chosen(numbers, @number)} {chosen(phrases, @phrase)}"
}

pub type Items = List<Item> where it.size <= 6
pub data Paragraph { label: u8, items: Items, line_end: u8 }

// The first line has the label and `opening`, and each item has a line of its own.
pub fn Paragraph.lines(self, opening: Str) -> List<Text> {
  ["{chosen(labels, @label)}{opening}"] + @items.map(item => item.text())
}

// This has blank lines around it, which are no part of it.
pub fn Paragraph.typed(self, opening: Str) -> Text {
  line_end = chosen(line_ends, @line_end)
  " {line_end}{@lines(opening).join(line_end)}{line_end}"
}

pub fn Paragraph.on_one_line(self, opening: Str) -> Text { @lines(opening).join(" ") }

pub fn spaced(text: Str) -> Text { unicode.words(text).join(" ") }
