// Draws a contract's words.
import diff
import unicode
import extra/diff_view
import extra/prose_diff { Piece, Row }
import ../../share/numbering

// Spells out the characters that can't be seen, such as one that reverses the text after it.
// Otherwise a lawyer could accept words that differ from those that they read.
pub fn spelled_out(words: Str) -> Text {
  var shown = ""
  for c in words.chars {
    if unicode.is_default_ignorable(c) or not unicode.is_printable(c) {
      shown.add("⟨U+{Int(c).hex(4).upper_ascii()}⟩")
    } else {
      shown.push_char(c)
    }
  }

  shown
}

pub view Wording(words: Str) { <p class="wording">{spelled_out(words)}</p> }

// Strikes out the words that only ours has, and underlines those that only theirs has. The two are
// always compared word by word, however little they share.
pub view Redline(ours: Str, theirs: Str) {
  live rows = [Row { change: :edited, kind: :paragraph, pieces: pieces(ours, theirs) }]

  <diff_view.ProseRows class="wording redline" rows={@rows} whole_text={true}/>
}

// A changed opening amount is marked whole. `diff.words` would show 1.5 becoming 7.5 as "17.5".
fn pieces(ours: Str, theirs: Str) -> List<Piece> {
  (removed, added) = (ours.cut(' ').0, theirs.cut(' ').0)
  if removed == added or [removed, added].any(word => numbering.opening_number([word]) is none) {
    return word_pieces(ours, theirs)
  }

  [Piece { text: removed, change: :removed }, Piece { text: added, change: :added }]
    + word_pieces(ours[removed.size..], theirs[added.size..])
}

fn word_pieces(ours: Str, theirs: Str) -> List<Piece> {
  (before, after) = (spelled_out(ours), spelled_out(theirs))
  diff.words(before, after).map(segment => Piece {
    text: segment.text,
    change: match segment.kind {
      :removed => :removed
      :added => :added
      :same | :collapsed => :same
    },
  })
}
