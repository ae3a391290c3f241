// Draws a contract's words.
import diff
import unicode
import extra/diff_view
import extra/prose_diff { Piece, Row }

// Spells out the characters that can't be seen, such as one that reverses the text after it.
// Otherwise a lawyer could accept words that differ from those that they read. White space is
// only spacing, so it's left as it is.
pub fn spelled_out(words: Str) -> Text {
  var shown = ""
  for c in words.chars {
    if unicode.is_default_ignorable(c) or not (unicode.is_printable(c) or c.is_space()) {
      shown.add("⟨U+{Int(c).hex(4).upper_ascii()}⟩")
    } else {
      shown.push_char(c)
    }
  }

  shown
}

pub view Wording(words: Str) { <p class="wording">{spelled_out(words)}</p> }

pub view Heading(words: Str) { <p class="wording heading">{spelled_out(words)}</p> }

pub view PastedLines(lines: [Text]) {
  <p class="wording pasted">{spelled_out(lines.join("\n"))}</p>
}

// Strikes out the words that only ours has, and underlines those that only theirs has. The two are
// always compared word by word, however little they share.
pub view Redline(ours: Str, theirs: Str) {
  live rows = [Row { change: :edited, kind: :paragraph, pieces: pieces(ours, theirs) }]

  <diff_view.ProseRows class="wording redline" rows={@rows} whole_text={true}/>
}

// A changed amount is marked whole. `diff.words` alone would show 1.5 becoming 7.5 as "17.5".
fn pieces(ours: Str, theirs: Str) -> List<Piece> {
  (before, after) = (spelled_out(ours), spelled_out(theirs))
  var marked = List<Piece>(), before_done = 0, after_done = 0
  for run in shared_runs(before, after) {
    marked.push(Piece { text: before[before_done..run.before_at], change: :removed })
    marked.push(Piece { text: after[after_done..run.after_at], change: :added })
    (before_done, after_done) = (run.before_at + run.size, run.after_at + run.size)
    marked.push(Piece { text: after[run.after_at..after_done], change: :same })
  }

  marked.push(Piece { text: before[before_done..], change: :removed })
  marked.push(Piece { text: after[after_done..], change: :added })
  marked.filter(piece => not piece.text.is_empty())
}

// Text that both sides have, and where it starts in each. These count bytes.
data SharedRun { before_at: Int, after_at: Int, size: Int }

// What `diff.words` finds unchanged, less any part of an amount at either end.
fn shared_runs(before: Str, after: Str) -> List<SharedRun> {
  var runs = List<SharedRun>(), before_at = 0, after_at = 0
  for segment in diff.words(before, after) {
    size = segment.text.size
    if segment.kind is :same {
      cuts = List.filled_by(size + 1, at => at).filter(at => {
        not is_inside_amount(before, before_at + at) and not is_inside_amount(after, after_at + at)
      })

      if cuts is [start, .., end] {
        runs.push(SharedRun {
          before_at: before_at + start,
          after_at: after_at + start,
          size: end - start,
        })
      }
    }

    if segment.kind is not :added { before_at += size }
    if segment.kind is not :removed { after_at += size }
  }

  runs
}

fn is_inside_amount(text: Str, at: Int) -> Bool {
  is_part_of_amount(text, at - 1) and is_part_of_amount(text, at)
}

fn is_part_of_amount(text: [u8], at: Int) -> Bool {
  is_digit_at(text, at)
    or (text.get(at) is some('.' | ',') and is_digit_at(text, at - 1) and is_digit_at(text, at + 1))
}

fn is_digit_at(text: [u8], at: Int) -> Bool { text.get(at) is some('0'..='9') }
