// Shows that if a draft's paragraphs have only moved, so have its clauses.
part of clauses

proof fn clauses_move_with_texts(
  clauses: [Clause],
  texts: [[u8]],
  before: [Clause],
  earlier_texts: [[u8]],
) {
  spec is_moved = clauses.size == texts.size
    and before.size == earlier_texts.size
    and is_permutation(texts, earlier_texts)

  require every at, clause in clauses {
    if texts.get(at) is some(text) and earlier_texts.has(text) {
      is_carried_over(clause, at, texts, before, earlier_texts)
    }
  }

  claim if is_moved { is_permutation(clauses, before) }

  if is_moved {
    prove every at, text in texts {
      every source, earlier in earlier_texts {
        if text == earlier and copies_above(texts, at) == copies_above(earlier_texts, source) {
          clauses[at] == before[source]
        }
      }
    } by {
      copies_are_told_apart(earlier_texts)
    }

    matching_copies_permute(clauses, texts, before, earlier_texts)
  }
}

proof fn copies_are_told_apart(texts: [[u8]]) {
  claim every below, text in texts {
    every above in 0..below {
      if texts[above] == text { copies_above(texts, above) < copies_above(texts, below) }
    }
  } by {
    count_of_concat(texts[..above + 1], texts[above + 1..below], text)
  }
}

// By induction: take away the last paragraph, and the last copy of it in the earlier draft.
proof fn matching_copies_permute(
  clauses: [Clause],
  texts: [[u8]],
  before: [Clause],
  earlier_texts: [[u8]],
) {
  decreases texts.size
  require clauses.size == texts.size, before.size == earlier_texts.size
  require is_permutation(texts, earlier_texts)
  require every at, text in texts {
    every source, earlier in earlier_texts {
      if text == earlier and copies_above(texts, at) == copies_above(earlier_texts, source) {
        clauses[at] == before[source]
      }
    }
  }

  claim is_permutation(clauses, before)

  if texts.last() is some(moved) {
    last = texts.size - 1
    if earlier_texts.find_last_where(earlier => earlier == moved) is some(origin) {
      rest = earlier_texts.without(origin)
      prove earlier_texts[origin + 1..].count_of(moved) == 0

      // Each is the last of as many copies, so they were read alike.
      prove copies_above(texts, last) == copies_above(earlier_texts, origin)
      prove clauses[last] == before[origin]
      prove every at in 0..rest.size {
        copies_above(rest, at) == copies_above(earlier_texts, if at < origin { at } else { at + 1 })
      } by {
        last_copy_is_above_none(earlier_texts, origin, at)
      }

      matching_copies_permute(clauses[..last], texts[..last], before.without(origin), rest)
    }
  }
}

proof fn last_copy_is_above_none(texts: [[u8]], origin: Int, at: Int) {
  require 0 <= origin < texts.size, 0 <= at < texts.size - 1
  require every below in origin + 1..texts.size { texts[below] != texts[origin] }
  claim copies_above(texts.without(origin), at)
    == copies_above(texts, if at < origin { at } else { at + 1 })

  if at >= origin {
    prove texts.without(origin)[..at] == texts[..at + 1].without(origin)
  }
}
