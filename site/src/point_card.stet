// One clause or omission, beside the book's wording.
import ../../share/clauses
import ../../share/headings
import ../../src/cards { Card, Ours, Theirs }
import ./decided_before { DecidedBefore }
import ./standings
import ./wording { Heading, PastedLines, Redline, Wording }

pub view PointCard(card: Card, children: view()) {
  <article
    id="point-{card.anchor}"
    class="point is-{card.standing.name}"
    aria-label={card.name.in_full()}
    tabindex="-1"
  >
    <div class="row">
      <h3><span class="muted">"{card.name.place} "</span> {card.name.topic}</h3>
      if card.ours?.is_mandatory == true { <span class="badge">"Mandatory"</span> }
      <span class="end status {standings.tone(card.standing)}">
        {standings.label(card.standing)}
      </span>
    </div>
    if card.theirs is some(theirs) and card.question.subject is :clause(words) {
      <Clause card={card} theirs={theirs} words={words}/>
    } else if card.ours is some(ours) {
      <Omission wording={ours.preferred_as_typed}/>
    }
    if card.standing is :waiting | :refused
        and card.ours is some(ours)
        and not ours.guidance.is_blank() {
      <p class="muted note"><strong>"Guidance: "</strong> {ours.guidance}</p>
    }
    if card.theirs?.decided_before is some(precedents) { <DecidedBefore precedents={precedents}/> }
    children()
  </article>
}

view Clause(card: Card, theirs: Theirs, words: Str) {
  if card.ours is some(ours) and differs(theirs, words, ours) {
    <Comparison theirs={theirs} words={words} ours={ours}/>
  } else {
    <TheirWords theirs={theirs} words={words}/>
    if card.standing is :waiting and card.ours is not none {
      <p class="muted">
        "This wording is in the book, but a lawyer has refused it in this contract."
      </p>
    }
  }
}

fn differs(theirs: Theirs, words: Str, ours: Ours) -> Bool {
  words != ours.compared_words and headings.after(theirs.heading, words) != ours.compared_words
}

view TheirWords(theirs: Theirs, words: Str) {
  if theirs.heading is some(heading) { <Heading words={heading}/> }
  if theirs.pasted.has_inner_numbers {
    if theirs.heading is not none { <p class="caption">"As it was pasted"</p> }
    <PastedLines lines={theirs.pasted.lines}/>
  } else if theirs.heading != words {
    <Wording words={headings.after(theirs.heading, words)}/>
  }
}

table Side | label: Str {
  both     | "Differences"
  theirs   | "Theirs"
  ours     | "Ours"
}

view Comparison(theirs: Theirs, words: Str, ours: Ours) {
  var shown = Side.both

  match @shown {
    :both => {
      if theirs.pasted.has_inner_numbers {
        <PastedLines lines={theirs.pasted.lines}/>
        <p class="caption">"Compared with ours, without its numbering"</p>
      }
      if theirs.heading is some(heading) { <Heading words={heading}/> }

      // Our wording may have been saved with that heading in it.
      <Redline
        ours={headings.after(theirs.heading, ours.compared_words)}
        theirs={headings.after(theirs.heading, words)}
      />
    }
    :theirs => <TheirWords theirs={theirs} words={words}/>
    :ours => <Wording words={ours.compared_words}/>
  }
  <div class="row">
    <div class="segmented" role="group" aria-label="Which wording to show">
      for side in Side.all {
        <button class="small" aria-pressed={side == @shown} on.click={@shown = side}>
          {side.label}
        </button>
      }
    </div>
    if @shown is :both {
      <small class="muted">"Struck out: only in ours. Underlined: only in theirs."</small>
    }
  </div>
}

view Omission(wording: Str) {
  <p class="muted">
    "No clause in this draft has this wording, or has been accepted in its place."
  </p>
  <div class="absent"><PastedLines lines={clauses.nonblank_lines(wording)}/></div>
}
