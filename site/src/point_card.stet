// One clause or omission, beside the book's wording.
import ../../share/clauses
import ../../src/review { Ours, Point }
import ./decided_before { DecidedBefore }
import ./standings
import ./wording { Heading, PastedLines, Redline, Wording, after_heading }

pub view PointCard(point: Point, children: view()) {
  <article
    id="point-{point.anchor}"
    class="point is-{point.standing.name}"
    aria-label={point.name.in_full()}
    tabindex="-1"
  >
    <div class="row">
      <h3><span class="muted">"{point.name.place} "</span> {point.name.topic}</h3>
      if point.ours?.is_mandatory == true { <span class="badge">"Mandatory"</span> }
      <span class="end status {standings.tone(point.standing)}">
        {standings.label(point.standing)}
      </span>
    </div>
    match (point.question.subject, point.ours) {
      (:clause(words), some(ours)) if differs(point, words, ours) => <Comparison
        point={point}
        words={words}
        ours={ours}
      />
      (:clause(words), _) => {
        <Theirs point={point} words={words}/>
        if point.standing is :waiting and point.ours is not none {
          <p class="muted">
            "This wording is in the book, but a lawyer has refused it in this contract."
          </p>
        }
      }
      (:omission(required), ours) => <Omission wording={ours?.preferred else required.words}/>
    }
    if point.standing is :waiting | :refused
        and point.ours is some(ours)
        and not ours.guidance.is_blank() {
      <p class="muted note"><strong>"Guidance: "</strong> {ours.guidance}</p>
    }
    <DecidedBefore precedents={point.decided_before}/>
    children()
  </article>
}

fn differs(point: Point, words: Str, ours: Ours) -> Bool {
  words != ours.wording and after_heading(point.heading, words) != ours.wording
}

view Theirs(point: Point, words: Str) {
  if point.heading is some(heading) { <Heading words={heading}/> }
  if point.pasted.has_inner_numbers {
    if point.heading is not none { <p class="caption">"As it was pasted"</p> }
    <PastedLines lines={point.pasted.lines}/>
  } else if point.heading != words {
    <Wording words={after_heading(point.heading, words)}/>
  }
}

table Side | label: Str {
  both     | "Differences"
  theirs   | "Theirs"
  ours     | "Ours"
}

view Comparison(point: Point, words: Str, ours: Ours) {
  var shown = Side.both

  match @shown {
    :both => {
      if point.pasted.has_inner_numbers {
        <PastedLines lines={point.pasted.lines}/>
        <p class="caption">"Compared with ours, without its numbering"</p>
      }
      if point.heading is some(heading) { <Heading words={heading}/> }

      // Our wording may have been saved with that heading in it.
      <Redline
        ours={after_heading(point.heading, ours.wording)}
        theirs={after_heading(point.heading, words)}
      />
    }
    :theirs => <Theirs point={point} words={words}/>
    :ours => <Wording words={ours.wording}/>
  }
  <div class="row">
    <div class="segmented" role="group" aria-label="Which wording to show">
      for side in Side.all {
        <button class="small" aria-pressed={side == @shown} on.click={@shown = side}>
          {side.label}
        </button>
      }
    </div>
    if @shown is :both {
      <small class="muted">"Struck out: only in ours. Underlined: only in theirs."</small>
    }
  </div>
}

view Omission(wording: Str) {
  <p class="muted">
    "No clause in this draft has this wording, or has been accepted in its place."
  </p>
  <div class="absent"><PastedLines lines={clauses.written_lines(wording)}/></div>
}
