// One clause or omission, beside the book's wording.
import ../../src/review { Ours, Point }
import ./standings
import ./wording { Heading, PastedLines, Redline, Wording }

pub view PointCard(point: Point, children: view()) {
  <article
    id="point-{point.anchor}"
    class="point is-{point.standing.name}"
    aria-label={standings.full_name(point)}
    tabindex="-1"
  >
    <div class="row">
      <h3><span class="muted">"{point.name} "</span> {point.topic}</h3>
      if point.ours?.is_mandatory == true { <span class="badge">"Mandatory"</span> }
      <span class="end status {standings.tone(point.standing)}">
        {standings.label(point.standing)}
      </span>
    </div>
    match (point.question.subject, point.ours) {
      (:clause(words), some(ours)) if words != ours.wording => <Comparison
        words={words}
        pasted_lines={point.pasted_lines}
        ours={ours}
      />
      (:clause(words), none) if point.heading == words and point.pasted_lines is none => <Heading
        words={words}
      />
      (:clause(words), _) => <Theirs words={words} pasted_lines={point.pasted_lines}/>
      (:omission(required), _) => <Omission words={required.words}/>
    }
    if point.standing is :waiting | :refused
        and point.ours is some(ours)
        and not ours.guidance.is_blank() {
      <p class="muted note"><strong>"Guidance: "</strong> {ours.guidance}</p>
    }
    children()
  </article>
}

view Theirs(words: Str, pasted_lines: List<Text>?) {
  if pasted_lines is some(lines) { <PastedLines lines={lines}/> } else { <Wording words={words}/> }
}

table Side | label: Str {
  both     | "Differences"
  theirs   | "Theirs"
  ours     | "Ours"
}

view Comparison(words: Str, pasted_lines: List<Text>?, ours: Ours) {
  var shown = Side.both

  match @shown {
    :both => {
      if pasted_lines is some(lines) {
        <PastedLines lines={lines}/>
        <p class="caption">"Compared with ours, without its numbering"</p>
      }
      <Redline ours={ours.wording} theirs={words}/>
    }
    :theirs => <Theirs words={words} pasted_lines={pasted_lines}/>
    :ours => <Wording words={ours.wording}/>
  }
  <div class="row">
    <div class="segmented" role="group" aria-label="Which wording to show">
      for side in Side.all {
        <button class="small" aria-pressed={side == @shown} on.click={@shown = side}>
          {side.label}
        </button>
      }
    </div>
    if @shown is :both {
      <small class="muted">"Struck out: only in ours. Underlined: only in theirs."</small>
    }
  </div>
}

view Omission(words: Str) {
  <p class="muted">
    "No clause in this draft has this wording, or has been accepted in its place."
  </p>
  <div class="absent"><Wording words={words}/></div>
}
