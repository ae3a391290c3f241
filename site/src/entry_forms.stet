// The dialogs in which a lawyer adds an entry to the book, or edits one.
import editing { Draft }
import icons { Icon }
import widgets/dialog
import ../../share/clauses
import ../../share/numbering
import ../../src/book { ListedEntry }
import ../../src/entries { Entry }
import ./layout { Field }

pub view NewEntryDialog(wording: Str = "", on.close) {
  var draft =
    Draft<Entry>.blank().preset((edit entry) => editing.enter(edit entry.preferred, wording))

  <dialog.AlertDialog aria-label="Add an entry" class="roomy" on.close={on.close()}>
    <form
      edits={edit @draft}
      key={1}
      on.submit={
        _ = await Server.book.add(form)
        on.close()
      }
    >
      <hgroup>
        <h2>"Add an entry"</h2>
        <p>"Everyone can read the book, and its wordings pass in every contract."</p>
      </hgroup>
      <EntryFields entry={edit @draft} on.cancel={on.close()}/>
    </form>
  </dialog.AlertDialog>
}

pub view EditEntryDialog(
  listed: ListedEntry,
  new_wording: Text? = none,
  new_heading: Text? = none,
  on.close,
) {
  var new_id = random_id()
  var draft = Draft.of(listed.entry).preset((edit entry) => {
    if new_wording is some(wording) { add_alternative(edit entry, @new_id, wording) }
    if new_heading is some(heading) and not listed.entry.headings.any(it => it.text == heading) {
      add_heading(edit entry, @new_id, heading)
    }
  })

  <dialog.AlertDialog aria-label="Edit an entry" class="roomy" on.close={on.close()}>
    <form
      edits={edit @draft}
      key={listed.id}
      on.submit={
        await Server.book.update(listed.id, form)
        on.close()
      }
    >
      <hgroup>
        <h2>"Edit an entry"</h2>
        <p>"Your change applies at once to every contract that isn't signed yet."</p>
      </hgroup>
      <EntryFields entry={edit @draft} on.cancel={on.close()}/>
    </form>
  </dialog.AlertDialog>
}

fn random_id() -> Int { Random.below(1 << 50) }

fn add_alternative(edit entry: Draft<Entry>, id: Int, wording: Str) {
  edit added = entry.alternatives.add()
  added.id.set(id)
  editing.enter(edit added.text, wording)
}

fn add_heading(edit entry: Draft<Entry>, id: Int, heading: Str) {
  edit added = entry.headings.add()
  added.id.set(id)
  editing.enter(edit added.text, heading)
}

view EntryFields(edit entry: Draft<Entry>, on.cancel) {
  <Field label="Title" value={edit @entry.title} placeholder="Limit of liability" required/>
  <label>
    <input type="checkbox" checked={edit @entry.is_mandatory}/>
    "Mandatory in every contract"
  </label>
  <div>
    <label>
      "Preferred wording"
      <textarea class="wording" value={edit @entry.preferred} required></textarea>
    </label>
    <NumberWarning wording={@entry.preferred.text()}/>
  </div>
  for i, alternative in @entry.alternatives {
    <div>
      <label>
        "Alternative {i + 1}"
        <textarea class="wording" value={edit @entry.alternatives[i].text} required></textarea>
      </label>
      <NumberWarning wording={alternative.text.text()}/>
      <button type="button" class="link small" on.click={_ = @entry.alternatives.remove(i)}>
        "Remove alternative {i + 1}"
      </button>
    </div>
  }
  <div>
    <button type="button" class="small" on.click={add_alternative(edit @entry, random_id(), "")}>
      <Icon name={icons.plus}/>"Add an alternative"
    </button>
  </div>
  <HeadingFields entry={edit @entry}/>
  <div>
    <label>
      "Guidance for negotiators"
      <textarea
        value={edit @entry.guidance}
        placeholder="Optional. Why it matters, and how far we'll go."
      ></textarea>
    </label>
  </div>
  <footer>
    <button type="button" on.click={on.cancel()}>"Cancel"</button>
    <button class="primary">"Save"</button>
  </footer>
}

view HeadingFields(edit entry: Draft<Entry>) {
  for i, heading in @entry.headings {
    <div>
      <Field label="Heading {i + 1}" value={edit @entry.headings[i].text} required/>
      <NumberWarning wording={heading.text.text()}/>
      <button type="button" class="link small" on.click={_ = @entry.headings.remove(i)}>
        "Remove heading {i + 1}"
      </button>
    </div>
  }
  <div class="row">
    <button type="button" class="small" on.click={add_heading(edit @entry, random_id(), "")}>
      <Icon name={icons.plus}/>"Add a heading"
    </button>
    <small class="muted">"It's also approved in capitals, and with a full stop or a colon."</small>
  </div>
}

view NumberWarning(wording: Str) {
  number = number_in_wording(wording) else return

  <p class="alert warning" role="status">
    "{number} will count as wording. Remove it if it's only a clause number."
  </p>
}

// The open number or the numbered cross-reference that a wording starts with, as it's written.
fn number_in_wording(text: Str) -> Text? {
  number = try numbering.opening_number(clauses.words_in(text))
  if numbering.is_wording([some(number)], 0) { number.written } else { none }
}
