// The clause book. Everyone can read it, and lawyers also get the buttons that change it.
import calls
import icons { Icon }
import router
import text_search
import widgets/dialog
import widgets/relative_time { RelativeTime }
import ../../src/account
import ../../src/book { ListedEntry }
import ../../src/sample
import ./entry_forms { EditEntryDialog, NewEntryDialog }
import ./layout { Shell }

view BookScreen(edit search: Text = "") at "/book" in Shell {
  live entries = await Server.book.list()
  live is_lawyer = await Server.account.is_lawyer()
  live found = @entries.filter(it => text_search.contains(searched_text(it), @search))
  live mandatory_count = @entries.count(it => it.entry.is_mandatory)
  var is_adding = false

  <title>"Clause book"</title>
  <header>
    <hgroup>
      <h1>"Clause book"</h1>
      <p>"{@entries.size.with_noun("entry", "entries")}, {@mandatory_count} mandatory"</p>
    </hgroup>
    <input
      type="search"
      aria-label="Search the book"
      placeholder="Search the book"
      value={edit @search}
    />
    if @is_lawyer {
      <button class="primary" on.click={@is_adding = true}>
        <Icon name={icons.plus}/>"New entry"
      </button>
    }
  </header>
  if @entries.is_empty() {
    <div class="empty">
      <Icon name={icons.book_open}/>
      <p>"The book is empty, so every clause goes to a lawyer."</p>
      if @is_lawyer {
        <button
          on.click={
            id = await Server.sample.load()
            router.push("/contracts/{id}")
          }
        >
          "Load a sample book and contract"
        </button>
      }
    </div>
  } else if @found.is_empty() {
    <p class="empty">"Nothing in the book has those words."</p>
  }
  <div>
    for listed in @found { <EntryRow listed={listed} may_edit={@is_lawyer}/> }
  </div>
  if @is_adding { <NewEntryDialog on.close={@is_adding = false}/> }
}

fn searched_text(listed: ListedEntry) -> Text {
  entry = listed.entry
  alternatives = entry.alternatives.map(it => it.text).join(" ")
  headings = entry.headings.map(it => it.text).join(" ")
  "{entry.title} {entry.preferred} {alternatives} {headings} {entry.guidance}"
}

view EntryRow(listed: ListedEntry, may_edit: Bool) {
  live entry = listed.entry

  <article class="entry">
    <div class="stack about">
      <h2>{@entry.title}</h2>
      if @entry.is_mandatory { <span class="badge primary">"Mandatory"</span> }
      <small class="muted">
        "Saved by {listed.editor}, " <RelativeTime at={listed.edited_at} is_past={true}/>
      </small>
      if may_edit { <EntryButtons listed={listed}/> }
    </div>
    <div class="stack">
      <p class="wording note">{@entry.preferred}</p>
      for alternative in @entry.alternatives {
        <div>
          <p class="caption">"Also acceptable"</p>
          <p class="wording note">{alternative.text}</p>
        </div>
      }
      if not @entry.headings.is_empty() {
        <div>
          <p class="caption">"Approved headings"</p>
          <ul class="headings">
            for heading in @entry.headings { <li>{heading.text}</li> }
          </ul>
        </div>
      }
      if not @entry.guidance.is_blank() { <p class="guidance note">{@entry.guidance}</p> }
    </div>
  </article>
}

view EntryButtons(listed: ListedEntry) {
  live title = listed.entry.title
  live decision = calls.deciding_on(listed.entry)
  var is_editing = false

  <div class="row">
    <button class="small" aria-label="Edit {@title}" on.click={@is_editing = true}>"Edit"</button>
    <button
      class="ghost small"
      aria-label="Remove {@title}"
      on.click={
        detail = "Its wordings and headings will stop passing by themselves, even in contracts that are under review."
        if await dialog.confirm(
          "Remove “{@title}”?",
          detail: detail,
          accept: "Remove it",
          is_destructive: true,
        ) {
          await Server.book.remove(listed.id, @decision.seen)
        }
      }
    >
      "Remove"
    </button>
  </div>
  if @is_editing {
    <EditEntryDialog listed={listed} on.close={@is_editing = false}/>
  }
}
