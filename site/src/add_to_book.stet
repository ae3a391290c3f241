// Lets a lawyer put a clause that they've accepted in the book, so that it passes next time.
import icons { Icon }
import text_search
import widgets/combobox { Combobox, Option }
import widgets/dialog
import widgets/menus { Menu, MenuItem }
import ../../share/book_text
import ../../src/book
import ../../src/cards { Card, Theirs }
import ../../src/new_headings { NewHeading }
import ./entry_forms { EditEntryDialog, NewEntryDialog }
import ./wording { spelled_out }

type Target = new_entry | alternative(entry_id: Text) | heading(NewHeading)

pub view AddToBook(card: Card, theirs: Theirs, words: Text) {
  var target: Target? = none

  <Menu class="ghost small" aria-label="Add to the book: {card.name.in_full()}">
    view label() { <Icon name={icons.book_plus}/>"Add to the book" }
    if card.ours is some(ours) {
      <MenuItem on.click={@target = :alternative(ours.entry_id)}>
        "As an alternative for “{ours.title}”"
      </MenuItem>
    }
    if theirs.new_heading is some(heading) {
      <MenuItem on.click={@target = :heading(heading)}>"As a heading"</MenuItem>
    }
    <MenuItem on.click={@target = :new_entry}>"As a new entry"</MenuItem>
  </Menu>
  match @target {
    some(:new_entry) => <NewEntryDialog
      wording={book_text.for_wording(theirs.pasted, words)}
      on.close={@target = none}
    />
    some(:alternative(id)) => <AdditionDialog
      id={id}
      wording={book_text.for_wording(theirs.pasted, words, heading: theirs.heading)}
      on.close={@target = none}
    />
    some(:heading(heading)) => if heading.entry_id is some(id) {
      <AdditionDialog id={id} heading={heading.text} on.close={@target = none}/>
    } else {
      <EntryPicker
        heading={heading.text}
        on.pick={@target = :heading(NewHeading { ..heading, entry_id: value })}
        on.close={@target = none}
      />
    }
    none => {}
  }
}

view AdditionDialog(id: Text, wording: Text? = none, heading: Text? = none, on.close) {
  live entries = Server.book.list()

  if (@entries else []).first_where(it => it.id == id) is some(listed) {
    <EditEntryDialog
      listed={listed}
      new_wording={wording}
      new_heading={heading}
      on.close={on.close()}
    />
  }
}

view EntryPicker(heading: Text, on.pick: Text, on.close) {
  var search = ""
  live entries = Server.book.list()
  live options = (@entries else [])
    .map(it => Option { value: it.id, label: it.entry.title })
    .filter(it => text_search.contains(it.label, @search))

  <dialog.AlertDialog aria-label="Choose an entry" on.close={on.close()}>
    // Outside a form, the page would take the search for text that was meant to be saved.
    <form class="stack" data-never-store="" on.submit={}>
      <hgroup>
        <h2>"Choose an entry"</h2>
        <p>"Which one is “{spelled_out(heading)}” a heading of?"</p>
      </hgroup>
      <Combobox
        aria-label="Search the entries"
        placeholder="Search the entries"
        mode={:always_open}
        text={@search}
        options={@options}
        no_options={if @entries is none { none } else { "No entry was found." }}
        on.input={@search = value}
        on.pick={on.pick(value.value)}
      >
        view row(option) { {option.label} }
      </Combobox>
      <footer><button type="button" on.click={on.close()}>"Cancel"</button></footer>
    </form>
  </dialog.AlertDialog>
}
