// Lets a lawyer put a clause that they've accepted in the book, so that it passes next time.
import icons { Icon }
import widgets/menus { Menu, MenuItem }
import ../../share/clauses
import ../../src/book
import ../../src/review { Point }
import ./entry_forms { EditEntryDialog, NewEntryDialog }
import ./standings

type Target = new_entry | alternative(entry_id: Text)

pub view AddToBook(point: Point, words: Text) {
  var target: Target? = none
  live wording = clauses.text_with_words(words)

  <Menu class="ghost small" aria-label="Add to the book: {standings.full_name(point)}">
    view label() { <Icon name={icons.book_plus}/>"Add to the book" }
    if point.ours is some(ours) {
      <MenuItem on.click={@target = :alternative(ours.entry_id)}>
        "As an alternative for “{ours.title}”"
      </MenuItem>
    }
    <MenuItem on.click={@target = :new_entry}>"As a new entry"</MenuItem>
  </Menu>
  match @target {
    some(:new_entry) => <NewEntryDialog wording={@wording} on.close={@target = none}/>
    some(:alternative(id)) => <AlternativeDialog
      id={id}
      wording={@wording}
      on.close={@target = none}
    />
    none => {}
  }
}

view AlternativeDialog(id: Text, wording: Text, on.close) {
  live entries = Server.book.list()

  if (@entries else []).first_where(it => it.id == id) is some(listed) {
    <EditEntryDialog listed={listed} new_wording={wording} on.close={on.close()}/>
  }
}
