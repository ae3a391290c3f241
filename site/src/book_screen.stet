// The clause book.
import ../../src/book
import ./layout { Shell }

view BookScreen() at "/" in Shell {
  live entries = await Server.book.list()

  <title>"Clause book"</title>
  <h1>"Clause book"</h1>
  if @entries.is_empty() { <p class="empty">"The book is empty."</p> }
  for listed in @entries { <h2>{listed.entry.title}</h2> }
}
