// Where a lawyer's unsent note is, once they've left a review and come back.
import test_tabs { BrowserTab, css }
import server/scenarios { wait }
import ./fixtures {
  Office, cows, edit_entry, goats, open_small_office, paste, pay_in_30, require_clause, revise,
  zebras,
}
import ./main { play }

with scenarios, test_tabs

type Way = back | queue | address | reload_and_back

fn come_back(tab: BrowserTab, way: Way, id: Str) {
  wait(5s)
  match way {
    :back => tab.back()
    :address => tab.visit("/contracts/{id}")
    :reload_and_back => {
      tab.reload()
      tab.back()
    }
    :queue => {
      tab.click(css("nav a[href='/queue']"))
      tab.click("Review Acme")
    }
  }
}

fn note_on(number: Int) -> Text { "Note on Clause {number}: Not in the book" }

test "an unsent note isn't put back on the clause that has taken its clause's place" {
  (way, later) = (each(Way.back, :queue, :address), each([cows, zebras], [goats, cows]))
  play(() => {
    Office { lena, sam } = open_small_office()
    id = paste(sam, [pay_in_30, zebras, cows])
    tab = lena.open_tab("/contracts/{id}")
    tab.type(note_on(2), "No zebras")
    tab.click("Clause book")
    revise(sam, id, [pay_in_30, later[0], later[1]])
    come_back(tab, way, id)
    expect tab.value(note_on(2)) == "" and tab.value(note_on(3)) == ""
    expect tab.screen().contains("No zebras")
  })
}

test "with no new draft, an unsent note is put back" {
  way = each(Way.back, :queue, :address)
  play(() => {
    Office { lena, sam } = open_small_office()
    id = paste(sam, [pay_in_30, zebras, cows])
    tab = lena.open_tab("/contracts/{id}")
    tab.type(note_on(2), "No zebras")
    tab.click("Clause book")
    come_back(tab, way, id)
    expect tab.value(note_on(2)) == "No zebras" and tab.value(note_on(3)) == ""
  })
}

test "an unsent note stays with its contract, though another has the same clauses" {
  play(() => {
    Office { lena, sam } = open_small_office()
    acme = paste(sam, [pay_in_30, zebras, cows])
    _ = paste(sam, [pay_in_30, zebras, cows], customer: "Birch")
    tab = lena.open_tab("/contracts/{acme}")
    tab.type(note_on(2), "No zebras")
    tab.click("Clause book")
    tab.click("Contracts")
    tab.click("Birch")
    expect tab.value(note_on(2)) == "" and tab.value(note_on(3)) == ""
    expect not tab.screen().contains("No zebras")
    come_back(tab, :queue, acme)
    expect tab.value(note_on(2)) == "No zebras" and tab.value(note_on(3)) == ""
  })
}

const herd: List<Text> = [zebras, cows, goats, "Zebras may not graze.", pay_in_30]

type Picks = List<u8> where it.size <= 4
type Return = link(Way) | new_tab | never_left

// Each card's words, and the field for its note. Every note here quotes the words that it's for.
fn note_fields(tab: BrowserTab) -> List<(Text, Text)> {
  cards = List.filled_by(tab.count(css(".point")), at => ".point:nth-of-type({at + 1})")
  cards.map(card => (copy tab.texts(css("{card} .wording"))[0], css("{card} textarea")))
}

test "whatever has changed, a note is on the words that it was typed for, or else is quoted" (
  first: Picks,
  second: Picks?,
  is_reworded: Bool,
  how: Return,
) {
  set_time_limit(5m)
  play(() => {
    Office { lena, sam } = open_small_office()
    require_clause(lena, "Law", "English law applies.")
    id = paste(sam, [pay_in_30] + first.map(pick => herd[pick % herd.size][..]))
    var tab = lena.open_tab("/contracts/{id}")
    typed = note_fields(tab)
    for (words, field) in typed { tab.type(field, "Not “{words}”") }
    match how {
      :link(_) => tab.click("Clause book")
      :new_tab => tab.close()
      :never_left => {}
    }

    if second is some(picks) {
      revise(sam, id, picks.map(pick => herd[pick % herd.size][..]) + ["Last.", pay_in_30])
    }

    if is_reworded {
      edit_entry(lena, "Law", it => { it.preferred = "Irish law applies." })
    }

    match how {
      :link(way) => come_back(tab, way, id)
      :new_tab => tab = lena.open_tab("/contracts/{id}")
      :never_left => {
        wait(5s)
        if second is not none { tab.click("Open draft 2") }
      }
    }

    shown = note_fields(tab).map(((words, field)) => (words, tab.value(field)))
    expect shown.all(((words, note)) => note.is_empty() or note == "Not “{words}”")
    for (words, _) in typed {
      note = "Not “{words}”"
      expect shown.has((words, note)) or tab.screen().contains(note)
    }
  })
}
