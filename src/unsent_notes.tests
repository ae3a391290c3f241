// Where a lawyer's unsent note is, once they've left a review and come back.
import test_tabs { BrowserTab, css }
import server/scenarios { wait }
import ./fixtures { Office, open_small_office, paste, pay_in_30, revise }
import ./main { play }

with scenarios, test_tabs

const zebras = "Zebras may graze."
const cows = "Cows may graze."
const goats = "Goats may graze."

type Way = back | queue | address

fn come_back(tab: BrowserTab, way: Way, id: Str) {
  wait(5s)
  match way {
    :back => tab.back()
    :address => tab.visit("/contracts/{id}")
    :queue => {
      tab.click(css("nav a[href='/queue']"))
      tab.click("Review Acme")
    }
  }
}

fn note_on(number: Int) -> Text { "Note on Clause {number}: Not in the book" }

test "an unsent note isn't put back on the clause that has taken its clause's place" {
  (way, later) = (each(Way.back, :queue, :address), each([cows, zebras], [goats, cows]))
  play(() => {
    Office { lena, sam } = open_small_office()
    id = paste(sam, [pay_in_30, zebras, cows])
    tab = lena.open_tab("/contracts/{id}")
    tab.type(note_on(2), "No zebras")
    tab.click("Clause book")
    revise(sam, id, [pay_in_30, later[0], later[1]])
    come_back(tab, way, id)
    expect tab.value(note_on(2)) == "" and tab.value(note_on(3)) == ""
    expect tab.screen().contains("No zebras")
  })
}

test "with no new draft, an unsent note is put back" {
  way = each(Way.back, :queue, :address)
  play(() => {
    Office { lena, sam } = open_small_office()
    id = paste(sam, [pay_in_30, zebras, cows])
    tab = lena.open_tab("/contracts/{id}")
    tab.type(note_on(2), "No zebras")
    tab.click("Clause book")
    come_back(tab, way, id)
    expect tab.value(note_on(2)) == "No zebras" and tab.value(note_on(3)) == ""
  })
}
