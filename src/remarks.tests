// What becomes of a supervisor's remarks when a measurement is sent again.
import calls { Edit, Seen }
import test_tabs { BrowserTab, css }
import server/scenarios { TestClient }
import ../share/records { Observation, Reason }
import ./january { January }
import ./main { play }
import ./review
import ./submissions

with scenarios, test_tabs

const waiting = "/measurements/waiting"

fn nine_kilograms(book: January) -> Observation {
  book.team.observation("Ho Maize tin = 9 kg", "2027-01-07")
}

// Esi sends Kofi's weighing back, and he sends it again as `again`. Returns its id.
fn sent_twice(book: January, again: Observation) -> Text {
  first = nine_kilograms(book)
  id = book.kofi.send(Server.submissions.submit(first))
  book.esi.send(Server.review.send_back(id, Seen.of(first), "The scale was wet"))
  _ = book.kofi.send(Server.submissions.correct(id, Edit.of(first, again)))
  id
}

fn remarks_on(tab: BrowserTab) -> List<Text> { tab.texts(css(".remark > *")) }

const esis_remark: [Text] = [
  "Esi sent this back: The scale was wet",
  "On Jan 8, 2027 it said: Maize in Ho, 1 tin weighs 9 kg, measured on Jan 7, 2027",
]

test "a measurement that's sent again keeps its remark, for its collector and the supervisors" {
  play(() => {
    book = January()
    _ = sent_twice(book, Observation { ..nine_kilograms(book), note: "It was dry" })
    for person in [book.yaw, book.kofi] {
      tab = person.open_tab(waiting)
      expect remarks_on(tab) == esis_remark and tab.is_visible("Sent again unchanged")
    }

    expect book.ama.send(Server.submissions.list()).is_empty()
    expect book.abena.open_tab("/prices/{book.price_id}").is_visible("GH₵8.00")
  })
}
