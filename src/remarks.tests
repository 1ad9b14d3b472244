// What becomes of a supervisor's remarks when a measurement is sent again.
import calls { Edit, Seen }
import test_tabs { BrowserTab, css }
import server/scenarios { kill, move_clock, start, wait }
import ../share/catalog { Entry, Name }
import ../share/records { Observation }
import ./january { January }
import ./lists
import ./main { play }
import ./measurements
import ./review
import ./submissions
import ./tab_helpers { is_warned, waiting }
import ./workings

with scenarios, test_tabs

fn nine_kilograms(book: January) -> Observation {
  book.team.observation("Ho Maize tin = 9 kg", "2027-01-07")
}

// Esi sends Kofi's weighing back, and he sends it again as `again`. Returns its id.
fn sent_twice(book: January, again: Observation) -> Text {
  first = nine_kilograms(book)
  id = book.kofi.send(Server.submissions.submit(first))
  book.esi.send(Server.review.send_back(id, Seen.of(first), "The scale was wet"))
  _ = book.kofi.send(Server.submissions.correct(id, Edit.of(first, again)))
  id
}

fn remarks_on(tab: BrowserTab) -> List<Text> { tab.texts(css(".remark > *")) }

const esis_remark: [Text] = [
  "Esi sent this back: The scale was wet",
  "On Jan 8, 2027 it said: Maize in Ho, 1 tin weighs 9 kg, measured on Jan 7, 2027",
]

test "a measurement that's sent again keeps its remark, for its collector and the supervisors" {
  play(() => {
    book = January()
    _ = sent_twice(book, Observation { ..nine_kilograms(book), note: "It was dry" })
    for person in [book.yaw, book.kofi] {
      tab = person.open_tab(waiting)
      expect remarks_on(tab) == esis_remark and tab.is_visible("Sent again unchanged")
    }

    expect book.ama.send(Server.submissions.list()).is_empty()
    expect book.abena.open_tab("/prices/{book.price_id}").is_visible("GH₵8.00")
  })
}

test "remarks gather, oldest first, and go when the measurement is approved" {
  play(() => {
    book = January()
    again = Observation { ..nine_kilograms(book), note: "It was dry" }
    id = sent_twice(book, again)
    move_clock(24h)
    book.yaw.send(Server.review.send_back(id, Seen.of(again), "Weigh it again"))
    expect not book.kofi.send(Server.submissions.list())[0].is_sent_again_unchanged
    _ = book.kofi.send(Server.submissions.correct(id, Edit.of(again, Observation {
      ..again,
      amount: 2.7,
    })))

    kill()
    start([])

    tab = book.yaw.open_tab(waiting)
    expect remarks_on(tab)
      == esis_remark + [
        "Yaw sent this back: Weigh it again",
        "On Jan 9, 2027 it said: Maize in Ho, 1 tin weighs 9 kg, measured on Jan 7, 2027",
        "It was dry",
      ]
    expect not tab.is_visible("Sent again unchanged")

    tab.click("Approve")
    tab.visit("/prices/{book.price_id}")
    expect tab.texts(css(".sum strong")) == ["GH₵20.00", "2.6 kg", "GH₵7.69"]
    for person in [book.kofi, book.esi, book.abena] {
      expect person.send(Server.submissions.list()).is_empty()
      for reply in [
        person.post_call(Server.measurements.one(id)),
        person.post_call(Server.workings.of_price(book.price_id)),
      ] {
        expect reply.contains("2.7 kg")
          and not reply.contains("wet")
          and not reply.contains("again")
      }
    }
  })
}

test "a change to anything but the note takes the mark off, and changing back puts it on" {
  play(() => {
    book = January()
    first = nine_kilograms(book)
    id = sent_twice(book, first)
    for (words, date) in [
      ("Wa Maize tin = 9 kg", "2027-01-07"),
      ("Ho Gari tin = 9 kg", "2027-01-07"),
      ("Ho Maize cup = 9 kg", "2027-01-07"),
      ("Ho Maize tin = 9.001 kg", "2027-01-07"),
      ("Ho Maize tin = 9 cup", "2027-01-07"),
      ("Ho Maize tin = 9 kg", "2027-01-08"),
    ] {
      other = book.team.observation(words, date)
      for (from, to) in [(first, other), (other, first)] {
        _ = book.kofi.send(Server.submissions.correct(id, Edit.of(from, to)))
        shown = copy book.yaw.send(Server.submissions.list())[0]
        expect shown.is_sent_again_unchanged == (to == first) and shown.remarks.size == 1
      }
    }
  })
}

test "a measurement that's withdrawn and typed in anew has no remarks" {
  play(() => {
    book = January()
    first = nine_kilograms(book)
    book.kofi.send(Server.submissions.withdraw(sent_twice(book, first), Seen.of(first)))
    _ = book.kofi.send(Server.submissions.submit(first))
    [shown] = book.yaw.send(Server.submissions.list()) else panic("one is waiting")
    expect shown.remarks.is_empty() and not shown.is_sent_again_unchanged
  })
}

test "what a remark was about stays on the lists, and keeps the names that it had" {
  play(() => {
    January { team, esi, .. } = January()
    (first, again) = (
      team.observation("Wa Gari sack = 40 cup", "2027-01-07"),
      team.observation("Ho Maize tin = 3 kg", "2027-01-07"),
    )
    id = team.collector.send(Server.submissions.submit(first))
    _ = esi.send(Server.lists.rename(team.id("Gari"), Edit.of("Gari", "Garri")))
    wait(1s)
    esi.send(Server.review.send_back(id, Seen.of(first), "Which market?"))
    _ = team.collector.send(Server.submissions.correct(id, Edit.of(first, again)))
    wait(1s)
    removals = [
      ("Wa", "Wa", "WA"), ("Gari", "Garri", "Yam"), ("sack", "sack", "bag"), ("cup", "cup", "mug"),
    ].map(((listed, from, to)) => {
      _ = esi.send(Server.lists.rename(team.id(listed), Edit.of(Name(from), Name(to))))
      Server.lists.remove(Seen.of(Entry { id: team.id(listed), name: Name(to) }))
    })

    for removal in removals {
      expect esi.send(removal) fails e and e.message.contains("is in use")
    }

    expect remarks_on(esi.open_tab(waiting))[1]
      == "On Jan 8, 2027 it said: Garri in Wa, 1 sack holds 40 cups, measured on Jan 7, 2027"
    team.collector.send(Server.submissions.withdraw(id, Seen.of(again)))
    for removal in removals { esi.send(removal) }
  })
}

test "Approve is refused once if a remark was made after the screen was drawn" {
  play(() => {
    book = January()
    first = nine_kilograms(book)
    id = book.kofi.send(Server.submissions.submit(first))
    tab = book.yaw.open_tab(waiting)
    is_late = each(true, false)
    if is_late {
      tab.set_network(:late_request(5s))
      tab.click("Approve")
    }

    book.esi.send(Server.review.send_back(id, Seen.of(first), "The scale was wet"))
    _ = book.kofi.send(Server.submissions.correct(id, Edit.of(first, first)))
    wait(15s)
    tab.set_network(:ok)
    if not is_late { tab.click("Approve") }
    wait(15s)
    expect book.kofi.send(Server.measurements.one(id)) fails e and e.kind is :not_found
    expect is_warned(tab) and remarks_on(tab) == esis_remark

    tab.click("Approve")
    expect book.kofi.send(Server.measurements.one(id)).approver == "Yaw"
  })
}
