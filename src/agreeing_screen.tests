// The Waiting screen's button that approves all the measurements that agree.
import calls { Seen }
import test_tabs { css }
import server/scenarios { becomes_true, wait }
import ../share/records { Observation }
import ./january { January, heaps, tomato_book }
import ./main { play }
import ./review
import ./submissions
import ./tab_helpers {
  button, cards, confirm, is_warned, on_card, press, press_and_confirm, send_back, waiting,
}

with scenarios, test_tabs

test "the button asks once, approves those that agree, and sets the rest beside the new figure" {
  play(() => {
    book = January()
    _ = book.weigh("2.4")
    [kofis_id, _] = ["2.75", "2.9"].map(
      it => book.kofi.send(Server.submissions.submit(book.weighing(it)))
    ) else never
    tab = book.esi.open_tab(waiting)
    tab.click("Approve the 2 that agree")
    expect tab.is_visible("Approve 2 measurements?")
    tab.click("Cancel")
    expect book.unapproved_ids().size == 3 and book.per_kg() == "8.00"

    tab.click("Approve the 2 that agree")
    tab.click("Approve them")
    expect tab.is_visible("Approved 2 measurements.") and book.per_kg() == "7.84"
    expect cards(tab) == ["Maize in Ho: 1 tin weighs 2.9 kg"]
    expect tab.texts(css(".submission :is(.badge, .alert)")) == ["Ho 2.55 kg"]
    expect button(tab) == ["Approve the 1 that agrees"]

    working = book.abena.open_tab("/prices/{book.price_id}")
    expect working.texts(css(".finding, .finding + small")) == [
      "1 tin weighs 2.5 kg",
      "Sep 1, 2026 · measured by Ama · approved by Esi",
      "1 tin weighs 2.4 kg",
      "Jan 8, 2027 · measured by Ama · approved by Esi",
      "1 tin weighs 2.75 kg",
      "Jan 8, 2027 · measured by Kofi · approved by Esi",
    ]
    working.visit("/measurements/{kofis_id}")
    expect working.texts(css(".history :is(p, span)"))
      == ["Measured by Kofi", "Jan 8, 2027", "Approved by Esi", "Jan 8, 2027"]

    press(tab)
    tab.click("Approve it")
    expect tab.is_visible("Approved 1 measurement.")
    expect tab.is_visible("Nothing is waiting for approval.") and button(tab) == []
  })
}

test "one that's just 15% from the figure doesn't agree, and one a gram nearer does" {
  play(() => {
    book = January()
    ids = ["2.125", "2.126", "2.874", "2.875"].map(it => book.weigh(it))
    tab = book.esi.open_tab(waiting)
    press_and_confirm(tab)
    expect book.unapproved_ids() == [ids[0], ids[3]] and book.per_kg() == "8.00"
    expect tab.texts(css(".submission .alert"))
      == ["That's 15% below the average in Ho.", "That's 15% above the average in Ho."]
    expect button(tab) == []
  })
}

test "approving one doesn't leave out another" {
  play(() => {
    book = January()
    for kilograms in ["2.13", "2.13", "2.87"] { _ = book.weigh(kilograms) }

    press_and_confirm(book.esi.open_tab(waiting))
    expect book.unapproved_ids() == [] and book.per_kg() == "8.31"
  })
}

test "one with no figure of its own, or that's sent back or unchanged, doesn't agree" {
  play(() => {
    book = January()
    January { team, esi, .. } = book
    team.let_borrow("Wa", "Ho")
    others = ["Wa Maize tin = 2.5 kg", "Ho Rice tin = 2.5 kg"].map(it => team.submit(it))
    [corrected_id, unchanged_id] = ["2.6", "2.55"].map(kilograms => {
      id = book.weigh(kilograms)
      esi.send(Server.review.send_back(id, Seen.of(book.weighing(kilograms)), "Was it dry?"))
      id
    }) else never

    book.correct(unchanged_id, "2.55", "2.55")
    expect button(esi.open_tab(waiting)) == []

    book.correct(corrected_id, "2.6", "2.7")
    tab = esi.open_tab(waiting)
    expect button(tab) == ["Approve the 1 that agrees"]
    press_and_confirm(tab)
    expect book.unapproved_ids() == others + [unchanged_id] and book.per_kg() == "7.69"
  })
}

test "a seasonal one agrees only with the figure for its own day" {
  play(() => {
    (book, _) = tomato_book()
    ids = ["2026-02-10", "2026-06-09", "2026-09-01"].map(
      day => book.team.submit("Makola Tomato heap = 0.42 kg", day)
    )
    heap = heaps(book.team, ["2026-06-09"])
    expect book.team.per_kg_of(heap) == ["25.00 Local"]
    press_and_confirm(book.esi.open_tab(waiting))
    expect book.unapproved_ids() == [ids[0], ids[2]]
      and book.team.per_kg_of(heap) == ["23.81 Local"]
  })
}

test "a collector has no button, and one press of a supervisor's approves three hundred" {
  set_time_limit(2m)
  play(() => {
    book = January()
    for _ in 0..300 { _ = book.weigh("2.6") }

    (field, office) = (book.ama.open_tab(waiting), book.esi.open_tab(waiting))
    expect cards(field).size == 300 and button(field) == []
    office.click("Approve the 300 that agree")
    confirm(office)
    expect office.is_visible("Approved 300 measurements.") and book.per_kg() == "7.69"
    expect office.is_visible("Nothing is waiting for approval.")
  })
}

test "the page and the server have one fingerprint for a count with an odd note" {
  play(() => {
    book = January()
    _ = book.team.measure("Ho Maize tin = 0.025 sack", "2027-01-07")
    count = book.team.observation("Ho Maize sack = 41.5 tin")
    note = "Ɛyɛ \"dry\" \\ <b>\n🌽"
    _ = book.ama.send(Server.submissions.submit(Observation { ..count, note }))
    press_and_confirm(book.esi.open_tab(waiting))
    expect book.unapproved_ids() == []
  })
}

type Timing = before_the_press | while_asking | on_the_way

test "a press is refused once if a figure changes under the supervisor's eyes" {
  play(() => {
    book = January()
    ids = ["2.4", "2.6"].map(it => book.weigh(it))
    (tab, timing) = (book.esi.open_tab(waiting), each(Timing.all))
    if timing is not :before_the_press { press(tab) }
    if timing is :on_the_way {
      tab.set_network(:late_request(5s))
      confirm(tab)
    }

    book.correct(ids[1], "2.6", "2.8")
    wait(15s)
    tab.set_network(:ok)
    if timing is :before_the_press { press(tab) }
    if timing is not :on_the_way { confirm(tab) }
    wait(15s)
    expect book.unapproved_ids() == ids and is_warned(tab)

    press_and_confirm(tab)
    expect book.unapproved_ids() == []
  })
}

test "one that arrives while the question is open isn't approved unseen" {
  play(() => {
    book = January()
    first_id = book.weigh("2.4")
    tab = book.esi.open_tab(waiting)
    press(tab)
    late_id = book.weigh("2.6")
    expect becomes_true(15s, () => cards(tab).size == 2)
    tab.click("Approve it")
    expect book.unapproved_ids() == [first_id, late_id]
    expect is_warned(tab)

    tab.click("Approve the 2 that agree")
    confirm(tab)
    expect book.unapproved_ids() == []
  })
}

test "a supervisor's own decision about one doesn't stop their press" {
  play(() => {
    book = January()
    for kilograms in ["2.4", "2.6", "2.7"] { _ = book.weigh(kilograms) }

    tab = book.esi.open_tab(waiting)
    if each(true, false) {
      tab.click(on_card(tab, "2.7", "Approve"))
    } else {
      send_back(tab, "2.7")
    }

    wait(15s)
    press_and_confirm(tab)
    expect tab.is_visible("Approved 2 measurements.")
  })
}

test "a supervisor's press doesn't stop their next decision about one" {
  play(() => {
    book = January()
    for kilograms in ["2.4", "2.9"] { _ = book.weigh(kilograms) }

    tab = book.esi.open_tab(waiting)
    press_and_confirm(tab)
    tab.click("Approve")
    expect book.unapproved_ids() == []
  })
}

// Sent anew, it would find that the 2.9 kg now agrees.
test "a press whose reply is lost is made just once" {
  play(() => {
    book = January()
    ids = ["2.4", "2.75", "2.9"].map(it => book.weigh(it))
    tab = book.esi.open_tab(waiting)
    press(tab)
    tab.set_network(:lost_reply(1))
    confirm(tab)
    expect becomes_true(30s, () => tab.is_visible("Approved 2 measurements."))
    expect book.unapproved_ids() == ids[2..]
  })
}
