// What people are told about a seasonal measure's missing prices and waiting measurements.
import test_tabs { css }
import server/scenarios { move_clock }
import ./january { January, heaps, tomato_book }
import ./main { play }
import ./tab_helpers { waiting }

with scenarios, test_tabs

const missing = "/measurements/missing"

test "one entry counts just the missing prices, gives their days, and advises on the last" {
  play(() => {
    (January { team, abena, .. }, _) = tomato_book()
    _ = heaps(team, ["2026-03-06", "2026-01-03", "2026-01-04", "2026-03-05", "2026-06-02"])
    expect abena.open_tab(missing).texts(css(".need :is(h3, p, .badge, small)")) == [
      "Missing: what one heap of Tomato weighs in Makola",
      "A weighing from Feb 4, 2026 to Apr 5, 2026 would be good. Those days have passed.",
      "Holds up 2 prices",
      "From Jan 3, 2026 to Mar 6, 2026",
      "The advice is for the last",
    ]
  })
}

test "the days for a weighing haven't passed until the last of them is over" {
  play(() => {
    (January { team, abena, .. }, _) = tomato_book()
    ids = heaps(team, ["2027-01-08", "2026-12-09", "2026-12-08"])
    expect ids.flat_map(id => abena.open_tab("/prices/{id}").texts(css(".gap p"))) == [
      "A weighing from Dec 9, 2026 to Feb 7, 2027 would be good.",
      "A weighing from Nov 9, 2026 to Jan 8, 2027 would be good.",
      "A weighing from Nov 8, 2026 to Jan 7, 2027 would be good. Those days have passed.",
    ]

    team.change_season("Tomato heap", 30, 0)
    move_clock(24h)
    expect abena.open_tab("/prices/{ids[0]}").texts(css(".gap p"))
      == ["A weighing on Jan 8, 2027 would be good. That day has passed."]
  })
}

test "a seasonal measure that would do too has its own days" {
  play(() => {
    (January { team, abena, .. }, _) = tomato_book()
    _ = team.measure("Makola Tomato crate = 60 heap", "2026-09-01")
    _ = team.price("Makola Tomato crate", 720, "2026-09-10")
    expect abena.open_tab(missing).texts(css(".need :is(p, small)")) == [
      "Weighing one heap would do too, since the counts are known.",
      "For the heap, a weighing from Aug 11, 2026 to Oct 10, 2026 would be good. Those days have passed.",
      "On Sep 10, 2026",
    ]
  })
}

test "a supervisor is told of a waiting measurement only if it's good for the price's day" {
  play(() => {
    (January { team, yaw, abena, .. }, _) = tomato_book()
    for day in ["2026-06-09", "2026-02-10", "2026-09-01"] {
      _ = team.submit("Makola Tomato heap = 0.42 kg", day)
    }

    ids = heaps(team, ["2026-09-01", "2026-10-15"])
    for (person, expected) in [(yaw, [true, false]), (abena, [false, false])] {
      for index, id in ids {
        tab = person.open_tab("/prices/{id}")
        expect tab.is_visible("Missing: what one heap of Tomato weighs in Makola")
        expect tab.is_visible("It has been measured, and is waiting for approval.")
          == expected[index]
      }
    }
  })
}

test "a waiting weighing would do from just so many days before or after the price" {
  play(() => {
    January { team, esi, .. } = January()
    team.make_seasonal("Tomato heap", 30)
    (day, would_do) =
      each(("2026-08-01", false), ("2026-08-02", true), ("2026-10-01", true), ("2026-10-02", false))
    _ = team.submit("Makola Tomato heap = 0.42 kg", day)
    tab = esi.open_tab("/prices/{heaps(team, ["2026-09-01"])[0]}")
    expect tab.is_visible("It has been measured, and is waiting for approval.") == would_do
  })
}

test "a waiting measurement is set beside the figure for its own day, if there is one" {
  play(() => {
    (January { team, yaw, .. }, _) = tomato_book()
    for day in ["2026-06-09", "2026-02-10", "2026-09-01"] {
      _ = team.submit("Makola Tomato heap = 0.42 kg", day)
    }

    tab = yaw.open_tab(waiting)
    expect tab.texts(css(".submission :is(.comparison, .alert)")) == [
      "Approved for that day: Makola 0.4 kg",
      "Approved for that day: Makola 1.2 kg",
      "That's 65% below the average in Makola.",
      "No market has an approved figure for that day.",
    ]
  })
}

test "beside the bars, a measure is only not weighed if its newest price is missing" {
  play(() => {
    (January { team, abena, .. }, _) = tomato_book()
    _ = heaps(team, ["2026-06-02", "2026-03-06"])
    tab = abena.open_tab("/crops/{team.id("Tomato")}?period=ever")
    shown = css(".bars :is(strong, .day, .lack, .sources a)")
    bar: [Text] = ["GH₵25.00", "Jun 2, 2026", "GH₵10.00 per heap"]
    expect tab.texts(shown) == bar

    _ = heaps(team, ["2027-01-08"])
    tab.reload()
    expect tab.texts(shown) == bar + ["GH₵10.00 per heap, not weighed"]
    tab.click("GH₵10.00 per heap, not weighed")
    expect tab.texts(css(".gap p")) == ["A weighing from Dec 9, 2026 to Feb 7, 2027 would be good."]
  })
}
