// What a seasonal setting does to the prices per kilogram.
import test_tabs { css }
import server/scenarios { becomes_true, kill, start }
import ./borrowing
import ./january { January, heaps, tomato_book }
import ./main { play }
import ./review

with scenarios, test_tabs

fn advice(book: January, price_id: Str) -> List<Text> {
  book.abena.open_tab("/prices/{price_id}").texts(css(".gap p"))
}

test "a heap that shrinks is dearer in the table, the download and the chart, for that crop alone" {
  play(() => {
    (January { team, abena, .. }, _) = tomato_book()
    tomatoes = heaps(team, ["2026-02-03", "2026-06-02"])
    onions = [("1.2", "2026-02-03"), ("0.4", "2026-06-02")].map(((weight, day)) => {
      _ = team.measure("Makola Onion heap = {weight} kg", day)
      team.price("Makola Onion heap", 10, day)
    })

    if each(false, true) {
      kill()
      start([])
    }

    expect team.per_kg_of(onions) == ["12.50 Local", "12.50 Local"]
    table = abena.open_tab("/prices?search=tomato")
    per_kg = css("tbody tr > :nth-child(5)")
    expect table.texts(per_kg) == ["GH₵25.00", "GH₵8.33"]
    table.click("Download")
    expect table.downloads()[0].text().lines()[1..] == [
      "2026-06-02,Makola,Tomato,heap,10.00,25.00,local,Ama,",
      "2026-02-03,Makola,Tomato,heap,10.00,8.33,local,Ama,",
    ]

    chart = abena.open_tab("/crops/{team.id("Tomato")}?period=ever")
    expect ["0%", "100%"].map(
      x => chart.attribute(css(".series circle[cx='{x}']"), "data-tip") else ""
    ) == ["Makola, Feb 3, 2026: GH₵8.33", "Makola, Jun 2, 2026: GH₵25.00"]

    team.end_season("Tomato heap", 30)
    expect team.per_kg_of(tomatoes) == ["12.50 Local", "12.50 Local"]
    expect becomes_true(15s, () => table.texts(per_kg) == ["GH₵12.50", "GH₵12.50"])
  })
}

test "a weighing is good for just so many days before and after, which may be none" {
  play(() => {
    team = tomato_book().0.team
    expect team.per_kg_of(heaps(team, ["2026-01-03", "2026-01-04", "2026-03-05", "2026-03-06"]))
      == ["Missing", "8.33 Local", "8.33 Local", "Missing"]
    team.change_season("Tomato heap", 30, 0)
    expect team.per_kg_of(heaps(team, ["2026-02-03", "2026-02-04"])) == ["8.33 Local", "Missing"]
  })
}

test "a working says how long before or after the price a seasonal step was measured" {
  play(() => {
    (January { team, abena, price_id, .. }, _) = tomato_book()
    ids = heaps(team, ["2026-01-04", "2026-03-05", "2026-02-04", "2026-02-03"])
    expect ids.flat_map(id => abena.open_tab("/prices/{id}").texts(css(".nearness"))) == [
      "Measured 30 days after the price",
      "Measured 30 days before the price",
      "Measured 1 day before the price",
      "Measured on the same day as the price",
    ]
    expect abena.open_tab("/prices/{price_id}").count(css(".nearness")) == 0
  })
}

test "only the nearest day's weighings count, and of two days the earlier" {
  play(() => {
    (January { team, abena, .. }, june_id) = tomato_book()
    for weight in ["0.5", "0.7"] {
      _ = team.measure("Makola Tomato heap = {weight} kg", "2026-06-12")
    }

    ids = heaps(team, ["2026-02-03", "2026-06-07", "2026-06-08"])
    expect team.per_kg_of(ids) == ["8.33 Local", "25.00 Local", "16.67 Local"]
    expect abena.open_tab("/prices/{ids[2]}").texts(css(".finding"))
      == ["1 heap weighs 0.5 kg", "1 heap weighs 0.7 kg"]
    team.supervisor.send(Server.review.retire(june_id, "Wrong"))
    expect team.per_kg_of(ids) == ["8.33 Local", "16.67 Local", "16.67 Local"]
  })
}

test "a market borrows once its own weighing is too old, and is advised of a lender for that day" {
  play(() => {
    (book, _) = tomato_book()
    team = book.team
    team.let_borrow("Ho", "Makola")
    _ = team.measure("Ho Tomato heap = 0.8 kg", "2026-05-10")
    ids = heaps(team, ["2026-06-02", "2026-06-09", "2026-06-10", "2026-07-02", "2026-07-03"], "Ho")
    expect team.per_kg_of(ids)
      == ["12.50 Local", "12.50 Local", "25.00 Borrowed", "25.00 Borrowed", "Missing"]

    team.supervisor.send(Server.borrowing.stop(team.id("Ho"), team.id("Makola")))
    expect advice(book, ids[2])
      .has("It could be borrowed from Makola, if a supervisor allows that.")
    expect not advice(book, ids[4]).any(line => line.contains("borrowed"))
  })
}

test "a count is seasonal if either of its measures is, and the fewer days apply" {
  play(() => {
    (book, _) = tomato_book()
    team = book.team
    _ = team.measure("Makola Tomato crate = 60 heap", "2026-02-03")
    ids = ["2026-02-10", "2026-02-20", "2026-06-02"].map(
      day => team.price("Makola Tomato crate", 720, day)
    )
    expect team.per_kg_of(ids) == ["10.00 Local", "10.00 Local", "Missing"]
    expect not advice(book, ids[2]).any(line => line.contains("heap"))

    team.make_seasonal("Tomato crate", 7)
    expect team.per_kg_of(ids) == ["10.00 Local", "Missing", "Missing"]

    team.end_season("Tomato crate", 7)
    _ = team.measure("Makola Tomato crate = 50 kg", "2025-01-01")
    expect team.per_kg_of(ids) == ["14.40 Local", "14.40 Local", "14.40 Local"]
  })
}

test "a tie between lenders is broken by the measurements that count, and never by nearness" {
  play(() => {
    (January { team, abena, .. }, _) = tomato_book()
    for lender in ["Ho", "Makola"] { team.let_borrow("Wa", lender) }

    for day in ["2026-05-10", "2026-05-20", "2026-05-25"] {
      _ = team.measure("Ho Tomato heap = 0.8 kg", day)
    }

    ids = heaps(team, ["2026-05-26"], "Wa")
    expect team.per_kg_of(ids) == ["25.00 Borrowed"]
    expect abena.open_tab("/prices/{ids[0]}").is_visible("Borrowed from Makola")
    _ = team.measure("Ho Tomato heap = 1.2 kg", "2026-05-25")
    expect team.per_kg_of(ids) == ["10.00 Borrowed"]
  })
}
