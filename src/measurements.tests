import test_tabs { BrowserTab, css }
import server/scenarios { TestClient }
import ../share/records { Observation }
import ./january { January }
import ./main { play }
import ./review
import ./submissions
import ./team { Team, as_read, reader }

with scenarios, test_tabs

test "the table has the approved measurements, newest first, and no others" {
  play(() => {
    team = Team()
    _ = team.measure("Wa Gari sack = 40 tin", "2027-02-10")
    _ = team.measure("Ho Maize tin = 2.5 kg", "2027-02-01")
    _ = team.submit("Ho Maize tin = 9 kg")
    tab = reader().open_tab("/measurements")
    expect tab.texts(css(".row-link")) == ["1 sack holds 40 tins", "1 tin weighs 2.5 kg"]
    tab.visit("/measurements?sort={each("market", "-crop")}")
    expect tab.texts(css(".row-link")) == ["1 tin weighs 2.5 kg", "1 sack holds 40 tins"]
    tab.visit("/measurements?filter=market:{team.id("Ho")}")
    expect tab.texts(css("tbody tr > *"))
      == ["1 tin weighs 2.5 kg", "Maize", "Ho", "Feb 1, 2027", "ama", "In force"]
  })
}

test "a search finds an amount and either unit, but not the verb between them" {
  play(() => {
    January { team, abena, .. } = January()
    for words in ["Wa Maize tin = 2.5 kg", "Wa Maize sack = 40 tin", "Ho Maize tin = 0.025 sack"] {
      _ = team.measure(words)
    }

    (weighing, tins, sacks) =
      ("1 tin weighs 2.5 kg", "1 sack holds 40 tins", "1 tin holds 0.025 sacks")
    tab = abena.open_tab("/measurements")
    expect found(tab, "tin") == [sacks, tins, weighing, weighing]
    expect found(tab, "sack") == [sacks, tins]
    expect found(tab, "40+tins") == [tins]
    expect found(tab, "2.5+kg") == [weighing, weighing]
    expect found(tab, "Ho") == [sacks, weighing] and not tab.is_visible("Wa")
    expect found(tab, "weighs") == []
  })
}

test "a search finds a collector and a note, and needs every word in one row" {
  play(() => {
    January { team, kofi, esi, abena, .. } = January()
    count = Observation { ..team.observation("Wa Gari sack = 40 cup"), note: "Levelled" }
    esi.send(Server.review.approve(kofi.send(Server.submissions.submit(count)), as_read(count)))
    tab = abena.open_tab("/measurements")
    for search in ["levelled", "kofi", "kofi+cups"] {
      expect found(tab, search) == ["1 sack holds 40 cups"]
    }

    expect found(tab, "ama") == ["1 tin weighs 2.5 kg"]
    expect found(tab, "kofi+kg") == [] and found(tab, "1") == []
  })
}

fn found(tab: BrowserTab, search: Str) -> List<Text> {
  tab.visit("/measurements?search={search}")
  tab.texts(css(".row-link"))
}

test "a supervisor follows a price to a bad weighing and retires it, which moves the price" {
  play(() => {
    team = Team()
    _ = team.measure("Ho Maize tin = 2.5 kg")
    bad_id = team.measure("Ho Maize tin = 7.5 kg", "2027-02-01")
    expect not team.collector.open_tab("/measurements/{bad_id}").is_visible("Retire")

    tab = team.supervisor.open_tab("/prices/{team.price("Ho Maize tin", 15)}")
    expect tab.is_visible("GH₵3.00")
    tab.click("1 tin weighs 7.5 kg")
    tab.click("Retire")
    tab.type("Reason", "Three tins were weighed")
    tab.click("Retire it")
    expect tab.texts(css(".history :is(p, small)")) == [
      "Measured by ama",
      "Approved by Supervisor",
      "Retired by Supervisor",
      "Three tins were weighed",
    ]
    expect tab.texts(css(".history span")) == ["Feb 1, 2027", "Mar 1, 2027", "Mar 1, 2027"]
    tab.back()
    expect tab.is_visible("GH₵6.00")
    tab.visit("/measurements?filter=status:retired")
    expect tab.texts(css(".row-link, tbody .status")) == ["1 tin weighs 7.5 kg", "Retired"]
  })
}

test "a seasonal measurement's screen doesn't suggest retiring it for being old" {
  play(() => {
    January { team, esi, weighing_id, .. } = January()
    team.make_seasonal("Tomato heap", 30)
    ids = [
      team.measure("Makola Tomato heap = 1.2 kg", "2026-02-03"),
      team.measure("Makola Tomato crate = 60 heap", "2026-02-03"),
      team.measure("Makola Onion heap = 1.2 kg", "2026-02-03"),
      weighing_id,
    ]
    seasonal: Text = "Nobody can change this now. If it's wrong, a supervisor can retire it. It's seasonal, so even when it's old it still serves the prices of its own time."
    other: Text =
      "Nobody can change this now. If it's wrong or out of date, a supervisor can retire it."
    expect ids.flat_map(id => advice_on(esi, id)) == [seasonal, seasonal, other, other]

    team.end_season("Tomato heap", 30)
    expect advice_on(esi, ids[0]) == [other]
  })
}

fn advice_on(person: TestClient, id: Str) -> List<Text> {
  person.open_tab("/measurements/{id}").texts(css("main > p.muted"))
}

test "sorting by market or crop doesn't just follow the days" {
  play(() => {
    team = Team()
    _ = team.measure("Tamale Rice tin = 1 kg", "2027-02-01")
    _ = team.measure("Wa Gari tin = 2 kg", "2027-02-02")
    _ = team.measure("Ho Maize tin = 3 kg", "2027-02-03")
    tab = team.collector.open_tab("/measurements?sort=market")
    expect tab.texts(css("tbody tr > :nth-child(3)")) == ["Ho", "Tamale", "Wa"]
    tab.visit("/measurements?sort=crop")
    expect tab.texts(css("tbody tr > :nth-child(2)")) == ["Gari", "Maize", "Rice"]
  })
}
