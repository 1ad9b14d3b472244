import test_tabs { BrowserTab, css }
import server/scenarios
import ./january { January }
import ./main { play }
import ./team { Team, reader }

with scenarios, test_tabs

// The order of the prices per kilogram isn't that of the days, or of the quoted prices.
fn team_with_prices() -> Team {
  team = Team()
  team.let_borrow("Ho", "Wa")
  _ = (team.measure("Wa Maize tin = 2.5 kg"), team.measure("Wa Maize sack = 100 kg"))
  _ = team.price("Wa Maize sack", 500, "2027-02-02")
  _ = team.price("Wa Gari tin", 30, "2027-02-03")
  _ = team.price("Ho Maize tin", 20, "2027-02-01")
  team
}

fn column(tab: BrowserTab, number: Int) -> List<Text> {
  tab.texts(css("tbody tr > :nth-child({number})"))
}

test "the table has each price, newest first, and leads to its working" {
  play(() => {
    tab = team_with_prices().collector.open_tab("/prices")
    expect column(tab, 1) == ["Gari", "Maize", "Maize"] and column(tab, 2) == ["Wa", "Wa", "Ho"]
    expect column(tab, 3) == ["Feb 3, 2027", "Feb 2, 2027", "Feb 1, 2027"]
    expect column(tab, 4) == ["GH₵30.00 per tin", "GH₵500.00 per sack", "GH₵20.00 per tin"]
    expect column(tab, 5) == ["–", "GH₵5.00", "GH₵8.00"]
    expect column(tab, 6) == ["Missing", "Local", "Borrowed"]
    tab.click("Gari")
    expect tab.is_visible("Gari by the tin in Wa")
  })
}

test "the table is sorted, filtered and searched, with unknown prices last" {
  play(() => {
    team = team_with_prices()
    tab = team.collector.open_tab("/prices?sort=per_kg")
    expect column(tab, 5) == ["GH₵5.00", "GH₵8.00", "–"]
    tab.visit("/prices?sort=-per_kg")
    expect column(tab, 5) == ["GH₵8.00", "GH₵5.00", "–"]
    tab.visit("/prices?filter=crop:{team.id("Maize")},market:{team.id("Wa")}")
    expect column(tab, 5) == ["GH₵5.00"]
    tab.visit("/prices?sort=market")
    expect column(tab, 2) == ["Ho", "Wa", "Wa"]
    tab.visit("/prices?sort=crop")
    expect column(tab, 1) == ["Gari", "Maize", "Maize"]
    tab.visit("/prices?filter=chain:borrowed")
    expect column(tab, 5) == ["GH₵8.00"]
    tab.visit("/prices?search=tin+wa")
    expect column(tab, 1) == ["Gari"]
    tab.visit("/prices?search=G%C3%81RI")
    expect column(tab, 1) == ["Gari"]
  })
}

test "a filter can have 450 markets ticked" {
  play(() => {
    team = team_with_prices()
    filter = List.filled_by(449, i => Text("market:{i.zero_pad(32)},")).join("")
    query = Query { filter: "{filter}market:{team.id("Ho")}" }
    expect team.collector.send(Server.price_list.page(query)).total == 1
  })
}

test "sorting by market or crop doesn't just follow the days" {
  play(() => {
    team = Team()
    _ = team.price("Tamale Rice tin", 10, "2027-02-01")
    _ = team.price("Wa Gari tin", 20, "2027-02-02")
    _ = team.price("Ho Maize tin", 30, "2027-02-03")
    tab = team.collector.open_tab("/prices?sort=market")
    expect column(tab, 2) == ["Ho", "Tamale", "Wa"]
    tab.visit("/prices?sort=crop")
    expect column(tab, 1) == ["Gari", "Maize", "Rice"]
  })
}

test "the spreadsheet has the rows that match" {
  play(() => {
    tab = team_with_prices().collector.open_tab("/prices?search=tin")
    tab.click("Download")
    expect tab.downloads()[0].text().lines()[1..] == [
      "2027-02-03,Wa,Gari,tin,30.00,,missing,ama,",
      "2027-02-01,Ho,Maize,tin,20.00,8.00,borrowed,ama,",
    ]
  })
}

test "the second page lasts through a reload, and its download has every page's rows" {
  play(() => {
    January { team, abena, .. } = January()
    for cedis in 101..=130 { _ = team.price("Ho Maize tin", Cedis(cedis)) }

    tab = abena.open_tab("/prices?sort=per_kg")
    first = column(tab, 5)
    expect first.size == 25 and first[0] == "GH₵8.00" and first[24] == "GH₵49.60"
    second: [Text] = ["GH₵50.00", "GH₵50.40", "GH₵50.80", "GH₵51.20", "GH₵51.60", "GH₵52.00"]
    tab.click("Next page")
    expect column(tab, 5) == second
    tab.reload()
    expect column(tab, 5) == second
    tab.click("Download")
    expect tab.downloads()[0].text().lines()[1..].size == 31
  })
}

test "a new book says that it has no prices" {
  play(() => {
    expect reader().open_tab("/prices").is_visible("No prices have been recorded yet.")
  })
}
