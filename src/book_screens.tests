import random
import test_tabs { css }
import server/scenarios
import ../share/records { Cost }
import ./draws { one_of }
import ./january { January }
import ./main { play }
import ./team { Team, reader }

with scenarios, test_tabs

// A tin of maize is quoted lowest in Tamale, but the tin there is so small that it's the dearest.
fn team_with_prices() -> Team {
  team = Team()
  team.let_borrow("Ho", "Wa")
  _ = (team.measure("Wa Maize tin = 4 kg"), team.measure("Tamale Maize tin = 2 kg"))
  _ = team.price("Wa Maize tin", 16, "2027-01-20")
  _ = team.price("Wa Maize tin", 20)
  _ = team.price("Tamale Maize tin", 16, "2027-01-30")
  _ = team.price("Ho Maize tin", 24, "2027-02-19")
  _ = team.price("Makola Maize sack", 700)
  _ = team.price("Wa Gari tin", 30)
  team
}

test "the book charts each crop that has a price, cheapest market first" {
  play(() => {
    tab = team_with_prices().collector.open_tab("/")
    expect tab.texts(css(".crop h2")) == ["Gari", "Maize"]
    expect tab.texts(css(".market")) == ["Wa", "Wa", "Ho", "Tamale", "Makola"]
    expect tab.texts(css(".bars strong")) == ["GH₵5.00", "GH₵6.00", "GH₵8.00"]
    expect tab.texts(css(".day")) == ["Mar 1", "Feb 19", "Jan 30"]
    expect tab.texts(css(".lack")) == ["No weight for the tin", "No weight for the sack"]
    for index, width in ["62.5%", "75%", "100%"] {
      bar = css(".bars li:nth-child({index + 1}) .bar")
      expect tab.attribute(bar, "style")?.contains(width) == true
      expect tab.attribute(bar, "class")?.contains("borrowed") == (index == 1)
    }
  })
}

test "a crop's screen has its extremes for the period, and leads to the prices behind each bar" {
  play(() => {
    tab = team_with_prices().collector.open_tab("/")
    tab.click("Maize")
    expect tab.texts(css("dd")) == [
      "GH₵5.00", "Wa", "Mar 1",
      "GH₵8.00", "Tamale", "Jan 30",
      "GH₵3.00", "Across 3 markets, on different days",
    ]
    tab.click("30 days")
    expect tab.texts(css("dd")) == [
      "GH₵5.00", "Wa", "Mar 1",
      "GH₵6.00", "Ho", "Feb 19", "Borrowed",
      "GH₵1.00", "Across 2 markets, on different days",
    ]
    expect tab.texts(css(".sources a"))
      == ["GH₵20.00 per tin", "GH₵24.00 per tin", "GH₵700.00 per sack, not weighed"]
    tab.click("GH₵24.00 per tin")
    expect tab.is_visible("Borrowed from Wa")
  })
}

test "the cheapest and the dearest give their days, and say if they're borrowed" {
  play(() => {
    January { team, abena, .. } = January()
    for market in ["Ho", "Wa"] {
      _ = team.measure("{market} Tomato heap = 1 kg", "2027-01-08")
    }

    team.let_borrow("Tamale", "Ho")
    _ = team.price("Tamale Tomato heap", 4, "2026-10-12")
    _ = team.price("Ho Tomato heap", 12, "2027-01-07")
    _ = team.price("Wa Tomato heap", 13, "2027-01-08")
    tab = abena.open_tab("/crops/{team.id("Tomato")}")
    expect tab.texts(css(".stats :is(dt, dd)")) == [
      "Cheapest", "GH₵4.00", "Tamale", "Oct 12, 2026", "Borrowed",
      "Dearest", "GH₵13.00", "Wa", "Jan 8",
      "Difference", "GH₵9.00", "Across 3 markets, on different days",
    ]

    _ = team.price("Tamale Tomato heap", 11, "2027-01-08")
    tab.reload()
    expect tab.texts(css(".stats :is(dt, dd)")) == [
      "Cheapest", "GH₵11.00", "Tamale", "Jan 8", "Borrowed",
      "Dearest", "GH₵13.00", "Wa", "Jan 8",
      "Difference", "GH₵2.00", "Across 3 markets",
    ]
  })
}

test "a figure that's singled out says all that its bar does" (seed: u64) {
  play(() => {
    team = Team()
    var dice = random.new(seed)
    _ = team.measure("Wa Maize tin = 2 kg")
    for market in ["Ho", "Tamale"] {
      team.let_borrow(market, "Wa")
      if dice.below(2) == 0 { _ = team.measure("{market} Maize tin = 2 kg") }
    }

    for market in ["Ho", "Tamale", "Wa", one_of(edit dice, ["Ho", "Makola", "Wa"])] {
      day = one_of(edit dice, ["2026-03-01", "2027-02-28", "2027-03-01"])
      _ = team.price("{market} Maize tin", one_of(edit dice, [Cost(10), 12, 14]), day)
    }

    tab = team.collector.open_tab("/crops/{team.id("Maize")}?period=ever")
    for (place, bar) in [(1, ".bars li:nth-child(1)"), (2, ".bars li:nth-child(3)")] {
      expect tab.texts(css(".stats > :nth-child({place}) dd")).sorted()
        == tab.texts(css("{bar} :is(.market, .borrowed, .number, .day)")).sorted()
    }

    days = tab.texts(css(".bars .day"))
    expect tab.has_text(css(".stats"), "on different days") == (days[0] != days[2])
  })
}

test "the chart over time puts each market's days and prices in their places" {
  play(() => {
    team = team_with_prices()
    tab = team.collector.open_tab("/crops/{team.id("Maize")}")
    expect tab.texts(css(".price-label")) == ["GH₵4.00", "GH₵5.00", "GH₵6.00", "GH₵7.00", "GH₵8.00"]
    expect tab.attribute(css(".price-label", text: "GH₵5.00"), "y") == "75%"
    expect tab.texts(css(".day-label")) == ["Jan 20", "Feb 9", "Mar 1"]
    points = [
      ("Wa, Jan 20: GH₵4.00", "0%", "100%"),
      ("Wa, Mar 1: GH₵5.00", "100%", "75%"),
      ("Tamale, Jan 30: GH₵8.00", "25%", "0%"),
      ("Ho, Feb 19: GH₵6.00", "75%", "50%"),
    ]
    for (tip, x, y) in points {
      expect tab.attribute(css(".series circle[cx='{x}'][cy='{y}']"), "data-tip") == tip
    }

    expect tab.count(css(".series circle")) == 4 and tab.attribute(css(".hollow"), "cx") == "75%"
    expect ["x1", "y1", "x2", "y2"].map(name => tab.attribute(css(".series line"), name) else "")
      == ["0%", "100%", "100%", "75%"]

    tab.click(css(".legend button", text: "Tamale"))
    expect tab.attribute(css(".series:not(.faded) circle"), "cx") == "25%"
  })
}

test "a market's prices over time can be read without a mouse" {
  play(() => {
    team = team_with_prices()
    tab = team.collector.open_tab("/crops/{team.id("Maize")}")
    tab.press_in(css(".legend button", text: "Wa"), "enter")
    expect tab.texts(css("tbody tr > *"))
      == ["Mar 1", "GH₵5.00", "Local", "Jan 20", "GH₵4.00", "Local"]
    tab.press_in(css(".legend button", text: "Ho"), "enter")
    expect tab.texts(css("tbody tr > *")) == ["Feb 19", "GH₵6.00", "Borrowed"]
  })
}

test "a price from another year says which" {
  play(() => {
    team = Team()
    _ = (team.measure("Wa Maize tin = 4 kg"), team.price("Wa Maize tin", 16, "2026-02-20"))
    expect team.collector.open_tab("/?period=ever").texts(css(".day")) == ["Feb 20, 2026"]
  })
}

test "an empty book says so, and offers a reader nothing that they can't do" {
  play(() => {
    tab = reader().open_tab("/")
    expect tab.is_visible("There are no prices in this period.") and tab.count(css("main a")) == 0
    tab.visit("/crops/unknown")
    expect tab.is_visible("That crop isn't on the list.")
  })
}
