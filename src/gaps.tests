import test_tabs { css }
import server/scenarios { becomes_true }
import ./main { play }
import ./team { Team, reader }

with scenarios, test_tabs

test "what's missing is listed by market, most needed first, until it has been measured" {
  play(() => {
    team = Team()
    _ = team.measure("Wa Maize tin = 2.5 kg")
    for subject in [
      "Wa Gari tin", "Wa Maize sack", "Wa Maize tin", "Ho Maize tin", "Wa Maize sack",
    ] {
      _ = team.price(subject, 20)
    }

    tab = reader().open_tab("/measurements/missing")
    expect tab.texts(css(".need h3")) == [
      "Missing: what one tin of Maize weighs in Ho",
      "Missing: what one sack of Maize weighs in Wa",
      "Missing: what one tin of Gari weighs in Wa",
    ]
    expect tab.texts(css(".need .badge"))
      == ["Holds up 1 price", "Holds up 2 prices", "Holds up 1 price"]
    expect tab.count(css(".need :is(a, button)")) == 0

    team.let_borrow("Ho", "Wa")
    _ = (team.measure("Wa Maize sack = 40 tin"), team.measure("Wa Gari tin = 2 kg"))
    expect becomes_true(15s, () => tab.is_visible("Nothing is missing. Every price has a weight."))
  })
}
