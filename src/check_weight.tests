// A price that has a chain, but would come to over a billion cedis a kilogram.
import test_tabs { css }
import server/scenarios
import ./january { January }
import ./main { play }

with scenarios, test_tabs

// A cup of rice in Wa weighs a millionth of a kilogram.
fn with_a_tiny_cup() -> January {
  book = January()
  for words in ["Wa Rice cup = 0.001 tin", "Wa Rice tin = 0.001 kg"] {
    _ = book.team.measure(words)
  }

  book
}

test "a price over the limit says to check the weight, and only one with no chain is missing" {
  play(() => {
    January { team, ama, abena, .. } = with_a_tiny_cup()
    _ = team.price("Wa Rice cup", 1_000)
    _ = team.price("Wa Rice cup", 2_000)
    _ = team.price("Wa Rice sack", 500)
    cells = css("tbody tr > :is(:nth-child(4), :nth-child(5), :nth-child(6))")
    sack: [Text] = ["GH₵500.00 per sack", "–", "Missing"]
    dear_cup: [Text] = ["GH₵2,000.00 per cup", "–", "Check weight"]

    tab = abena.open_tab("/prices?search=rice")
    expect tab.texts(cells)
      == sack + dear_cup + ["GH₵1,000.00 per cup", "GH₵1,000,000,000.00", "Local"]
    tab.click("Download")
    expect tab.downloads()[0].text().lines()[1..] == [
      "2027-01-08,Wa,Rice,sack,500.00,,missing,Ama,",
      "2027-01-08,Wa,Rice,cup,2000.00,,check weight,Ama,",
      "2027-01-08,Wa,Rice,cup,1000.00,1000000000.00,local,Ama,",
    ]

    tab.visit("/prices?filter=chain:check_weight")
    expect tab.texts(cells) == dear_cup
    tab.visit("/prices?filter=chain:missing")
    expect tab.texts(cells) == sack
    tab.visit("/measurements/missing")
    expect tab.texts(css(".need h3")) == ["Missing: what one sack of Rice weighs in Wa"]

    tab.visit("/crops/{team.id("Rice")}")
    expect tab.texts(css(".bars strong")) == ["GH₵1,000,000,000.00"]
    expect tab.texts(css(".sources a")) == [
      "GH₵1,000.00 per cup",
      "GH₵500.00 per sack, not weighed",
      "GH₵2,000.00 per cup · Check weight",
    ]
    expect ama.open_tab("/record").texts(css(".latest .badge"))
      == ["Missing", "Check weight", "Local", "Local"]
  })
}

test "a market with no bar says which measures have no weight, and which to check" {
  play(() => {
    January { team, abena, .. } = with_a_tiny_cup()
    _ = team.price("Wa Rice cup", 2_000)
    tab = abena.open_tab("/")
    expect tab.texts(css(".lack")) == ["Check weight of the cup"]
    _ = team.price("Wa Rice sack", 500)
    tab.reload()
    expect tab.texts(css(".lack")) == ["No weight for the sack", "Check weight of the cup"]
  })
}
