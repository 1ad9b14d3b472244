import test_tabs { css }
import server/scenarios { becomes_true }
import ./main { play }
import ./team { Team, reader }

with scenarios, test_tabs

test "a price shows its sum, each step of its chain, and just the measurements behind those" {
  play(() => {
    team = Team()
    team.let_borrow("Ho", "Wa")
    for words in [
      "Ho Maize sack = 40 tin",
      "Wa Maize tin = 2.4 kg",
      "Wa Maize tin = 2.7 kg",
      "Wa Gari tin = 2 kg",
      "Tamale Maize sack = 90 kg",
    ] {
      _ = team.measure(words, "2027-02-20")
    }

    _ = team.submit("Wa Maize tin = 9 kg")
    tab = reader().open_tab("/prices/{team.price("Ho Maize sack", 1_250)}")
    expect tab.texts(css("h1")) == ["Maize by the sack in Ho"]
    expect tab.texts(css(".sum strong")) == ["GH₵1,250.00", "102 kg", "GH₵12.25"]
    expect tab.texts(css(".badge")) == ["Borrowed", "Measured in Ho", "Borrowed from Wa"]
    expect tab.texts(css(".chain h3")) == ["1 sack holds 40 tins", "1 tin weighs 2.55 kg"]
    expect tab.texts(css(".finding"))
      == ["1 sack holds 40 tins", "1 tin weighs 2.4 kg", "1 tin weighs 2.7 kg"]
    expect tab.is_visible("Feb 20, 2027 · measured by ama · approved by Supervisor")
  })
}

test "a price with no chain says what's missing, and a supervisor can borrow it from there" {
  play(() => {
    team = Team()
    _ = team.measure("Ho Maize sack = 40 tin")
    _ = team.measure("Wa Maize tin = 2.5 kg")
    address = "/prices/{team.price("Ho Maize sack", 600)}"
    (field, office) = (team.collector.open_tab(address), team.supervisor.open_tab(address))
    expect field.texts(css(".sum strong")) == ["GH₵600.00", "? kg", "Not known"]
    expect field.texts(css(".gap h3, .gap p")) == [
      "Missing: what one sack of Maize weighs in Ho",
      "Weighing one tin would do too, since the counts are known.",
      "It could be borrowed from Wa, if a supervisor allows that.",
    ]
    expect not field.is_visible("Borrow from Wa")

    office.click("Borrow from Wa")
    office.click("Allow")
    expect becomes_true(15s, () => field.is_visible("GH₵6.00"))
  })
}

test "its collector corrects a price, a supervisor deletes it, and a reader is offered neither" {
  play(() => {
    team = Team()
    _ = team.measure("Ho Maize tin = 2.5 kg")
    address = "/prices/{team.price("Ho Maize tin", 150)}"
    field = team.collector.open_tab(address)
    field.click("Correct")
    field.type("Price of one, in cedis", "15")
    field.click("Save")
    expect field.texts(css(".sum strong")) == ["GH₵15.00", "2.5 kg", "GH₵6.00"]

    (home, office) = (reader().open_tab(address), team.supervisor.open_tab(address))
    expect not home.is_visible("Correct") and not home.is_visible("Delete")
    expect not office.is_visible("Correct")
    office.click("Delete")
    office.click("Delete it")
    expect office.is_visible("No prices have been recorded yet.")
    home.reload()
    expect home.is_visible("That price has been deleted.")
  })
}
