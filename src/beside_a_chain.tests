// A waiting weighing whose market has no figure for it is set beside that market's own chain.
import test_tabs { BrowserTab, css }
import server/scenarios
import ./january { January }
import ./main { play }
import ./review
import ./tab_helpers { button, on_card, send_back, waiting }

with scenarios, test_tabs

// What the cards say beside their own figures.
fn notices(tab: BrowserTab) -> List<Text> { tab.texts(css(".submission .stack > p")) }

// In Wa, a sack of Maize holds 40 tins of 2.5 kg.
fn book_with_sacks() -> January {
  book = January()
  for words in ["Wa Maize tin = 2.5 kg", "Wa Maize sack = 40 tin"] { _ = book.team.measure(words) }

  book
}

test "a first weighing is flagged from 15% off its market's chain, and is only approved singly" {
  play(() => {
    January { team, esi, .. } = book_with_sacks()
    sack = [team.price("Wa Maize sack", 800)]
    for weight in [10, 85, 90, 115] { _ = team.submit("Wa Maize sack = {weight} kg") }

    tab = esi.open_tab(waiting)
    known: Text = "Wa's other measurements make it 100 kg."
    expect notices(tab) == [
      known, "That's 90% below 100 kg.",
      known, "That's 15% below 100 kg.",
      known,
      known, "That's 15% above 100 kg.",
    ]
    expect button(tab) == [] and team.per_kg_of(sack) == ["8.00 Local"]

    tab.click(on_card(tab, "90", "Approve"))
    expect team.per_kg_of(sack) == ["8.89 Local"] and not tab.has_text(css("main"), "100 kg")
    expect tab.texts(css(".comparison .badge")) == ["Wa 90 kg", "Wa 90 kg", "Wa 90 kg"]
    expect button(tab) == ["Approve the 1 that agrees"]
  })
}

test "other markets' figures stay beside the chain, and a count isn't set beside one" {
  play(() => {
    January { team, esi, .. } = book_with_sacks()
    for words in ["Ho Maize sack = 10 kg", "Wa Maize cup = 0.5 kg"] { _ = team.measure(words) }

    for words in ["Wa Maize sack = 10 kg", "Wa Maize sack = 7 cup"] { _ = team.submit(words) }

    expect notices(esi.open_tab(waiting)) == [
      "Approved so far: Ho 10 kg",
      "Wa's other measurements make it 100 kg.",
      "That's 90% below 100 kg.",
      "No market has an approved figure for this yet.",
    ]
  })
}

test "the chain is that of the weighing's own day, and never one that borrows" {
  play(() => {
    January { team, esi, .. } = January()
    team.make_seasonal("Tomato heap", 30)
    for words in ["Makola Tomato heap = 1.2 kg", "Makola Tomato basket = 20 heap"] {
      _ = team.measure(words, "2026-02-03")
    }

    for day in ["2026-02-10", "2026-09-01"] { _ = team.submit("Makola Tomato basket = 12 kg", day) }

    team.let_borrow("Tamale", "Ho")
    _ = team.measure("Tamale Maize sack = 40 tin")
    _ = team.submit("Tamale Maize sack = 10 kg")
    expect notices(esi.open_tab(waiting)) == [
      "Makola's other measurements make it 24 kg.",
      "That's 50% below 24 kg.",
      "No market has an approved figure for this yet.",
      "No market has an approved figure for this yet.",
    ]
  })
}

// The percentage is too large for an Int.
test "a weighing is flagged however far it is from the chain" {
  play(() => {
    January { team, esi, .. } = January()
    for words in ["bowl = 0.001 kg", "bowl = 10000 cup", "cup = 10000 heap", "heap = 10000 sack"] {
      _ = team.measure("Wa Gari {words}")
    }

    _ = team.submit("Wa Gari sack = 10000 kg")
    expect notices(esi.open_tab(waiting))[1..]
      == ["That's 999999999999999999900% above 0.000000000000001 kg."]
  })
}

test "the chain and its flag stay when a weighing is sent back, and go when the chain does" {
  play(() => {
    January { team, ama, esi, .. } = January()
    sack_id = team.measure("Wa Gari sack = 100 kg")
    _ = (team.measure("Wa Gari sack = 40 tin"), team.submit("Wa Gari tin = 3 kg"))
    tab = esi.open_tab(waiting)
    said: [Text] = ["Wa's other measurements make it 2.5 kg.", "That's 20% above 2.5 kg."]
    expect notices(tab) == said
    send_back(tab, "3")
    expect notices(ama.open_tab(waiting)) == said

    esi.send(Server.review.retire(sack_id, "The sack was wet"))
    tab.reload()
    expect notices(tab) == ["No market has an approved figure for this yet."]
  })
}
