import calls { Seen }
import server/scenarios
import ./borrowing
import ./main { play }
import ./review
import ./team { Team, as_read, collector }

with scenarios

test "a measurement counts from when it's approved until it's retired" {
  play(() => {
    team = Team()
    asking = Server.workings.of_price(team.price("Tamale Maize tin", 15))
    id = team.submit("Tamale Maize tin = 2.5 kg")
    expect team.collector.send(asking).rate is none and team.supervisor.send(asking).rate is none

    seen = as_read(team.observation("Tamale Maize tin = 2.5 kg"))
    team.supervisor.send(Server.review.approve(id, seen))
    expect team.collector.send(asking).rate == Rate { per_kg: 6, is_borrowed: false }

    team.supervisor.send(Server.review.retire(id, "The scale was off"))
    expect team.collector.send(asking).rate is none
  })
}

test "a borrowed figure is used while it's allowed, and until there's a local one" {
  play(() => {
    team = Team()
    asking = Server.workings.of_price(team.price("Ho Maize tin", 15))
    _ = team.measure("Wa Maize tin = 3 kg")
    team.let_borrow("Ho", "Wa")
    expect team.collector.send(asking).rate == Rate { per_kg: 5, is_borrowed: true }

    team.supervisor.send(Server.borrowing.stop(team.id("Ho"), team.id("Wa")))
    expect team.collector.send(asking).rate is none

    team.let_borrow("Ho", "Wa")
    _ = team.measure("Ho Maize tin = 5 cup")
    _ = team.measure("Ho Maize cup = 0.5 kg")
    expect team.collector.send(asking).rate == Rate { per_kg: 6, is_borrowed: false }
  })
}

test "a gap names what could be weighed, and who could lend" {
  play(() => {
    team = Team()
    for words in [
      "Ho Maize sack = 40 tin",
      "Ho Maize bowl = 2 tin",
      "Ho Maize heap = 3 cup",
      "Wa Maize bowl = 5 kg",
      "Makola Maize cup = 0.5 kg",
      "Tamale Gari sack = 90 kg",
    ] {
      _ = team.measure(words)
    }

    working = team.collector.send(Server.workings.of_price(team.price("Ho Maize sack", 600)))
    :missing(gap) = working.basis else panic("there's a chain")
    expect gap.linked_measures.map(it => Text(it.name)) == ["bowl", "tin"]
    expect gap.possible_lenders.map(it => Text(it.name)) == ["Wa"]
  })
}

test "only those who can see a waiting measurement are told that it would fill a gap" {
  play(() => {
    team = Team()
    asking = Server.workings.of_price(team.price("Ho Maize tin", 15))
    for words in ["Wa Maize tin = 3 kg", "Ho Gari tin = 3 kg", "Ho Maize tin = 5 cup"] {
      _ = team.submit(words)
    }

    slip = "Ho Maize tin = 30 kg"
    seen = Seen.of(team.observation(slip))
    team.supervisor.send(Server.review.send_back(team.submit(slip), seen, "Too heavy"))
    expect team.collector.send(asking).basis is :missing(Gap { awaits_approval: false, .. })
    _ = team.submit("Ho Maize cup = 0.5 kg")
    expect team.collector.send(asking).basis is :missing(Gap { awaits_approval: true, .. })
    expect collector("kofi").send(asking).basis is :missing(Gap { awaits_approval: false, .. })
  })
}
