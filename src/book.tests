import server/scenarios { wait }
import ./main { play }
import ./team { Team, day }

with scenarios

fn maize(team: Team, period: Period = :quarter) -> List<MarketPrices> {
  team.collector.send(Server.book.of_crop(team.id("Maize"), period)).markets
}

test "a market's price is the average of its latest day that has one, however they were entered" {
  play(() => {
    team = Team()
    team.let_borrow("Ho", "Wa")
    _ = (team.measure("Ho Maize tin = 2 kg"), team.measure("Wa Maize sack = 100 kg"))
    _ = team.price("Ho Maize tin", 14.02, "2027-02-20")
    _ = team.price("Ho Maize heap", 5, "2027-02-27")
    _ = team.price("Ho Maize sack", 500, "2027-02-20")
    _ = team.price("Ho Maize heap", 4, "2027-02-20")
    _ = team.price("Ho Maize tin", 18, "2027-02-06")
    [ho] = maize(team) else panic("there's one market")
    expect ho.history == [
      DayPrice { day: day("2027-02-06"), rate: Rate { per_kg: 9, is_borrowed: false } },
      DayPrice { day: day("2027-02-20"), rate: Rate { per_kg: 6.01, is_borrowed: true } },
    ]
    expect ho.latest == ho.history[1]
    expect ho.sources.map(it => "{it.cost} {it.measure}") == ["14.02 tin", "500.00 sack"]
    expect ho.unweighed.map(it => "{it.cost} {it.measure}") == ["5.00 heap"]
  })
}

test "thirty days are today and the 29 before it" {
  play(() => {
    team = Team()
    _ = (team.price("Ho Maize tin", 15, "2027-01-31"), team.price("Wa Maize tin", 15, "2027-01-30"))
    _ = (team.price("Makola Maize tin", 1, "2000-01-01"), team.price("Tamale Millet tin", 15))
    expect maize(team, :month).map(it => it.name) == ["Ho"]
    expect maize(team, :ever).map(it => it.name) == ["Ho", "Makola", "Wa"]
    wait(15h)
    expect maize(team, :month).is_empty()
  })
}
