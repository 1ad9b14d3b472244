import server/scenarios { anonymous }
import ../share/catalog { Entry }
import ./lists
import ./main { play }
import ./team { Team, collector, reader }

with scenarios

test "a reader or a visitor can't record a price" {
  play(() => {
    recording = Server.prices.record(Team().quote("Tamale Maize tin", 15))
    expect reader().send(recording) fails e and e.message.contains("make you a collector")
    expect anonymous().send(recording) fails e and e.kind is :signed_out
  })
}

test "a price can't be for tomorrow, or have a crop for its market" {
  play(() => {
    team = Team()
    expect team.price("Tamale Maize tin", 15, "2027-03-02") fails e
      and e.message == "That day hasn't come yet."
    expect team.price("Gari Maize tin", 15) fails e and e.message.contains("That market is no")

    id = team.price("Tamale Maize tin", 15)
    postponed =
      Edit.of(team.quote("Tamale Maize tin", 15), team.quote("Tamale Maize tin", 15, "2027-03-02"))
    expect team.collector.send(Server.prices.correct(id, postponed)) fails e and e.kind is :invalid
  })
}

test "only its collector corrects a price, and only they or a supervisor delete it" {
  play(() => {
    (team, kofi) = (Team(), collector("kofi"))
    id = team.price("Tamale Maize tin", 15)
    (first, second) = (team.quote("Tamale Maize tin", 15), team.quote("Tamale Maize tin", 16))
    correcting = Server.prices.correct(id, Edit.of(first, second))
    expect kofi.send(correcting) fails e and e.kind is :forbidden
    expect team.supervisor.send(correcting) fails e and e.kind is :forbidden
    expect team.collector.send(correcting) == second

    expect kofi.send(Server.prices.delete(id, Seen.of(second))) fails e and e.kind is :forbidden
    expect team.supervisor.send(Server.prices.delete(id, Seen.of(first))) fails e
      and e.code == "changed_elsewhere"
    team.supervisor.send(Server.prices.delete(id, Seen.of(second)))
    expect team.collector.send(correcting) fails e and e.message == "That price has been deleted."
  })
}

test "what a price is about stays on the lists until the price is deleted" {
  play(() => {
    (team, name) = (Team(), each("Tamale", "Maize", "tin"))
    id = team.price("Tamale Maize tin", 15)
    removing = Server.lists.remove(Seen.of(Entry { id: team.id(name), name }))
    expect team.supervisor.send(removing) fails e and e.message.contains("is in use")
    team.collector.send(Server.prices.delete(id, Seen.of(team.quote("Tamale Maize tin", 15))))
    team.supervisor.send(removing)
    expect team.price("Tamale Maize tin", 15) fails e
      and e.message.contains("no longer on the list")
  })
}
