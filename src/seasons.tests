import tasks
import server/scenarios { kill, move_clock, start }
import ../share/catalog { Name }
import ./january { January }
import ./main { play }
import ./team { Team }

with scenarios

fn in_words(settings: [Setting]) -> List<Text> {
  settings.map(it => "{it.crop.name} {it.measure.name} {it.good_days} {it.supervisor} {it.set_on}")
}

test "everyone reads each setting, with who last set it and when, even after a restart" {
  play(() => {
    January { team, ama, yaw, abena, .. } = January()
    expect abena.send(Server.seasons.list()).is_empty()
    team.make_seasonal("Tomato heap", 30)
    team.make_seasonal("Onion sack", 180)
    team.make_seasonal("Tomato crate", 0)
    move_clock(24h)
    (tomato, heap) = team.crop_and_measure("Tomato heap")
    _ = yaw.send(Server.seasons.change(tomato, heap, Edit.of(30, 45)))
    kill()
    start([])
    for person in [ama, abena] {
      expect in_words(person.send(Server.seasons.list())) == [
        "Onion sack 180 Esi 2027-01-08",
        "Tomato crate 0 Esi 2027-01-08",
        "Tomato heap 45 Yaw 2027-01-09",
      ]
    }
  })
}

test "a collector and a reader can't make, change or remove a setting" {
  play(() => {
    January { team, ama, abena, .. } = January()
    (tomato, heap) = team.crop_and_measure("Tomato heap")
    team.make_seasonal("Tomato heap", 30)
    for person in [ama, abena] {
      expect person.send(Server.seasons.add(team.id("Onion"), heap, 7)) fails e
        and e.kind is :forbidden
      expect person.send(Server.seasons.change(tomato, heap, Edit.of(30, 7))) fails e
        and e.kind is :forbidden
      expect person.send(Server.seasons.remove(tomato, heap, Seen.of(30))) fails e
        and e.kind is :forbidden
    }

    expect in_words(abena.send(Server.seasons.list())) == ["Tomato heap 30 Esi 2027-01-08"]
  })
}

test "the server itself takes only a whole number of days from 0 to 180" {
  play(() => {
    team = Team()
    (tomato, heap) = team.crop_and_measure("Tomato heap")
    ids: Text = `"crop_id":"` + tomato + `","measure_id":"` + heap + `"`
    for (days, status) in [("181", 400), ("-1", 400), ("7.5", 400), ("180", 200)] {
      body: Text = "\{{ids},\"good_days\":{days}}"
      expect team.supervisor.post("/_calls/seasons/add", body).status() == status
    }
  })
}

test "a setting is for a listed crop and measure, which are in use until it's removed" {
  play(() => {
    team = Team()
    for words in ["Ho heap", "Tomato Onion", "heap Tomato"] {
      expect team.make_seasonal(words, 30) fails e and e.kind is :invalid
    }

    team.make_seasonal("Tomato heap", 30)
    names: [Name] = ["Tomato", "heap"]
    removals = names.map(name => Server.lists.remove(Seen.of(Entry { id: team.id(name), name })))
    for removing in removals {
      expect team.supervisor.send(removing) fails e and e.message.contains("is in use")
    }

    team.end_season("Tomato heap", 30)
    for removing in removals { team.supervisor.send(removing) }
  })
}

test "a screen that's out of date can't undo another supervisor's setting" {
  play(() => {
    team = Team()
    (tomato, heap) = team.crop_and_measure("Tomato heap")
    team.make_seasonal("Tomato heap", 30)
    changing = Server.seasons.change(tomato, heap, Edit.of(14, 7))
    expect team.make_seasonal("Tomato heap", 7) fails e and e.message.contains("already seasonal")
    expect team.supervisor.send(changing) fails _
    expect team.end_season("Tomato heap", 14) fails _
    expect team.collector.send(Server.seasons.list()).map(it => it.good_days) == [30]

    team.end_season("Tomato heap", 30)
    expect team.supervisor.send(changing) fails e and e.kind is :not_found
  })
}

test "of two supervisors who change a setting at once, just one is heard" {
  play(() => {
    January { team, esi, yaw, .. } = January()
    (tomato, heap) = team.crop_and_measure("Tomato heap")
    team.make_seasonal("Tomato heap", 30)
    changes = [
      (esi, Server.seasons.change(tomato, heap, Edit.of(30, 7))),
      (yaw, Server.seasons.change(tomato, heap, Edit.of(30, 60))),
    ]
    simulate(only: [], () => {
      were_saved = tasks.map_index(2, i => changes[i].0.post_call(changes[i].1).status() == 200)
      expect were_saved[0] != were_saved[1]
      winner = if were_saved[0] { "7 Esi" } else { "60 Yaw" }
      expect in_words(esi.send(Server.seasons.list())) == ["Tomato heap {winner} 2027-01-08"]
    })
  })
}
