// The record of each rename of a market, a crop or a measure.
import calls { Edit, Seen }
import tasks
import test_tabs { css }
import server/scenarios { TestClient, kill, move_clock, start, wait }
import ../share/catalog { Entry, Name }
import ./january { January }
import ./lists
import ./main { play }
import ./measurements
import ./tab_helpers { waiting }

with scenarios, test_tabs

fn rename(supervisor: TestClient, id: Str, from: Name, to: Name) {
  _ = supervisor.send(Server.lists.rename(id, Edit.of(from, to)))
}

fn renames_at(address: Str, person: TestClient) -> List<Text> {
  tab = person.open_tab(address)
  lines = tab.texts(css(".rename"))
  tab.close()
  lines
}

test "a reader sees each rename on the lists, on the weighing and in the price's working" {
  play(() => {
    January { team, esi, yaw, abena, weighing_id, price_id, .. } = January()
    addresses: [Text] = ["/lists", "/measurements/{weighing_id}", "/prices/{price_id}"]
    (first, second) =
      ("Esi renamed Maize to Yam on Jan 8, 2027", "Yaw renamed Yam to Maize on Jan 8, 2027")

    rename(esi, team.id("Maize"), "Maize", "Yam")
    expect abena.open_tab("/prices/{price_id}").is_visible("GH₵8.00")
    for address in addresses { expect renames_at(address, abena) == [first] }

    rename(yaw, team.id("Maize"), "Yam", "Maize")
    for address in addresses { expect renames_at(address, abena) == [first, second] }

    kill()
    start([])
    for address in addresses { expect renames_at(address, abena) == [first, second] }
  })
}

test "a measurement shows the renames from its own day on, and the same name again isn't one" {
  play(() => {
    January { team, kofi, esi, abena, .. } = January()
    esi.send(Server.lists.remove(Seen.of(Entry { id: team.id("olonka"), name: "olonka" })))
    count_id = team.measure("Ho Maize sack = 40 tin", "2026-09-01")
    rename(esi, team.id("tin"), "tin", "olonka")
    rename(esi, team.id("tin"), "olonka", "olonka")
    rename(esi, team.id("tin"), "olonka", " olonka ")
    line = "Esi renamed tin to olonka on Jan 8, 2027"
    expect renames_at("/lists", abena) == [line]
    expect renames_at("/measurements/{count_id}", abena) == [line]

    move_clock(24h)
    for (words, date) in [
      ("Ho Maize tin = 2 kg", "2027-01-08"),
      ("Ho Maize tin = 3 kg", "2027-01-09"),
    ] {
      _ = team.by(kofi).submit(words, date)
    }

    expect kofi.open_tab(waiting).texts(css(".submission :is(h2, .rename)"))
      == ["Maize in Ho: 1 olonka weighs 2 kg", line, "Maize in Ho: 1 olonka weighs 3 kg"]
    expect renames_at("/record/measurement", kofi) == [line]
  })
}

test "a count shows the renames of its market, its crop and both its measures, oldest first" {
  play(() => {
    January { team, esi, abena, .. } = January()
    id = team.measure("Wa Gari sack = 40 cup")
    for (from, to) in [
      ("cup", "mug"), ("Gari", "Garri"), ("Ho", "Hohoe"), ("Wa", "WA"), ("sack", "bag"),
      ("tin", "can"),
    ] {
      rename(esi, team.id(from), from, to)
      wait(1s)
    }

    rename(esi, team.id("cup"), "mug", "beaker")
    expect abena.send(Server.measurements.one(id)).renames.map(it => it.to)
      == ["mug", "Garri", "WA", "bag", "beaker"]
  })
}

test "a new name's spaces are tidied, and it then keeps its twins out of its own list alone" {
  play(() => {
    January { team, esi, abena, .. } = January()
    rename(esi, team.id("Groundnut"), "Groundnut", "  Ground   nut")
    expect renames_at("/lists", abena) == ["Esi renamed Groundnut to Ground nut on Jan 8, 2027"]
    expect esi.send(Server.lists.add(:crop, "groundnut")) fails e
      and e.message == "There's already a crop called Ground nut."
    esi.send(Server.lists.add(:market, "Groundnut"))
  })
}

test "an unused entry takes its renames with it, and one that's in use can't" {
  play(() => {
    January { team, esi, abena, .. } = January()
    rename(esi, team.id("Gari"), "Gari", "Garri")
    rename(esi, team.id("Maize"), "Maize", "Yam")
    tab = esi.open_tab("/lists")
    tab.click("Remove Garri")
    tab.click("Remove Yam")
    esi.send(Server.lists.add(:crop, "Garri"))
    expect renames_at("/lists", abena) == ["Esi renamed Maize to Yam on Jan 8, 2027"]
  })
}

test "of two renames at once, just one is saved, and just that one is on record" {
  play(() => {
    January { team, esi, yaw, abena, .. } = January()
    (id, tries) = (team.id("Maize"), [(esi, Name("Yam")), (yaw, Name("Corn"))])
    simulate(only: [], () => {
      were_saved = tasks.map_index(2, i => {
        tries[i].0.post_call(Server.lists.rename(id, Edit.of("Maize", tries[i].1))).status() == 200
      })

      expect were_saved[0] != were_saved[1]
      kept = abena.send(Server.renames.by_entry()).get(id) else panic("it's listed")
      expect kept.map(it => (it.supervisor, it.to))
        == if were_saved[0] { [("Esi", "Yam")] } else { [("Yaw", "Corn")] }
    })
  })
}
