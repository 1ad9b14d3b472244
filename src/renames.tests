// The record of each rename of a market, a crop or a measure.
import calls { Edit }
import test_tabs { css }
import server/scenarios { TestClient, kill, start }
import ../share/catalog { Name }
import ./january { January }
import ./lists
import ./main { play }

with scenarios, test_tabs

fn rename(supervisor: TestClient, id: Str, from: Name, to: Name) {
  _ = supervisor.send(Server.lists.rename(id, Edit.of(from, to)))
}

fn renames_at(address: Str, person: TestClient) -> List<Text> {
  tab = person.open_tab(address)
  lines = tab.texts(css(".rename"))
  tab.close()
  lines
}

test "a reader sees each rename on the lists, on the weighing and in the price's working" {
  play(() => {
    January { team, esi, yaw, abena, weighing_id, price_id, .. } = January()
    addresses: [Text] = ["/lists", "/measurements/{weighing_id}", "/prices/{price_id}"]
    (first, second) =
      ("Esi renamed Maize to Yam on Jan 8, 2027", "Yaw renamed Yam to Maize on Jan 8, 2027")

    rename(esi, team.id("Maize"), "Maize", "Yam")
    expect abena.open_tab("/prices/{price_id}").is_visible("GH₵8.00")
    for address in addresses { expect renames_at(address, abena) == [first] }

    rename(yaw, team.id("Maize"), "Yam", "Maize")
    for address in addresses { expect renames_at(address, abena) == [first, second] }

    kill()
    start([])
    for address in addresses { expect renames_at(address, abena) == [first, second] }
  })
}
