// A book on 8 January 2027 with two collectors and two supervisors, for scenes about who did what.
import calls { Edit }
import server/scenarios { TestClient, move_clock }
import ../share/records { Observation }
import ./account { joined }
import ./lists
import ./people { invited }
import ./submissions
import ./team { Team }
import ./workings

// Ama and Kofi collect, Esi and Yaw supervise, and Abena reads. Ama's weighing of a tin of maize in
// Ho, at 2.5 kg, is approved, and makes her price 8.00 a kilogram. Both are from 1 September.
pub data January {
  team: Team,
  ama: TestClient,
  kofi: TestClient,
  esi: TestClient,
  yaw: TestClient,
  abena: TestClient,
  weighing_id: Text,
  price_id: Text,
}

pub fn January.new() -> January {
  move_clock(-(24h * 52))  // from 1 March
  (ama, esi) = (invited("Ama", :collector).0, invited("Esi", :supervisor).0)
  esi.send(Server.lists.add_usual())
  catalog = esi.send(Server.lists.all())
  team = Team { supervisor: esi, collector: ama, catalog, first_day: "2027-01-08" }
  January {
    team,
    ama,
    kofi: invited("Kofi", :collector).0,
    esi,
    yaw: invited("Yaw", :supervisor).0,
    abena: joined("Abena"),
    weighing_id: team.measure("Ho Maize tin = 2.5 kg", "2026-09-01"),
    price_id: team.price("Ho Maize tin", 20, "2026-09-01"),
  }
}

// ## The tin of maize in Ho

pub fn January.weighing(self, kilograms: Str) -> Observation {
  @team.observation("Ho Maize tin = {kilograms} kg")
}

// Has Ama send in a weighing, and returns its id.
pub fn January.weigh(self, kilograms: Str) -> Text { @team.submit("Ho Maize tin = {kilograms} kg") }

// Has her change one from so many kilograms to so many.
pub fn January.correct(self, id: Str, from: Str, to: Str) {
  _ = @ama.send(Server.submissions.correct(id, Edit.of(@weighing(from), @weighing(to))))
}

// What her price comes to now.
pub fn January.per_kg(self) -> Text {
  "{@abena.send(Server.workings.of_price(@price_id)).rate?.per_kg else never}"
}

pub fn January.unapproved_ids(self) -> List<Text> {
  @esi.send(Server.submissions.list()).map(it => it.id)
}

// ## A seasonal heap

// A heap of Tomato is good for 30 days. In Makola it weighed 1.2 kg on 3 February, and 0.4 kg on
// 2 June. Returns that second weighing's id too.
pub fn tomato_book() -> (January, Text) {
  book = January()
  book.team.make_seasonal("Tomato heap", 30)
  _ = book.team.measure("Makola Tomato heap = 1.2 kg", "2026-02-03")
  june_id = book.team.measure("Makola Tomato heap = 0.4 kg", "2026-06-02")
  (book, june_id)
}

// Records a price of 10.00 for a heap of Tomato on each day, and returns their ids.
pub fn heaps(team: Team, days: [Str], market: Str = "Makola") -> List<Text> {
  days.map(day => team.price("{market} Tomato heap", 10, day))
}
