// A book on 8 January 2027 with two collectors and two supervisors, for scenes about who did what.
import server/scenarios { TestClient, move_clock }
import ./account { joined }
import ./lists
import ./people { invited }
import ./team { Team }

// Ama and Kofi collect, Esi and Yaw supervise, and Abena reads. Ama's weighing of a tin of maize in
// Ho, at 2.5 kg, is approved, and makes her price 8.00 a kilogram. Both are from 1 September.
pub data January {
  team: Team,
  ama: TestClient,
  kofi: TestClient,
  esi: TestClient,
  yaw: TestClient,
  abena: TestClient,
  weighing_id: Text,
  price_id: Text,
}

pub fn January.new() -> January {
  move_clock(-(24h * 52))  // from 1 March
  (ama, esi) = (invited("Ama", :collector).0, invited("Esi", :supervisor).0)
  esi.send(Server.lists.add_usual())
  catalog = esi.send(Server.lists.all())
  team = Team { supervisor: esi, collector: ama, catalog, first_day: "2027-01-08" }
  January {
    team,
    ama,
    kofi: invited("Kofi", :collector).0,
    esi,
    yaw: invited("Yaw", :supervisor).0,
    abena: joined("Abena"),
    weighing_id: team.measure("Ho Maize tin = 2.5 kg", "2026-09-01"),
    price_id: team.price("Ho Maize tin", 20, "2026-09-01"),
  }
}
