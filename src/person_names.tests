// Who may change a person's name, and how two people of one name are told apart.
import calls { Edit }
import server/scenarios
import ./account
import ./january { January }
import ./main { play }
import ./measurements
import ./people { id_of }

with scenarios

test "only a supervisor can change their own name" {
  play(() => {
    January { ama, kofi, esi, abena, weighing_id, .. } = January()
    esi.send(Server.people.set_role(id_of(esi, "Ama"), :reader))
    for (person, name, wanted) in [
      (kofi, "Kofi", "Ama"),
      (abena, "Abena", "Ama"),
      (ama, "Ama", "Kofi"),
    ] {
      expect person.send(Server.account.rename(Edit.of(name, wanted))) fails e
        and e.message == "Only a supervisor can change a name."
      expect person.send(Server.account.me()).name == name
    }

    expect abena.send(Server.measurements.one(weighing_id)).collector == "Ama"
    _ = esi.send(Server.account.rename(Edit.of("Esi", "Esi Mensah")))
    expect esi.send(Server.account.me()).name == "Esi Mensah"
  })
}
