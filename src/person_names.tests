// Who may change a person's name, and how two people of one name are told apart.
import calls { Edit }
import test_tabs { css }
import server/scenarios
import ./account
import ./january { January }
import ./main { play }
import ./measurements
import ./people { id_of }
import ./submissions
import ./tab_helpers { waiting }
import ./workings

with scenarios

test "only a supervisor can change their own name" {
  play(() => {
    January { ama, kofi, esi, abena, weighing_id, .. } = January()
    esi.send(Server.people.set_role(id_of(esi, "Ama"), :reader))
    for (person, name, wanted) in [
      (kofi, "Kofi", "Ama"),
      (abena, "Abena", "Ama"),
      (ama, "Ama", "Kofi"),
    ] {
      expect person.send(Server.account.rename(Edit.of(name, wanted))) fails e
        and e.message == "Only a supervisor can change a name."
      expect person.send(Server.account.me()).name == name
    }

    expect abena.send(Server.measurements.one(weighing_id)).collector == "Ama"
    _ = esi.send(Server.account.rename(Edit.of("Esi", "Esi Mensah")))
    expect esi.send(Server.account.me()).name == "Esi Mensah"
  })
}

test "only a supervisor can change a name by its id, even one's own" {
  play(() => {
    January { ama, kofi, esi, abena, .. } = January()
    renaming = Server.people.rename(id_of(esi, "Kofi"), Edit.of("Kofi", "Ama"))
    for person in [kofi, ama, abena] {
      expect person.send(renaming) fails e and e.kind is :forbidden
    }

    expect kofi.send(Server.account.me()).name == "Kofi"
    expect esi.send(Server.people.rename("nobody", Edit.of("Kofi", "Ama"))) fails e
      and e.kind is :not_found
  })
}

test "on the People screen a supervisor changes anyone's name, their own too" with test_tabs {
  play(() => {
    January { kofi, esi, .. } = January()
    tab = esi.open_tab("/people")
    for (email, name) in [("kofi@example.com", "Ama"), ("esi@example.com", "Esi Mensah")] {
      tab.click("Change {email}")
      expect tab.is_visible("Disable") == (name == "Ama")
      tab.click("Change name")
      tab.type("New name", name)
      tab.click("Save name")
    }

    expect tab.texts(css("tbody tr > :first-child"))
      == ["Abena", "Ama", "Ama", "Esi Mensah", "Supervisor", "Yaw"]
    expect kofi.send(Server.account.me()).name == "Ama"
  })
}

test "a supervisor doesn't undo a change of name that they haven't seen" {
  play(() => {
    January { kofi, esi, yaw, .. } = January()
    id = id_of(esi, "Kofi")
    _ = esi.send(Server.people.rename(id, Edit.of("Kofi", "Kofi Annan")))
    expect yaw.send(Server.people.rename(id, Edit.of("Kofi", "Kofi Addo"))) fails _
    expect kofi.send(Server.account.me()).name == "Kofi Annan"
  })
}

test "supervisors, and nobody else, tell two Amas apart by their addresses" with test_tabs {
  play(() => {
    January { team, ama, kofi, esi, yaw, abena, price_id, .. } = January()
    _ = esi.send(Server.people.rename(id_of(esi, "Kofi"), Edit.of("Kofi", "Ama")))
    for (collector, weight) in [(kofi, 9), (ama, 3)] {
      _ = team.by(collector).submit("Ho Maize tin = {weight} kg")
      expect not collector.post_call(Server.submissions.list()).contains("@example.com")
    }

    (office, field) = (yaw.open_tab(waiting), kofi.open_tab(waiting))
    expect field.texts(css(".submission hgroup p")) == ["Jan 8, 2027 · measured by Ama"]
    expect office.texts(css(".submission hgroup > *")) == [
      "Maize in Ho: 1 tin weighs 9 kg",
      "Jan 8, 2027 · measured by Ama (kofi@example.com)",
      "Maize in Ho: 1 tin weighs 3 kg",
      "Jan 8, 2027 · measured by Ama (ama@example.com)",
    ]

    office.click(css(".submission:last-child .primary"))
    office.click("Approve")
    for person in [abena, kofi, ama] {
      reply = person.post_call(Server.workings.of_price(price_id))
      expect reply.contains("weighs 9 kg") and reply.contains("weighs 3 kg")
      expect not reply.contains("@example.com")
    }
  })
}
