import test_tabs { open_tab }
import server/scenarios { TestClient, anonymous, checkpoint }
import ./account { email_of, mailed_code, signed_in }
import ./main { play }
import ./people
import ./reset
import ./roles { Role }

// Returns someone whom the supervisor has invited, and their account's id.
pub fn invited(name: Str, role: Role = :reader) -> (TestClient, Text) {
  (supervisor, since) = (signed_in("supervisor"), checkpoint())
  supervisor.send(Server.people.invite(name, email_of(name), role))
  anonymous().send(Server.reset.set_password(mailed_code(name, since), "a-password"))
  (signed_in(name), id_of(supervisor, name))
}

pub fn id_of(staff: TestClient, name: Str) -> Text {
  everyone = staff.send(Server.people.list())
  copy (everyone.first_where(it => it.email == email_of(name)) else panic("not listed")).id
}

test "a supervisor invites a collector, demotes them, and disables them" with scenarios, test_tabs {
  play(() => {
    (office, since) = (signed_in("supervisor").open_tab("/account"), checkpoint())
    office.click("People")
    office.type("Their name", "ama")
    office.type("Their email", "ama@example.com")
    office.type("Their role", "collector")
    office.click("Invite")
    anonymous().send(Server.reset.set_password(mailed_code("ama", since), "a-password"))

    ama = signed_in("ama")
    expect ama.send(Server.account.me()).may_record
    office.click("Change ama@example.com")
    office.click("Make reader")
    expect not ama.send(Server.account.me()).may_record
    office.click("Change ama@example.com")
    office.click("Disable")
    expect ama.send(Server.account.me()) fails e and e.kind is :signed_out
  })
}

test "a collector can't see the accounts, invite anyone or give a role" with scenarios {
  play(() => {
    ((ama, _), (_, abena_id)) = (invited("ama", :collector), invited("abena"))
    expect ama.send(Server.people.list()) fails e and e.kind is :forbidden
    for call in [
      Server.people.invite("esi", "esi@example.com", :reader),
      Server.people.set_role(abena_id, :collector),
      Server.people.set_disabled(abena_id, true),
    ] {
      expect ama.send(call) fails e and e.kind is :forbidden
    }
  })
}

test "a supervisor can disable another, even the first, but not themselves" with scenarios {
  play(() => {
    ((esi, esi_id), first) = (invited("esi", :supervisor), signed_in("supervisor"))
    esi.send(Server.people.set_disabled(id_of(esi, "supervisor"), true))
    expect first.send(Server.people.list()) fails e and e.kind is :signed_out
    expect esi.send(Server.people.set_disabled(esi_id, true)) fails e and e.kind is :forbidden
  })
}
