import calls { Seen }
import test_tabs { css }
import server/scenarios
import ./main { play }
import ./team { Team }

with scenarios

test "a supervisor picks a market's lenders, which doesn't let them borrow back" with test_tabs {
  play(() => {
    team = Team()
    tab = team.supervisor.open_tab("/borrowing")
    for lender in ["Tamale", "Makola"] {
      tab.type("Ho may borrow from", lender)
      tab.click(css("[role=option]", text: lender))
    }

    tab.click("Remove: Makola")
    shown = team.collector.open_tab("/borrowing")
    expect shown.texts(css("dt"))[1].starts_with("Ho") and shown.texts(css("dd"))[1] == "Tamale"
    expect shown.texts(css("dd")).count(it => it == "No other market") == 7
  })
}

test "only a supervisor decides, and only between two different markets" {
  play(() => {
    team = Team()
    (ho, wa) = (team.id("Ho"), team.id("Wa"))
    for call in [Server.borrowing.allow(ho, wa), Server.borrowing.stop(ho, wa)] {
      expect team.collector.send(call) fails e and e.kind is :forbidden
    }

    expect team.let_borrow("Ho", "Ho") fails e and e.message == "A market can't borrow from itself."
    expect team.let_borrow("Ho", "Maize") fails e and e.kind is :invalid
  })
}

test "a market that borrows or lends stays on the list" {
  play(() => {
    team = Team()
    team.let_borrow("Ho", "Wa")
    for name in ["Ho", "Wa"] {
      removing = Server.lists.remove(Seen.of(Entry { id: team.id(name), name }))
      expect team.supervisor.send(removing) fails e and e.message.contains("is in use")
    }
  })
}
