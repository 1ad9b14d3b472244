import test_tabs { css }
import server/scenarios { anonymous }
import ./account { signed_in }
import ./main { play }
import ./people { invited }

with scenarios

test "a supervisor adds to a list, which is kept in order and has no name twice" with test_tabs {
  play(() => {
    tab = signed_in("supervisor").open_tab("/")
    for name in ["Yam", " local   rice ", "Maize", "LOCAL RICE"] {
      tab.type("New crop", name)
      tab.click("Add crop")
    }

    expect tab.texts(css(".crop-list li p")) == ["local rice", "Maize", "Yam"]
    expect tab.is_visible("There's already a crop called local rice.")
    expect tab.is_visible("There are no markets yet.")
  })
}

test "a collector can only read the lists, and a visitor can't do that" with test_tabs {
  play(() => {
    (ama, _) = invited("ama", :collector)
    expect not ama.open_tab("/").is_visible("Add crop")
    expect ama.send(Server.lists.add(:crop, "Yam")) fails e
      and e.message == "Only a supervisor can change the lists."
    expect anonymous().send(Server.lists.all()) fails e and e.kind is :signed_out
  })
}
