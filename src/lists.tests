import test_tabs { css }
import server/scenarios { anonymous }
import ./account { signed_in }
import ./january { January }
import ./main { play }
import ./people { invited }
import ./renames

with scenarios

test "a supervisor adds to a list, which is kept in order and has no name twice" with test_tabs {
  play(() => {
    tab = signed_in("supervisor").open_tab("/lists")
    for name in ["Yam", " local   rice ", "Maize", "LOCAL RICE"] {
      tab.type("New crop", name)
      tab.click("Add crop")
    }

    expect tab.texts(css(".crop-list li p")) == ["local rice", "Maize", "Yam"]
    expect tab.is_visible("There's already a crop called local rice.")
    expect tab.is_visible("There are no markets yet.")
  })
}

test "a collector can only read the lists, and a visitor can't do that" with test_tabs {
  play(() => {
    (ama, _) = invited("ama", :collector)
    expect not ama.open_tab("/lists").is_visible("Add crop")
    expect ama.send(Server.lists.add(:crop, "Yam")) fails e
      and e.message == "Only a supervisor can change the lists."
    expect anonymous().send(Server.lists.all()) fails e and e.kind is :signed_out
  })
}

test "the usual names fill only the lists that are empty" with test_tabs {
  play(() => {
    supervisor = signed_in("supervisor")
    supervisor.send(Server.lists.add(:crop, "Fonio"))
    tab = supervisor.open_tab("/lists")
    tab.click("Start with Ghana's usual ones")
    expect tab.texts(css(".crop-list li p")) == ["Fonio"]
    expect tab.is_visible("Techiman") and tab.is_visible("olonka")
    expect not tab.is_visible("Start with Ghana's usual ones")
  })
}

test "a supervisor renames an entry, but not to another's name, and removes it" with test_tabs {
  play(() => {
    supervisor = signed_in("supervisor")
    supervisor.send(Server.lists.add(:crop, "Gari"))
    supervisor.send(Server.lists.add(:crop, "maize"))
    tab = supervisor.open_tab("/lists")
    tab.click("Rename maize")
    tab.type("Name", "gari")
    tab.click("Save")
    expect tab.is_visible("There's already a crop called Gari.")
    tab.type("Name", "Maize")
    tab.click("Save")
    tab.click("Remove Gari")
    expect tab.texts(css(".crop-list li p")) == ["Maize"]
  })
}

test "a crop can't be listed again with other spacing" {
  play(() => {
    supervisor = signed_in("supervisor")
    supervisor.send(Server.lists.add(:crop, "Sweet potato"))
    name: Name = each("Sweetpotato", "Sweet\u{a0}potato", "Sweet potato\u{200b}")
    expect supervisor.send(Server.lists.add(:crop, name)) fails e
      and e.message == "There's already a crop called Sweet potato."
  })
}

test "a blank or a control character doesn't make a new name, or a name at all" {
  play(() => {
    January { team, esi, .. } = January()
    names: [Name] = ["Maize\u{2800}", "Maize\u{1}", "Maize\u{7f}"]
    for name in names {
      refusal = "There's already a crop called Maize."
      expect esi.send(Server.lists.add(:crop, name)) fails e and e.message == refusal
      expect esi.send(Server.lists.rename(team.id("Rice"), Edit.of("Rice", name))) fails e
        and e.message == refusal
    }

    expect esi.send(Server.lists.add(:market, "\u{2800}")) fails e and e.message == "Enter a name."
    expect esi.send(Server.lists.all()) == team.catalog
    expect esi.send(Server.renames.by_entry()).all((_, history) => history.is_empty())

    esi.send(Server.lists.add(:measure, "Ɔlɔnka"))
    expect esi.send(Server.lists.all()).measures.any(it => it.name == "Ɔlɔnka")
  })
}

// All that's assigned and isn't printable, all that Unicode says to ignore, and the symbols that
// are drawn as nothing.
fn blanks() -> List<Char> {
  List.filled_by(0x110000, code => Char.of(code)).filter_map(char => char).filter(char => {
    is_in_use = unicode.category(char) is not :unassigned | :private_use
    (is_in_use and not unicode.is_printable(char))
      or unicode.is_default_ignorable(char)
      or " \u{2800}\u{fffc}\u{1d159}".contains("{char}")
  })
}

test "no name is made of blanks alone" {
  for blank in blanks() {
    if Name.of("{blank} {blank}") is some(name) {
      expect check_name(State {}, "first", :crop, tidied(name)) fails _
    }
  }
}

test "no space or invisible character makes a new name, wherever it is, and a letter does" {
  var db = State {}
  db.listings.insert("first", Listing { kind: :crop, name: "Kontomire" })
  (before, after) = each(("", "kontomire"), ("KONTO", "mire"), ("Kontomire", ""))
  for blank in blanks() {
    name: Name = "{before}{blank}{after}"
    expect check_name(db, "second", :crop, tidied(name)) fails _
    check_name(db, "first", :crop, tidied(name))
    check_name(db, "second", :market, tidied(name))
  }

  for letter in "aɛɔé2\u{2801}".chars {
    name: Name = "{before}{letter}{after}"
    expect tidied(name) == name
    check_name(db, "second", :crop, name)
  }
}
