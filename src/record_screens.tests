import test_tabs { BrowserTab, css }
import server/scenarios { wait }
import ./account { sign_in_by_form }
import ./main { play }
import ./team { Team, collector, reader }

with scenarios, test_tabs

fn choose(tab: BrowserTab, market: Str, crop: Str, measure: Str) {
  tab.type("Market", market)
  tab.type("Crop", crop)
  tab.type("Measure", measure)
}

fn record_price(tab: BrowserTab, cost: Str) {
  tab.type("Price of one, in cedis", cost)
  tab.click("Record price")
}

test "a collector records one price after another, and sees each per kilogram" {
  play(() => {
    team = Team()
    _ = team.measure("Tamale Maize tin = 2.5 kg")
    _ = team.by(team.supervisor).price("Wa Rice cup", 9)
    tab = team.collector.open_tab("/record")
    expect tab.value("Day") == "2027-03-01"
    choose(tab, "Tamale", "Maize", "tin")
    tab.type("Day", "2027-02-27")
    record_price(tab, "15.50")
    expect tab.value("Price of one, in cedis") == ""

    tab.type("Crop", "Gari")
    record_price(tab, "30")
    expect tab.texts(css(".latest a")) == ["Gari in Tamale", "Maize in Tamale"]
    expect tab.texts(css(".latest small"))
      == ["GH₵30.00 per tin · Feb 27", "GH₵15.50 per tin · Feb 27"]
    expect tab.texts(css(".latest strong")) == ["GH₵6.20/kg"]
    expect tab.texts(css(".latest .badge")) == ["Missing", "Local"]
  })
}

test "a mistake in a price is explained, and what was typed stays" {
  play(() => {
    tab = Team().collector.open_tab("/record")
    choose(tab, "Tamale", "Maize", "tin")
    record_price(tab, "0")
    expect tab.is_visible("Enter a price from 0.01 to 1,000,000 cedis.")
    tab.type("Day", "2027-03-02")
    record_price(tab, "15")
    expect tab.is_visible("That day hasn't come yet.")
    expect tab.value("Price of one, in cedis") == "15" and tab.count(css(".latest li")) == 0
  })
}

test "a price is recorded once, whatever the network does" {
  play(() => {
    tab = Team().collector.open_tab("/record")
    choose(tab, "Tamale", "Maize", "tin")
    tab.set_network(each(:lost_request(1), :lost_reply(1), :repeat(5s)))
    record_price(tab, "15")
    wait(45s)
    expect tab.count(css(".latest li")) == 1
  })
}

test "a form that's left open overnight starts afresh, on the new day" {
  play(() => {
    tab = Team().collector.open_tab("/record")
    choose(tab, "Tamale", "Maize", "tin")
    record_price(tab, "15")
    put_away(tab, 16h)
    expect tab.value("Day") == "2027-03-02" and tab.value("Market") == ""
  })
}

test "a reader is told how to become a collector" {
  play(() => {
    tab = reader().open_tab("/record")
    expect tab.is_visible("Ask a supervisor to make you a collector first.")
    expect not tab.is_visible("Record price")
  })
}

test "a collector follows a missing weight to a form that's filled in, and sends it" {
  play(() => {
    team = Team()
    tab = team.collector.open_tab("/prices/{team.price("Ho Tomato heap", 10)}")
    tab.click("Record a weighing")
    tab.type("Kilograms, without the container", "0.65")
    tab.click("Send for approval")
    expect tab.texts(css(".latest a, .latest small, .latest .badge"))
      == ["Tomato in Ho", "1 heap weighs 0.65 kg", "Waiting"]

    tab.type("Kilograms, without the container", "0.7")
    tab.click("Send for approval")
    expect tab.texts(css(".latest a")) == ["Tomato in Ho", "Tomato in Ho"]
  })
}

test "a count needs two different measures" {
  play(() => {
    tab = Team().collector.open_tab("/record")
    tab.click("A measurement")
    choose(tab, "Tamale", "Maize", "sack")
    tab.type("What you did", "measure")
    tab.type("How many fill it", "40")
    tab.type("Of which measure", "sack")
    tab.click("Send for approval")
    expect tab.is_visible("Choose two different measures.")
    tab.type("Of which measure", "tin")
    tab.click("Send for approval")
    expect tab.texts(css(".latest small")) == ["1 sack holds 40 tins"]
  })
}

// ## Unsent work

test "a weighing that's been typed is still there after a look at the other tab" {
  play(() => {
    tab = Team().collector.open_tab("/record/measurement")
    choose(tab, "Tamale", "Maize", "tin")
    tab.type("Kilograms, without the container", "2.5")
    tab.click("A price")
    tab.click("A measurement")
    expect tab.value("Kilograms, without the container") == "2.5"
  })
}

table Form    | tab: Str        | address: Str          | figure: Str                        | button: Str {
  price       | "A price"       | "/record"             | "Price of one, in cedis"           | "Record price"
  measurement | "A measurement" | "/record/measurement" | "Kilograms, without the container" | "Send for approval"
}

fn Form.other(self) -> Form {
  if self is :price { :measurement } else { :price }
}

fn Form.send(self, tab: BrowserTab, figure: Str) {
  tab.type(@figure, figure)
  tab.click(@button)
}

fn Form.entries(self, tab: BrowserTab) -> List<Text> {
  ["Market", "Day", "Crop", "Measure", @figure, "Note"].map(label => tab.value(label))
}

// Sends one record for an earlier day, so that the next form starts from a visit.
fn Form.open_on_a_visit(self, team: Team) -> BrowserTab {
  tab = team.collector.open_tab(@address)
  choose(tab, "Tamale", "Maize", "tin")
  tab.type("Day", "2027-02-20")
  @send(tab, "3")
  tab
}

type Interruption = other_tab | other_screen | other_record | reload | closed_tab

test "whatever interrupts a record, it comes back whole, with its own crop and day" {
  set_time_limit(2m)
  play(() => {
    (team, form) = (Team(), each(Form.all))
    var tab = form.open_on_a_visit(team)
    tab.type(form.figure, "2.5")
    tab.type("Note", "Heaped")
    typed = form.entries(tab)

    match each(Interruption.all) {
      :other_tab => tab.click(form.other().tab)
      :other_screen => {
        tab.click("Prices")
        tab.click("Record")
      }
      :other_record => {
        tab.click(form.other().tab)
        tab.type("Crop", "Gari")
        form.other().send(tab, "30")
      }
      :reload => tab.reload()
      :closed_tab => {
        tab.close()
        tab = team.collector.open_tab("/record")
      }
    }

    tab.click(form.tab)
    if tab.is_visible("Continue here") { tab.click("Continue here") }
    expect form.entries(tab) == typed

    // Once it's sent, it isn't offered again.
    tab.click(form.button)
    tab.reload()
    expect tab.count(css(".latest li")) == 2
    expect tab.value(form.figure) == "" and not tab.is_visible("Continue here")
  })
}

fn change_to(tab: BrowserTab, name: Str) {
  tab.click("Settings")
  tab.click("Sign out")
  sign_in_by_form(tab, name, "a-password")
  tab.visit("/record/measurement")
}

test "on a shared phone, an unsent record is only shown to whoever typed it" {
  play(() => {
    (tab, _) = (Team().collector.open_tab("/record/measurement"), collector("kofi"))
    tab.type("Note", "Heaped")
    change_to(tab, "kofi")
    expect tab.value("Note") == "" and not tab.screen().contains("Heaped")
    change_to(tab, "ama")
    expect tab.value("Note") == "Heaped"
  })
}

// ## A new day

fn put_away(tab: BrowserTab, time: Duration) {
  tab.hide()
  wait(time)
  tab.show()
  wait(15s)
}

test "a price isn't put under yesterday because its crop was chosen then" {
  set_time_limit(2m)
  play(() => {
    tab = Team().collector.open_tab("/record")
    tab.type("Crop", "Gari")
    put_away(tab, 16h)
    choose(tab, "Wa", "Rice", "cup")
    record_price(tab, "9")
    expect tab.texts(css(".latest small")) == ["GH₵9.00 per cup · Mar 2"]
  })
}

test "on a new day a form starts afresh, whatever was left in it, and offers that back" {
  set_time_limit(2m)
  play(() => {
    (team, form) = (Team(), each(Form.all))
    wait(14h + 55m)  // Until just before midnight. Hours pass much sooner with no tab open.
    tab = form.open_on_a_visit(team)
    (label, text) = each(("Crop", "Gari"), ("Day", "2027-02-21"), (form.figure, "2.5"))
    tab.type(label, text)
    typed = form.entries(tab)

    put_away(tab, 10m)
    if each(false, true) { tab.reload() }
    expect form.entries(tab) == ["", "2027-03-02", "", "", "", ""]
    tab.click("Continue here")
    expect form.entries(tab) == typed
  })
}
