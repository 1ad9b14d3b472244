// Three months of made-up work, for trying the screens with a realistic amount on them.
import calls { Seen }
import test_tabs { css }
import server/scenarios
import ../share/records { Cedis }
import ./account
import ./main { play }
import ./people { id_of }
import ./review
import ./team { Team, day, reader }

const findings: [Str] = [
  "Tamale Maize bowl = 2.5 kg", "Tamale Maize bowl = 2.62 kg", "Tamale Maize sack = 40 bowl",
  "Techiman Maize tin = 3.1 kg", "Techiman Maize tin = 2.95 kg", "Techiman Maize tin = 3.04 kg",
  "Kejetia Maize sack = 36 tin", "Makola Maize olonka = 2.7 kg", "Makola Gari olonka = 2.1 kg",
  "Ho Gari olonka = 6 cup", "Ho Gari cup = 0.38 kg", "Makola Tomato heap = 0.55 kg",
  "Techiman Tomato crate = 52 kg", "Tamale Cowpea bowl = 2.7 kg", "Makola Cowpea olonka = 2.8 kg",
]

// What each cost at the start, in cedis.
const opening_prices: [(Str, Int)] = [
  ("Tamale Maize sack", 480), ("Tamale Maize bowl", 13), ("Techiman Maize tin", 17),
  ("Kejetia Maize sack", 720), ("Makola Maize olonka", 22), ("Bolgatanga Maize bowl", 15),
  ("Ho Maize tin", 20), ("Makola Gari olonka", 32), ("Ho Gari olonka", 26),
  ("Mankessim Gari olonka", 27), ("Makola Tomato heap", 12), ("Techiman Tomato crate", 650),
  ("Kejetia Tomato crate", 820), ("Wa Tomato basket", 90), ("Tamale Cowpea bowl", 38),
  ("Bolgatanga Cowpea bowl", 41), ("Makola Cowpea olonka", 58),
]

pub fn busy_team() -> Team {
  team = Team()
  ama_id = id_of(team.supervisor, "ama")
  _ = team.supervisor.send(Server.people.rename(ama_id, calls.Edit.of("ama", "Ama Owusu")))
  _ = team.supervisor.send(Server.account.rename(calls.Edit.of("Supervisor", "Esi Mensah")))
  team.let_borrow("Kejetia", "Techiman")
  team.let_borrow("Bolgatanga", "Tamale")
  for index, words in findings { _ = team.measure(words, "2026-12-{10 + index}") }

  for week in 0..12 { add_prices(team, week) }

  _ = (team.submit("Mankessim Gari olonka = 2.2 kg"), team.submit("Techiman Maize tin = 4.1 kg"))
  slip = "Ho Maize tin = 28 kg"
  seen = Seen.of(team.observation(slip))
  team.supervisor.send(Server.review.send_back(team.submit(slip), seen, "Did you mean 2.8 kg?"))
  team
}

// Prices creep up, with a wobble.
fn add_prices(team: Team, week: Int) {
  for index, (subject, opening) in opening_prices {
    date = day("2026-12-07").plus_days(week * 7 + Int(subject[2]) % 6) else never
    percent = 100 + week * (1 + index % 3) + (week * week + index) % 5
    _ = team.price(subject, Cedis(opening * percent / 100), "{date}")
  }
}

const addresses: [Str] = [
  "/prices", "/measurements", "/measurements/waiting", "/measurements/missing", "/record",
  "/record/measurement", "/lists", "/borrowing", "/seasons", "/account",
]

test "every screen opens for each kind of person" with scenarios, test_tabs {
  set_time_limit(2m)
  play(() => {
    team = busy_team()
    for person in [copy team.supervisor, copy team.collector, reader()] {
      tab = person.open_tab("/")
      expect tab.texts(css(".crop h2")) == ["Cowpea", "Gari", "Maize", "Tomato"]
      for address in addresses {
        tab.visit(address)
        expect tab.count(css(".shell h1")) == 1
      }
    }
  })
}

// A button or a link shows its tooltip when it has the focus. A chart's point can't take that.
const hover_only = "[data-tip]:not(button, a, .series circle)"

test "whatever a tooltip says can be read with a keyboard" with scenarios, test_tabs {
  set_time_limit(2m)
  play(() => {
    team = busy_team()
    tab = team.supervisor.open_tab("/")
    for address in addresses {
      tab.visit(address)
      expect tab.count(css(hover_only)) == 0
    }

    tab.visit("/crops/{team.id("Maize")}")
    expect tab.count(css(hover_only)) == 0 and tab.count(css(".legend button")) == 5
    for market in tab.texts(css(".legend button")) {
      tab.press_in(css(".legend button", text: market), "enter")
      points = ".series:not(.faded) circle"
      tips = List.filled_by(tab.count(css(points)), i => {
        tab.attribute(css("{points}:nth-of-type({i + 1})"), "data-tip") else ""
      })

      rows =
        tab.texts(css("tbody tr > *")).chunks(3).map(row => Text("{market}, {row[0]}: {row[1]}"))
      expect rows == tips.reversed()
    }
  })
}
