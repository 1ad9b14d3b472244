// The people and the lists that most scenes start from, and short ways to add records.
// In every test, Ama and Kofi collect, Esi and Yaw supervise, and Abena reads.
import calls { Edit, Seen }
import time
import extra/data_table { Query }
import server/scenarios { TestClient }
import ../share/catalog { Catalog }
import ../share/fingerprint
import ../share/records { Cost, Day, GoodDays, Observation, Quote, Reading, Subject, Thousandths }
import ./account { joined, signed_in }
import ./borrowing
import ./lists
import ./people { invited }
import ./price_list
import ./prices
import ./review
import ./seasons
import ./submissions { Unapproved }

// `collector` makes the records below, and `supervisor` decides. A record that's given no date is
// of `first_day`, on which the scene starts.
pub data Team {
  supervisor: TestClient,
  collector: TestClient,
  catalog: Catalog,
  first_day: Text = "2027-03-01",
}

// Ama collects.
pub fn Team.new() -> Team {
  supervisor = signed_in("supervisor")
  supervisor.send(Server.lists.add_usual())
  Team { catalog: supervisor.send(Server.lists.all()), supervisor, collector: collector("ama") }
}

// Has someone else make the records, as in `team.by(kofi).submit(…)`.
pub fn Team.by(self, person: TestClient) -> Team { Team { ..self, collector: person } }

pub fn collector(name: Str) -> TestClient { invited(name, :collector).0 }
pub fn reader() -> TestClient { joined("abena") }

pub fn day(text: Str) -> Day { time.Date.parse(text) else panic("that isn't a date") }

// What an approval sends, to say what was on the screen.
pub fn as_read(observation: Observation, remark_count: Int = 0) -> Seen<Reading> {
  Seen.of(Reading { observation, remark_count })
}

// What an approval of all that agree sends, from a screen with these on it.
pub fn as_shown(listed: [Unapproved]) -> Seen<Text> {
  readings = listed.filter(it => it.agrees).map(it => {
    (it.id, Reading { observation: it.observation, remark_count: it.remarks.size })
  })

  Seen.of(fingerprint.of(readings))
}

// The same, from the supervisor's screen as it is now.
pub fn Team.shown(self) -> Seen<Text> { as_shown(@supervisor.send(Server.submissions.list())) }

// The id of a market, a crop or a measure.
pub fn Team.id(self, name: Str) -> Text {
  entries = @catalog.markets + @catalog.crops + @catalog.measures
  copy (entries.first_where(entry => entry.name == name) else panic("that isn't listed")).id
}

// Reads words such as "Tamale Maize tin".
pub fn Team.subject(self, words: Str) -> Subject {
  ids = words.split(' ').list().map(name => @id(name))
  Subject { market_id: ids[0], crop_id: ids[1], measure_id: ids[2] }
}

pub fn Team.quote(self, subject: Str, cost: Cost, date: Str? = none) -> Quote {
  Quote { subject: @subject(subject), cost, day: day(date else @first_day) }
}

// Has the collector record a price, and returns its id.
pub fn Team.price(self, subject: Str, cost: Cost, date: Str? = none) -> Text {
  @collector.send(Server.prices.record(@quote(subject, cost, date)))
}

// What the table of prices says of each, as in "8.33 Local".
pub fn Team.per_kg_of(self, price_ids: [Text]) -> List<Text> {
  rows = @collector.send(Server.price_list.page(Query {})).rows
  price_ids.map(id => {
    row = rows.first_where(it => it.id == id) else panic("that price isn't listed")
    if row.rate is some(rate) { "{rate.per_kg} {row.mark.label}" } else { "{row.mark.label}" }
  })
}

// Reads words such as "Tamale Maize tin = 2.5 kg" or "Tamale Maize sack = 40 tin".
pub fn Team.observation(self, words: Str, date: Str? = none) -> Observation {
  (subject, some(quantity)) = words.cut_text(" = ") else panic("there's no =")
  (amount, some(unit)) = quantity.cut(' ') else panic("there's no unit")
  Observation {
    subject: @subject(subject),
    amount: Thousandths.read(amount) else panic("that isn't an amount"),
    unit: if unit == "kg" { :kilogram } else { :measure(@id(unit)) },
    day: day(date else @first_day),
  }
}

// Has the collector send in a measurement, and returns its id.
pub fn Team.submit(self, words: Str, date: Str? = none) -> Text {
  @collector.send(Server.submissions.submit(@observation(words, date)))
}

// The same, and the supervisor approves it.
pub fn Team.measure(self, words: Str, date: Str? = none) -> Text {
  id = @submit(words, date)
  @supervisor.send(Server.review.approve(id, as_read(@observation(words, date))))
  id
}

pub fn Team.let_borrow(self, borrower: Str, lender: Str) {
  @supervisor.send(Server.borrowing.allow(@id(borrower), @id(lender)))
}

// Reads words such as "Tomato heap".
pub fn Team.crop_and_measure(self, words: Str) -> (Text, Text) {
  (crop, some(measure)) = words.cut(' ') else panic("there's no measure")
  (@id(crop), @id(measure))
}

pub fn Team.make_seasonal(self, words: Str, good_days: GoodDays) {
  (crop_id, measure_id) = @crop_and_measure(words)
  @supervisor.send(Server.seasons.add(crop_id, measure_id, good_days))
}

pub fn Team.change_season(self, words: Str, from: GoodDays, to: GoodDays) {
  (crop_id, measure_id) = @crop_and_measure(words)
  _ = @supervisor.send(Server.seasons.change(crop_id, measure_id, Edit.of(from, to)))
}

// `good_days` is what the setting says now.
pub fn Team.end_season(self, words: Str, good_days: GoodDays) {
  (crop_id, measure_id) = @crop_and_measure(words)
  @supervisor.send(Server.seasons.remove(crop_id, measure_id, Seen.of(good_days)))
}
