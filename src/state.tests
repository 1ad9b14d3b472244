// These tests break each rule in `State.rules` on purpose. The mutations never do, so nothing else
// would notice if a rule were weakened or removed.

import ../share/records { Amount }

// Esi supervises, Ama and Kofi collect, and anyone else reads.
table role_of(user_id: Str) -> Role {
  "esi"           => :supervisor
  "ama" or "kofi" => :collector
  else            => :reader
}

fn sample_state() -> State {
  var sample = State {}
  for id in ["tamale", "makola"] {
    sample.listings.insert(id, Listing { kind: :market, name: id })
  }

  for id in ["maize", "gari"] {
    sample.listings.insert(id, Listing { kind: :crop, name: id })
  }

  for id in ["tin", "sack"] {
    sample.listings.insert(id, Listing { kind: :measure, name: id })
  }

  sample.prices.insert("price", price_by("ama"))
  sample.submissions.insert("waiting", sent_by("ama", weighing(2.5)))
  sample.submissions.insert("sent back", sent_back(weighing(2.5)))
  sample.measurements.insert("approved", approved_by("esi"))
  sample.measurements.insert("retired", retired_by("esi"))
  sample
}

const today = time.Date { year: 2027, month: 3, day: 1 }
const tomorrow = time.Date { year: 2027, month: 3, day: 2 }

fn tin_of(crop_id: Str) -> Subject { Subject { market_id: "tamale", crop_id, measure_id: "tin" } }

fn price_by(collector_id: Str, crop_id: Str = "maize", day: time.Date = today) -> Price {
  Price { collector_id, quote: Quote { subject: tin_of(crop_id), cost: 15, day } }
}

fn weighing(amount: Amount, crop_id: Str = "maize", day: time.Date = today) -> Observation {
  Observation { subject: tin_of(crop_id), amount, unit: :kilogram, day }
}

fn sent_by(collector_id: Str, observation: Observation) -> Private<Submission> {
  Private(collector_id, Submission { observation })
}

fn objection_by(supervisor_id: Str) -> Objection {
  Objection { supervisor_id, at: Moment.epoch(), reason: "Too light" }
}

fn sent_back(observation: Observation) -> Private<Submission> {
  Private("ama", Submission { observation, sent_back: objection_by("esi") })
}

fn approved_by(approver_id: Str, amount: Amount = 2.5, collector_id: Str = "ama") -> Measurement {
  Measurement {
    collector_id,
    observation: weighing(amount),
    approver_id,
    approved_at: Moment.epoch(),
  }
}

fn retired_by(user_id: Str, amount: Amount = 2.5) -> Measurement {
  Measurement { ..approved_by("esi", amount), retired: objection_by(user_id) }
}

// Returns whether the rules let `user_id` make this edit to the sample.
fn is_allowed(user_id: Str, make_edit: fn(edit State)) -> Bool {
  before = sample_state()
  var after = copy before
  var tx = saved_state.fake_tx(user_id, today.start_of_day(), role_of(user_id).rank())
  make_edit(edit after)
  saved_state.run_rules(before, after, edit tx)
  tx.broken_rule is none
}

test "only a supervisor sets someone else's name" {
  expect is_allowed(each("ama", "esi"), db => db.names.put("ama", "Ama"))
  expect not is_allowed("kofi", db => db.names.put("ama", "Ama"))
}

test "only a supervisor changes the lists" {
  user_id = each("esi", "ama", "yaw")
  yam = Listing { kind: :crop, name: "Yam" }
  expect is_allowed(user_id, db => db.listings.put("yam", yam)) == (user_id == "esi")
  expect is_allowed(user_id, db => db.listings.put("gari", yam)) == (user_id == "esi")
  expect is_allowed(user_id, db => db.listings.remove("gari")) == (user_id == "esi")
}

test "only its collector writes a price" {
  user_id = each("esi", "ama", "kofi", "yaw")
  expect is_allowed(user_id, db => db.prices.put("new", price_by(user_id))) == (user_id != "yaw")
  for id in ["new", "price"] {
    expect is_allowed(user_id, db => db.prices.put(id, price_by("ama", "gari")))
      == (user_id == "ama")
  }

  expect not is_allowed(user_id, db => db.prices.put("price", price_by("kofi")))
}

test "only its collector or a supervisor deletes a price" {
  user_id = each("esi", "ama", "kofi", "yaw")
  expect is_allowed(user_id, db => db.prices.remove("price")) == (user_id is "ama" | "esi")
}

test "a price is for a day that has come, and for a crop that stays listed" {
  expect not is_allowed("ama", db => db.prices.put("new", price_by("ama", day: tomorrow)))
  expect not is_allowed("ama", db => db.prices.put("new", price_by("ama", each("yam", "sack"))))
  expect not is_allowed("esi", db => db.listings.remove("maize"))
  expect not is_allowed("esi", db => db.listings.put("maize", Listing { kind: :market, name: "M" }))
}

test "only its collector changes an unapproved measurement" {
  (user_id, id) = (each("esi", "ama", "kofi", "yaw"), each("new", "waiting"))
  is_ama = user_id == "ama"
  expect is_allowed(user_id, db => db.submissions.put(id, sent_by("ama", weighing(3)))) == is_ama
  expect is_allowed(user_id, db => db.submissions.remove("waiting")) == is_ama
  expect not is_allowed(user_id, db => db.submissions.put(id, sent_by("yaw", weighing(2.5))))
}

test "a measurement is for a day that has come, and for a listed crop" {
  observation = each(weighing(3, day: tomorrow), weighing(3, "yam"))
  expect not is_allowed("ama", db => db.submissions.put("new", sent_by("ama", observation)))
}

test "a supervisor can send a measurement back, but not with other figures" {
  expect is_allowed("esi", db => db.submissions.put("waiting", sent_back(weighing(2.5))))
  expect not is_allowed("esi", db => db.submissions.put("waiting", sent_back(weighing(3))))
  expect not is_allowed("kofi", db => db.submissions.put("waiting", sent_back(weighing(2.5))))
}

test "a supervisor can discard a measurement once it has been sent back" {
  expect is_allowed("esi", db => db.submissions.remove("sent back"))
  expect not is_allowed("kofi", db => db.submissions.remove("sent back"))
}

fn may_approve(user_id: Str, id: Str, approved: Measurement) -> Bool {
  is_allowed(user_id, db => {
    db.submissions.remove(id)
    db.measurements.put(id, approved)
  })
}

test "a measurement is approved by a supervisor, just as its collector sent it" {
  expect may_approve("esi", "waiting", approved_by("esi"))
  expect not may_approve("ama", "waiting", approved_by(each("ama", "esi")))
  expect not may_approve("esi", "waiting", approved_by("kofi"))
  expect not may_approve("esi", "waiting", approved_by("esi", amount: 3))
  expect not may_approve("esi", "waiting", approved_by("esi", collector_id: "kofi"))
  expect not may_approve("esi", each("sent back", "never sent"), approved_by("esi"))
}

test "an approved measurement never changes, except that a supervisor can retire it" {
  user_id = each("esi", "ama")
  expect is_allowed(user_id, db => db.measurements.put("approved", retired_by(user_id)))
    == (user_id == "esi")
  expect not is_allowed(user_id, db => db.measurements.put("approved", approved_by("esi", 3)))
  expect not is_allowed(user_id, db => db.measurements.put("approved", retired_by(user_id, 3)))
  expect not is_allowed(user_id, db => db.measurements.put("retired", approved_by("esi")))
  expect not is_allowed(user_id, db => db.measurements.remove("approved"))
}

test "only a supervisor says who borrows" {
  user_id = each("esi", "ama")
  permission = Permission { supervisor_id: "esi", since: Moment.epoch() }
  expect is_allowed(user_id, db => db.borrowings.put(("makola", "tamale"), permission))
    == (user_id == "esi")
}
