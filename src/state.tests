// These tests break each rule in `State.rules` on purpose. The mutations never do, so nothing else
// would notice if a rule were weakened or removed.

import ../share/records { Amount }

// Esi and Yaw supervise, Ama and Kofi collect, and anyone else reads.
table role_of(user_id: Str) -> Role {
  "esi" or "yaw"  => :supervisor
  "ama" or "kofi" => :collector
  else            => :reader
}

fn sample_state() -> State {
  var sample = State {}
  for id in ["esi", "kofi", "abena"] { sample.names.insert(id, id) }

  for id in ["tamale", "makola", "wa"] {
    sample.listings.insert(id, Listing { kind: :market, name: id })
  }

  for id in ["maize", "gari"] {
    sample.listings.insert(id, Listing { kind: :crop, name: id })
  }

  for id in ["tin", "sack"] {
    sample.listings.insert(id, Listing { kind: :measure, name: id })
  }

  sample.listings.insert("millet", millet_after([corn_to_millet]))
  sample.prices.insert("price", price_by("ama"))
  sample.submissions.insert("waiting", sent_by("ama", weighing(2.5)))
  sample.submissions.insert("sent back", sent_back(objection_by("esi")))
  sample.submissions.insert("sent again", after_rounds([round_by("yaw")]))
  sample.submissions.insert("sent back twice", after_rounds([round_by("yaw")], objection_by("esi")))
  sample.measurements.insert("approved", approved_by("esi"))
  sample.measurements.insert("retired", retired_by("esi"))
  sample.borrowings.insert(("wa", "tamale"), permission_by("esi"))
  sample.listings.insert("tomato", Listing { kind: :crop, name: "tomato" })
  sample.listings.insert("heap", Listing { kind: :measure, name: "heap" })
  sample.seasons.insert(("tomato", "heap"), season_by("yaw"))
  sample
}

const today = time.Date { year: 2027, month: 3, day: 1 }
const tomorrow = time.Date { year: 2027, month: 3, day: 2 }
const this_moment = today.start_of_day()

const corn_to_millet = Rename {
  from: "corn",
  to: "millet",
  supervisor_id: "yaw",
  at: Moment.epoch(),
}

fn millet_after(renames: [Rename], name: Name = "millet") -> Listing {
  Listing { kind: :crop, name, renames }
}

fn tin_of(crop_id: Str) -> Subject { Subject { market_id: "tamale", crop_id, measure_id: "tin" } }

fn price_by(collector_id: Str, crop_id: Str = "maize", day: time.Date = today) -> Price {
  Price { collector_id, quote: Quote { subject: tin_of(crop_id), cost: 15, day } }
}

fn weighing(amount: Amount, crop_id: Str = "maize", day: time.Date = today) -> Observation {
  Observation { subject: tin_of(crop_id), amount, unit: :kilogram, day }
}

fn sent_by(collector_id: Str, observation: Observation) -> Private<Submission> {
  Private(collector_id, Submission { observation })
}

fn objection_by(supervisor_id: Str, at: Moment = this_moment) -> Objection {
  Objection { supervisor_id, at, reason: "Too light" }
}

fn sent_back(objection: Objection, amount: Amount = 2.5) -> Private<Submission> {
  Private("ama", Submission { observation: weighing(amount), sent_back: objection })
}

fn round_by(supervisor_id: Str, amount: Amount = 2.5) -> Round {
  Round { objection: objection_by(supervisor_id), observation: weighing(amount) }
}

fn after_rounds(
  earlier: [Round],
  objection: Objection? = none,
  amount: Amount = 2.5,
) -> Private<Submission> {
  Private("ama", Submission { observation: weighing(amount), sent_back: objection, earlier })
}

fn approved_by(approver_id: Str, amount: Amount = 2.5, collector_id: Str = "ama") -> Measurement {
  Measurement { collector_id, observation: weighing(amount), approver_id, approved_at: this_moment }
}

fn retired_by(user_id: Str, amount: Amount = 2.5) -> Measurement {
  Measurement { ..approved_by("esi", amount), retired: objection_by(user_id) }
}

fn permission_by(supervisor_id: Str, since: Moment = this_moment) -> Permission {
  Permission { supervisor_id, since }
}

fn season_by(supervisor_id: Str, at: Moment = this_moment) -> Season {
  Season { good_days: 30, supervisor_id, at }
}

// Returns whether the rules let `user_id` make this edit to the sample.
fn is_allowed(user_id: Str, make_edit: fn(edit State)) -> Bool {
  before = sample_state()
  var after = copy before
  var tx = saved_state.fake_tx(user_id, this_moment, role_of(user_id).rank())
  make_edit(edit after)
  saved_state.run_rules(before, after, edit tx)
  tx.broken_rule is none
}

test "only a supervisor sets someone else's first name" {
  expect is_allowed(each("ama", "esi"), db => db.names.put("ama", "Ama"))
  expect not is_allowed("kofi", db => db.names.put("ama", "Ama"))
}

test "only a supervisor changes or removes a name, even one's own" {
  (user_id, named_id) = (each("esi", "kofi", "abena"), each("esi", "kofi", "abena"))
  expect is_allowed(user_id, db => db.names.put(named_id, "Ama")) == (user_id == "esi")
  expect is_allowed(user_id, db => db.names.remove(named_id)) == (user_id == "esi")
}

test "only a supervisor changes the lists" {
  user_id = each("esi", "ama", "abena")
  rice = Listing { kind: :crop, name: "Rice" }
  rename = Rename { from: "gari", to: "Rice", supervisor_id: user_id, at: this_moment }
  renamed = Listing { ..rice, renames: [rename] }
  expect is_allowed(user_id, db => db.listings.put("rice", rice)) == (user_id == "esi")
  expect is_allowed(user_id, db => db.listings.put("gari", renamed)) == (user_id == "esi")
  expect is_allowed(user_id, db => db.listings.remove("gari")) == (user_id == "esi")
}

const millet_to_rice = Rename { from: "millet", to: "rice", supervisor_id: "esi", at: this_moment }

fn may_list(id: Str, listing: Listing) -> Bool {
  is_allowed("esi", db => db.listings.put(id, listing))
}

test "a name only changes with a true record of who changed it, when, and from what to what" {
  expect may_list("millet", millet_after([corn_to_millet, millet_to_rice], "rice"))
  expect not may_list("millet", millet_after([corn_to_millet], "rice"))
  untrue = each(
    Rename { ..millet_to_rice, from: "corn" },
    Rename { ..millet_to_rice, to: "corn" },
    Rename { ..millet_to_rice, supervisor_id: "yaw" },
    Rename { ..millet_to_rice, at: Moment.epoch() },
  )
  expect not may_list("millet", millet_after([corn_to_millet, untrue], "rice"))
}

test "no rename is changed, removed or made up, but an unused entry's go with it" {
  reworded = Rename { ..corn_to_millet, from: "millets" }
  expect not may_list("millet", millet_after([]))
  expect not may_list("millet", millet_after([reworded]))
  expect not may_list("millet", millet_after([millet_to_rice], "rice"))
  expect not may_list("millet", millet_after([reworded, millet_to_rice], "rice"))
  expect not may_list("millet", millet_after([
    corn_to_millet,
    Rename { ..millet_to_rice, to: "millet" },
  ]))
  expect not may_list("rice", millet_after([millet_to_rice], "rice"))
  expect is_allowed("esi", db => db.listings.remove("millet"))
}

test "only its collector writes a price" {
  user_id = each("esi", "ama", "kofi", "abena")
  expect is_allowed(user_id, db => db.prices.put("new", price_by(user_id))) == (user_id != "abena")
  for id in ["new", "price"] {
    expect is_allowed(user_id, db => db.prices.put(id, price_by("ama", "gari")))
      == (user_id == "ama")
  }

  expect not is_allowed(user_id, db => db.prices.put("price", price_by("kofi")))
}

test "only its collector or a supervisor deletes a price" {
  user_id = each("esi", "ama", "kofi", "abena")
  expect is_allowed(user_id, db => db.prices.remove("price")) == (user_id is "ama" | "esi")
}

test "a price is for a day that has come, and for a crop that stays listed" {
  expect not is_allowed("ama", db => db.prices.put("new", price_by("ama", day: tomorrow)))
  expect not is_allowed("ama", db => db.prices.put("new", price_by("ama", each("yam", "sack"))))
  expect not is_allowed("esi", db => db.listings.remove("maize"))
  expect not is_allowed("esi", db => db.listings.put("maize", Listing { kind: :market, name: "M" }))
}

test "only its collector changes an unapproved measurement" {
  (user_id, id) = (each("esi", "ama", "kofi", "abena"), each("new", "waiting"))
  is_ama = user_id == "ama"
  expect is_allowed(user_id, db => db.submissions.put(id, sent_by("ama", weighing(3)))) == is_ama
  expect is_allowed(user_id, db => db.submissions.remove("waiting")) == is_ama
  expect not is_allowed(user_id, db => db.submissions.put(id, sent_by("abena", weighing(2.5))))
}

test "a measurement is for a day that has come, and for a listed crop" {
  observation = each(weighing(3, day: tomorrow), weighing(3, "yam"))
  expect not is_allowed("ama", db => db.submissions.put("new", sent_by("ama", observation)))
}

test "a supervisor can send a measurement back, but not with other figures" {
  expect is_allowed("esi", db => db.submissions.put("waiting", sent_back(objection_by("esi"))))
  expect not is_allowed(
    "esi",
    db => db.submissions.put("waiting", sent_back(objection_by("esi"), 3)),
  )
  expect not is_allowed("kofi", db => db.submissions.put("waiting", sent_back(objection_by("esi"))))
}

test "only its collector sends a measurement again" {
  user_id = each("esi", "ama", "kofi")
  again = after_rounds([round_by("esi")], amount: each(2.5, 3))
  expect is_allowed(user_id, db => db.submissions.put("sent back", again)) == (user_id == "ama")
}

test "only a supervisor sends a measurement back, in their own name and at that moment" {
  (user_id, name) = (each("esi", "ama"), each("esi", "yaw", "ama"))
  expect is_allowed(user_id, db => db.submissions.put("waiting", sent_back(objection_by(name))))
    == (user_id == "esi" and name == "esi")
  expect not is_allowed(user_id, db => db.submissions.put("new", sent_back(objection_by(name))))

  backdated = sent_back(objection_by("esi", Moment.epoch()))
  expect not is_allowed("esi", db => db.submissions.put("waiting", backdated))
}

test "nobody rewords a remark, or leaves it on other figures" {
  user_id = each("esi", "yaw", "ama")
  changed = each(
    sent_back(Objection { ..objection_by("esi"), reason: "Well done" }),
    sent_back(objection_by("esi"), amount: 3),
  )
  expect not is_allowed(user_id, db => db.submissions.put("sent back", changed))
}

test "a change keeps just the remarks that there were, in order, with what each was about" {
  (yaws, esis) = (round_by("yaw"), round_by("esi"))
  reworded = Round { ..yaws, objection: Objection { ..yaws.objection, reason: "Well done" } }
  (user_id, id, objection, kept): (Str, Str, Objection?, List<Round>) = each(
    ("ama", "new", none, []),
    ("ama", "waiting", none, []),
    ("ama", "sent back", none, [esis]),
    ("ama", "sent again", none, [yaws]),
    ("ama", "sent back twice", none, [yaws, esis]),
    ("esi", "waiting", objection_by("esi"), []),
    ("esi", "sent again", objection_by("esi"), [yaws]),
  )
  rounds = [yaws, esis, reworded, round_by("yaw", 3), round_by("esi", 3)]
  var histories: List<List<Round>> = [[]]
  for first in rounds {
    histories.push([first])
    for second in rounds { histories.push([first, second]) }
  }

  amount: Amount = if user_id == "ama" { 3 } else { 2.5 }
  for earlier in histories {
    expect is_allowed(
      user_id,
      db => db.submissions.put(id, after_rounds(earlier, objection, amount)),
    ) == (earlier == kept)
  }
}

test "a supervisor can discard a measurement once it has been sent back" {
  expect is_allowed("esi", db => db.submissions.remove("sent back"))
  expect not is_allowed("kofi", db => db.submissions.remove("sent back"))
}

fn may_approve(user_id: Str, id: Str, approved: Measurement) -> Bool {
  is_allowed(user_id, db => {
    db.submissions.remove(id)
    db.measurements.put(id, approved)
  })
}

test "a measurement is approved by a supervisor, just as its collector sent it" {
  expect may_approve("esi", each("waiting", "sent again"), approved_by("esi"))
  expect not may_approve("ama", "waiting", approved_by(each("ama", "esi")))
  expect not may_approve("esi", "waiting", approved_by("kofi"))
  expect not may_approve("esi", "waiting", approved_by("esi", amount: 3))
  expect not may_approve("esi", "waiting", approved_by("esi", collector_id: "kofi"))
  expect not may_approve("esi", each("sent back", "never sent"), approved_by("esi"))
}

test "an approval isn't backdated or already retired, and leaves nothing waiting" {
  backdated = Measurement { ..approved_by("esi"), approved_at: Moment.epoch() }
  expect not may_approve("esi", "waiting", backdated)
  expect not may_approve("esi", "waiting", retired_by("yaw"))
  expect not is_allowed("esi", db => db.measurements.put("waiting", approved_by("esi")))
}

test "an approved measurement never changes, except that a supervisor can retire it" {
  user_id = each("esi", "ama")
  expect is_allowed(user_id, db => db.measurements.put("approved", retired_by(user_id)))
    == (user_id == "esi")
  expect not is_allowed(user_id, db => db.measurements.put("approved", approved_by("esi", 3)))
  expect not is_allowed(user_id, db => db.measurements.put("approved", retired_by(user_id, 3)))
  expect not is_allowed(user_id, db => db.measurements.put("retired", approved_by("esi")))
  expect not is_allowed(user_id, db => db.measurements.remove("approved"))
}

test "a supervisor retires a measurement in their own name, and at that moment" {
  objection = each(objection_by("yaw"), objection_by("esi", Moment.epoch()))
  retired = Measurement { ..approved_by("esi"), retired: objection }
  expect not is_allowed("esi", db => db.measurements.put("approved", retired))
}

test "only a supervisor says who borrows" {
  user_id = each("esi", "ama")
  expect is_allowed(user_id, db => db.borrowings.put(("makola", "tamale"), permission_by(user_id)))
    == (user_id == "esi")
  expect is_allowed(user_id, db => db.borrowings.remove(("wa", "tamale"))) == (user_id == "esi")
}

test "a supervisor allows borrowing in their own name, and at that moment" {
  (user_id, permission) = each(
    ("ama", permission_by("esi")),
    ("esi", permission_by("yaw")),
    ("esi", permission_by("esi", Moment.epoch())),
  )
  expect not is_allowed(user_id, db => db.borrowings.put(("makola", "tamale"), permission))
}

test "borrowing is between two different markets, which stay listed" {
  markets: (Text, Text) = each(("wa", "wa"), ("wa", "maize"), ("kumasi", "wa"))
  expect not is_allowed("esi", db => db.borrowings.put(markets, permission_by("esi")))
  expect not is_allowed("esi", db => db.listings.remove("wa"))
}

test "only a supervisor makes, changes or removes a seasonal setting" {
  (user_id, crop_id): (Str, Text) = (each("esi", "ama", "abena"), each("gari", "tomato"))
  expect is_allowed(user_id, db => db.seasons.put((crop_id, "heap"), season_by(user_id)))
    == (user_id == "esi")
  expect is_allowed(user_id, db => db.seasons.remove(("tomato", "heap"))) == (user_id == "esi")
}

test "a supervisor sets a season in their own name, and at that moment" {
  season = each(Season { ..season_by("yaw"), good_days: 7 }, season_by("esi", Moment.epoch()))
  expect not is_allowed("esi", db => db.seasons.put(("tomato", "heap"), season))
}

test "a change to the seasons can't touch a measurement, even as a supervisor otherwise may" {
  is_approved = each(false, true)
  for ends_season in [false, true] {
    expect ends_season != is_allowed("esi", db => {
      if ends_season { db.seasons.remove(("tomato", "heap")) }
      if is_approved {
        db.measurements.put("approved", retired_by("esi"))
      } else {
        db.submissions.remove("sent back")
      }
    })
  }
}

test "a season is for a crop and a measure, which stay listed" {
  ids: (Text, Text) = each(("heap", "heap"), ("tomato", "gari"), ("yam", "heap"))
  expect not is_allowed("esi", db => db.seasons.put(ids, season_by("esi")))
  expect not is_allowed("esi", db => db.listings.remove(each("tomato", "heap")))
}

test "a record's market and measures are on the right lists" {
  subject = each(
    Subject { ..tin_of("maize"), market_id: "gari" },
    Subject { ..tin_of("maize"), measure_id: "gari" },
  )
  price = Price { collector_id: "ama", quote: Quote { subject, cost: 15, day: today } }
  expect not is_allowed("ama", db => db.prices.put("new", price))

  for unit_id in ["sack", "gari"] {
    count = sent_by("ama", Observation { ..weighing(0.025), unit: :measure(unit_id) })
    expect is_allowed("ama", db => db.submissions.put("new", count)) == (unit_id == "sack")
  }
}
