// These tests break each rule in `State.rules` on purpose. The mutations never do, so nothing else
// would notice if a rule were weakened or removed.

// Esi supervises, Ama and Kofi collect, and anyone else reads.
table role_of(user_id: Str) -> Role {
  "esi"           => :supervisor
  "ama" or "kofi" => :collector
  else            => :reader
}

fn sample_state() -> State {
  var sample = State {}
  for id in ["tamale", "makola"] {
    sample.listings.insert(id, Listing { kind: :market, name: id })
  }

  for id in ["maize", "gari"] {
    sample.listings.insert(id, Listing { kind: :crop, name: id })
  }

  for id in ["tin", "sack"] {
    sample.listings.insert(id, Listing { kind: :measure, name: id })
  }

  sample
}

// Returns whether the rules let `user_id` make this edit to the sample.
fn is_allowed(user_id: Str, make_edit: fn(edit State)) -> Bool {
  before = sample_state()
  var after = copy before
  var tx = saved_state.fake_tx(user_id, Moment.epoch(), role_of(user_id).rank())
  make_edit(edit after)
  saved_state.run_rules(before, after, edit tx)
  tx.broken_rule is none
}

test "only a supervisor sets someone else's name" {
  expect is_allowed(each("ama", "esi"), db => db.names.put("ama", "Ama"))
  expect not is_allowed("kofi", db => db.names.put("ama", "Ama"))
}

test "only a supervisor changes the lists" {
  user_id = each("esi", "ama", "yaw")
  yam = Listing { kind: :crop, name: "Yam" }
  expect is_allowed(user_id, db => db.listings.put("yam", yam)) == (user_id == "esi")
  expect is_allowed(user_id, db => db.listings.put("gari", yam)) == (user_id == "esi")
  expect is_allowed(user_id, db => db.listings.remove("gari")) == (user_id == "esi")
}
