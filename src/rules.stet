// What each rule in state.stet means. Each function compares the rows before a change and after it.
part of state

// Whether the change is made by this person, while they may still record.
fn is_by_collector(tx: saved_state.Tx, collector_id: Str) -> Bool {
  tx.user_id == collector_id and tx.role >= Role.collector.rank()
}

fn is_by_supervisor(tx: saved_state.Tx) -> Bool { tx.role >= Role.supervisor.rank() }

// Whether a decision that bears this name and time is the one that a supervisor is making now.
fn is_signed(tx: saved_state.Tx, supervisor_id: Str, at: Moment) -> Bool {
  is_by_supervisor(tx) and supervisor_id == tx.user_id and at == tx.now
}

// A listing's renames only go with it, and an invariant keeps one that's in use.
fn are_renames_recorded(before: State, after: State, tx: saved_state.Tx) -> Bool {
  after.listings.all_changes(before.listings, (_, old_row, new_row) => {
    now = new_row else return true
    was = old_row else return now.renames.is_empty()
    if now.name == was.name { return now.renames == was.renames }
    rename = Rename { from: was.name, to: now.name, supervisor_id: tx.user_id, at: tx.now }
    now.renames == was.renames + [rename]
  })
}

fn is_borrowing_supervised(before: State, after: State, tx: saved_state.Tx) -> Bool {
  after.borrowings.all_changes(before.borrowings, (_, _, new_row) => match new_row {
    some(permission) => is_signed(tx, permission.supervisor_id, permission.since)
    none => is_by_supervisor(tx)
  })
}

fn are_seasons_supervised(before: State, after: State, tx: saved_state.Tx) -> Bool {
  after.seasons.all_changes(before.seasons, (_, _, new_row) => match new_row {
    some(season) => is_signed(tx, season.supervisor_id, season.at)
    none => is_by_supervisor(tx)
  })
}

fn do_seasons_leave_measurements(before: State, after: State) -> Bool {
  if after.seasons.all_changes(before.seasons, (_, _, _) => false) { return true }
  after.measurements.all_changes(before.measurements, (_, _, _) => false)
    and after.submissions.all_changes(before.submissions, (_, _, _) => false)
}

fn are_prices_own(before: State, after: State, tx: saved_state.Tx) -> Bool {
  after.prices.all_changes(before.prices, (_, old_row, new_row) => match (old_row, new_row) {
    (none, some(added)) => is_by_collector(tx, added.collector_id)
    (some(was), some(now)) =>
      is_by_collector(tx, was.collector_id) and now.collector_id == was.collector_id
    (some(was), none) => is_by_collector(tx, was.collector_id) or is_by_supervisor(tx)
    (none, none) => true
  })
}

// All that a supervisor can do to someone else's is approve it, or send it back and then discard
// it.
fn are_submissions_own(before: State, after: State, tx: saved_state.Tx) -> Bool {
  after.submissions.all_changes(before.submissions, (id, old_row, new_row) => {
    match (old_row, new_row) {
      (none, some(added)) => sends_in(tx, added)
      (some(was), some(now)) =>
        now.owner == was.owner and (sends_in(tx, now) or sends_back(tx, was, now))
      (some(was), none) => {
        is_approval = after.measurements.has(id) and not before.measurements.has(id)
        may_discard = is_by_supervisor(tx) and inside(was)?.sent_back is not none
        is_by_collector(tx, was.owner) or is_approval or may_discard
      }
      (none, none) => true
    }
  })
}

// What a collector saves is waiting for a supervisor.
fn sends_in(tx: saved_state.Tx, now: Private<Submission>) -> Bool {
  is_by_collector(tx, now.owner) and inside(now) is some(saved) and saved.sent_back is none
}

// Whether the change just adds this supervisor's remark to a measurement that was waiting.
fn sends_back(tx: saved_state.Tx, was: Private<Submission>, now: Private<Submission>) -> Bool {
  saved = inside(now) else return false
  objection = saved.sent_back else return false
  is_signed(tx, objection.supervisor_id, objection.at)
    and inside(was) == Submission { ..saved, sent_back: none }
}

// The earlier remarks only ever gain the one that the measurement was sent back with.
fn do_remarks_stay(before: State, after: State) -> Bool {
  after.submissions.all_changes(before.submissions, (_, old_row, new_row) => {
    now = inside(new_row else return true) else return false
    was = inside(old_row else return now.earlier.is_empty()) else return false
    objection = was.sent_back else return now.earlier == was.earlier
    now.earlier == was.earlier + [Round { objection, observation: was.observation }]
  })
}

fn are_approvals_faithful(before: State, after: State, tx: saved_state.Tx) -> Bool {
  after.measurements.all_changes(before.measurements, (id, old_row, new_row) => {
    (none, some(approved)) = (old_row, new_row) else return true
    sent = before.submissions.get(id) else return false
    is_signed(tx, approved.approver_id, approved.approved_at)
      and approved.collector_id == sent.owner
      and inside(sent)?.observation == approved.observation
      and inside(sent)?.sent_back is none
      and approved.retired is none
      and not after.submissions.has(id)
  })
}

fn are_measurements_fixed(before: State, after: State, tx: saved_state.Tx) -> Bool {
  after.measurements.all_changes(before.measurements, (_, old_row, new_row) => {
    was = old_row else return true
    now = new_row else return false
    objection = now.retired else return false
    is_signed(tx, objection.supervisor_id, objection.at)
      and was == Measurement { ..now, retired: none }
  })
}

// Lets the rules look inside a private row. No other module can call this.
fn inside(stored: Private<Submission>) -> Submission? {
  copy try stored.read(private_rows.read_as(stored.owner))
}

fn have_days_come(before: State, after: State, now: Moment) -> Bool {
  today = time.date(now)
  after.prices.all_new_values(before.prices, price => price.quote.day, day => day <= today)
    and after.submissions.all_new_values(
      before.submissions,
      stored => inside(stored)?.observation.day,
      found => found is some(day) and day <= today,
    )
}

// ## Invariants

fn are_records_listed(before: State, after: State) -> Bool {
  prices_are = after.prices.all_changes(before.prices, (_, _, row) => {
    after.lists_subject(row?.quote.subject else return true)
  })

  submissions_are = after.submissions.all_changes(before.submissions, (_, _, row) => {
    inside(row else return true) is some(saved)
      and after.lists_observation(saved.observation)
      and saved.earlier.all(round => after.lists_observation(round.observation))
  })

  measurements_are = after.measurements.all_changes(before.measurements, (_, _, row) => {
    after.lists_observation(row?.observation else return true)
  })

  prices_are and submissions_are and measurements_are
}

fn is_borrowing_between_markets(before: State, after: State) -> Bool {
  after.borrowings.all_changes(before.borrowings, (markets, _, row) => {
    are_listed = after.lists(:market, markets.0) and after.lists(:market, markets.1)
    row is none or (are_listed and markets.0 != markets.1)
  })
}

fn are_seasons_listed(before: State, after: State) -> Bool {
  after.seasons.all_changes(before.seasons, (ids, _, row) => {
    row is none or (after.lists(:crop, ids.0) and after.lists(:measure, ids.1))
  })
}

fn State.lists_observation(self, observation: Observation) -> Bool {
  if observation.unit is :measure(id) and not @lists(:measure, id) { return false }
  @lists_subject(observation.subject)
}

fn State.lists_subject(self, subject: Subject) -> Bool {
  @lists(:market, subject.market_id)
    and @lists(:crop, subject.crop_id)
    and @lists(:measure, subject.measure_id)
}

fn do_used_listings_stay(before: State, after: State) -> Bool {
  after.listings.all_changes(before.listings, (id, old_row, new_row) => {
    old_row is none or old_row?.kind == new_row?.kind or not after.uses(id)
  })
}
