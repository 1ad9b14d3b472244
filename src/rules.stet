// What each rule in state.stet means. Each function compares the rows before a change and after it.
part of state

// Whether the change is made by this person, while they may still record.
fn is_by_collector(tx: saved_state.Tx, collector_id: Str) -> Bool {
  tx.user_id == collector_id and tx.role >= Role.collector.rank()
}

fn is_by_supervisor(tx: saved_state.Tx) -> Bool { tx.role >= Role.supervisor.rank() }

fn are_prices_own(before: State, after: State, tx: saved_state.Tx) -> Bool {
  after.prices.all_changes(before.prices, (_, old_row, new_row) => match (old_row, new_row) {
    (none, some(added)) => is_by_collector(tx, added.collector_id)
    (some(was), some(now)) =>
      is_by_collector(tx, was.collector_id) and now.collector_id == was.collector_id
    (some(was), none) => is_by_collector(tx, was.collector_id) or is_by_supervisor(tx)
    (none, none) => true
  })
}

fn have_days_come(before: State, after: State, now: Moment) -> Bool {
  today = time.date(now)
  after.prices.all_new_values(before.prices, price => price.quote.day, day => day <= today)
}

// ## Invariants

fn are_records_listed(before: State, after: State) -> Bool {
  after.prices.all_new_values(
    before.prices,
    row => row.quote.subject,
    it => after.lists_subject(it),
  )
}

fn State.lists_subject(self, subject: Subject) -> Bool {
  @lists(:market, subject.market_id)
    and @lists(:crop, subject.crop_id)
    and @lists(:measure, subject.measure_id)
}

fn do_used_listings_stay(before: State, after: State) -> Bool {
  after.listings.all_changes(before.listings, (id, old_row, new_row) => {
    old_row is none or old_row?.kind == new_row?.kind or not after.uses(id)
  })
}
