// What a seasonal setting must never do to a price. Each lemma compares two books.
part of seasons

// A price's figure and mark are the same in both books.
spec fn is_unmoved(db: State, other: State, quote: Quote) -> Bool {
  if rates.rate_of(db, quote) returns _ and rates.rate_of(other, quote) returns _ {
    rates.rate_of(db, quote) == rates.rate_of(other, quote)
      and rates.mark_of(db, quote) == rates.mark_of(other, quote)
  }
}

// Measurements from further away than the days that they're good for have no effect on a price,
// whichever market made them, and however many are added, changed or taken away.
pub proof fn too_far_has_no_effect(db: State, other: State, quote: Quote) {
  require identical(db.seasons, other.seasons) and identical(db.borrowings, other.borrowings)
  require every id: Text { if_good(db, id, quote.day) == if_good(other, id, quote.day) }
  claim is_unmoved(db, other, quote)

  prove every found: Observation {
    pools.is_good_for(db, found, quote.day) == pools.is_good_for(other, found, quote.day)
      and pools.is_seasonal(db, found) == pools.is_seasonal(other, found)
  }

  prove every saved: Measurement {
    pools.counts_on(db, saved, quote.day) == pools.counts_on(other, saved, quote.day)
  }

  only_what_counts_matters(db, other, quote)
}

spec fn if_good(db: State, id: Str, day: time.Date) -> Measurement? {
  saved = try db.measurements.row(id)
  if pools.is_good_for(db, saved.observation, day) { saved } else { none }
}

// The settings of other crops have no effect on a price.
pub proof fn other_crops_have_no_effect(db: State, other: State, quote: Quote) {
  require identical(db.measurements, other.measurements)
    and identical(db.borrowings, other.borrowings)
  require every measure_id: Text {
    db.seasons.row((quote.subject.crop_id, measure_id))
      == other.seasons.row((quote.subject.crop_id, measure_id))
  }

  claim is_unmoved(db, other, quote)

  prove every found: Observation {
    if found.subject.crop_id == quote.subject.crop_id {
      pools.is_good_for(db, found, quote.day) == pools.is_good_for(other, found, quote.day)
        and pools.is_seasonal(db, found) == pools.is_seasonal(other, found)
    }
  }

  prove every saved: Measurement {
    if saved.observation.subject.crop_id == quote.subject.crop_id {
      pools.counts_on(db, saved, quote.day) == pools.counts_on(other, saved, quote.day)
    }
  }

  only_what_counts_matters(db, other, quote)
}

proof fn only_what_counts_matters(db: State, other: State, quote: Quote) {
  require identical(db.borrowings, other.borrowings)
  require pools.count_the_same(db, other, quote.subject.crop_id, quote.day)
  claim is_unmoved(db, other, quote)

  if rates.rate_of(db, quote) returns _ and rates.rate_of(other, quote) returns _ {
    (crop_id, day) = (quote.subject.crop_id, quote.day)
    (pool, other_pool) = (Pool(db, crop_id), Pool(other, crop_id))
    pools.just_those_count(db, crop_id, pool, day)
    pools.just_those_count(other, crop_id, other_pool, day)
    pools.same_counting_same_batches(
      db,
      other,
      crop_id,
      day,
      pool.counting_on(day),
      other_pool.counting_on(day),
    )
    pools.same_counting_same_batches(
      other,
      db,
      crop_id,
      day,
      other_pool.counting_on(day),
      pool.counting_on(day),
    )
    pools.no_batch_shares(db, crop_id, day, pool.counting_on(day))
    pools.no_batch_shares(other, crop_id, day, other_pool.counting_on(day))
    conversion.same_batches_same_chain(
      db,
      other,
      quote.subject,
      pool.counting_on(day),
      other_pool.counting_on(day),
    )
  }
}

// All that has changed is this one setting.
spec fn sets_just(before: State, after: State, crop_id: Str, measure_id: Str) -> Bool {
  identical(after, State { ..before, seasons: after.seasons })
    and after.seasons.differs_only_at(before.seasons, (crop_id, measure_id))
}
