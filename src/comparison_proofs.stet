// When a new measurement is near its own market's figure, stated about the saved tables. The
// definitions here don't call the code that they judge.
part of comparison

// Whether its own market has measurements of the same thing that count on its day, and it's less
// than 15% from their average.
pub spec fn is_near_own_figure(db: State, found: Observation) -> Bool {
  any evidence: List<Evidence> {
    pools.make_figure_for(db, found, evidence) and is_close(arithmetic.share_of(found, evidence))
  }
}

spec fn is_close(share: Ratio) -> Bool { 85 * share.bottom < 100 * share.top < 115 * share.bottom }

// ## The code says the same

pub proof fn nearness_is_right(db: State, pool: Pool, found: Observation) {
  require pool.is_true_to(db, found.subject.crop_id)
  claim if matches_own_figure(pool, found) returns _ {
    matches_own_figure(pool, found) == is_near_own_figure(db, found)
  }

  pools.own_batch_is_the_figure(db, pool, found)
}

proof fn equally_close(a: Ratio, b: Ratio) {
  require ratio.are_equal(a, b)
  claim is_close(a) == is_close(b)
}
