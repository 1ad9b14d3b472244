// The brief's rules about chains, stated about the saved tables. The definitions here don't call
// the code that they judge.
part of conversion

// Whether an approved measurement may be used for the subject at all.
spec fn may_use(db: State, subject: Subject, saved: Measurement) -> Bool {
  Subject { market_id, crop_id, .. } = saved.observation.subject
  is_permitted = market_id == subject.market_id or db.borrowings.has((subject.market_id, market_id))
  crop_id == subject.crop_id and saved.retired is none and is_permitted
}

// Whether it's between a hop's two units, and was made where the hop says.
spec fn measures(saved: Measurement, hop: Hop, home_id: Str) -> Bool {
  Subject { market_id, measure_id, .. } = saved.observation.subject
  (measure, unit) = (Unit.measure(measure_id), saved.observation.unit)
  joins = (hop.from == measure and hop.to == unit) or (hop.from == unit and hop.to == measure)
  joins and (if market_id == home_id { hop.lender_id is none } else { hop.lender_id == market_id })
}

spec fn supports(db: State, subject: Subject, saved: Measurement, hop: Hop) -> Bool {
  may_use(db, subject, saved) and measures(saved, hop, subject.market_id)
}

// A chain leads to the kilogram. Every measurement behind it is approved and not retired, is of the
// same crop, and is the market's own or from a market that it may borrow from.
pub proof fn chain_is_permitted(db: State, subject: Subject) {
  claim if chain_for(db, subject) is some(chain) {
    chains.leads_to_kilogram(:measure(subject.measure_id), chain.map(step => step.hop))
  }

  claim if chain_for(db, subject) is some(chain) {
    every step in chain {
      not step.batch.evidence.is_empty() and every it in step.batch.evidence {
        db.measurements.row(it.0) == it.1 and supports(db, subject, it.1, step.hop)
      }
    }
  }
}

// A step's average has every measurement that belongs in it, and none of them twice.
pub proof fn steps_are_complete(db: State, subject: Subject) {
  claim if chain_for(db, subject) is some(chain) {
    every step in chain {
      every id: Text {
        if db.measurements.row(id) is some(saved) and supports(db, subject, saved, step.hop) {
          step.batch.evidence.has((id, saved))
        }
      }
    }
  }

  claim if chain_for(db, subject) is some(chain) {
    every step in chain { has_no_repeats(step.batch.evidence) }
  }
}

spec fn has_no_repeats(evidence: [Evidence]) -> Bool { evidence.all_distinct(it => it.0) }

// Take any way to the kilogram that the saved measurements allow, where `ids` has a measurement for
// each hop. Then a chain is found. It's local if the rival is, and no longer than a rival of its
// kind. If it's just as long, it borrows no more.
pub proof fn chain_is_best(db: State, subject: Subject, rival: [Hop], ids: [Text]) {
  require chains.leads_to_kilogram(:measure(subject.measure_id), rival) and ids.size == rival.size
  require every i in 0..rival.size {
    db.measurements.row(ids[i]) is some(saved) and supports(db, subject, saved, rival[i])
  }

  claim chain_for(db, subject) is not none
  claim if chain_for(db, subject) is some(chain) and chains.is_local(rival) { is_local(chain) }
  claim if chain_for(db, subject) is some(chain) and is_local(chain) == chains.is_local(rival) {
    chains.is_as_good(chain.map(step => step.hop), rival)
  }

  ranked = usable(db, Pool(db, subject.crop_id), subject.market_id)
    .sorted_by(batch => tie_break(batch.value))
  hops = steps_in(ranked, subject.market_id).map(step => step.hop)
  chains.no_rival_is_better(hops, :measure(subject.measure_id), rival)
}

spec fn is_local(chain: [Step]) -> Bool {
  every step in chain { step.hop.lender_id is none }
}

pub spec fn is_all_measured_in(market_id: Str, chain: [Step]) -> Bool {
  every step in chain {
    every it in step.batch.evidence { it.1.observation.subject.market_id == market_id }
  }
}
