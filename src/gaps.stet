// Names what's missing where no chain leads to a weight.
import graph
import server/backend { User }
import ../share/catalog { Entry }
import ../share/records { Observation, Subject, Unit }
import ./access
import ./chains { Hop }
import ./conversion
import ./lists
import ./pools { Batch, Pool, Pools }
import ./state { State, Submission }
import ./wording { Names }

pub data Gap {
  subject: Subject,
  names: Names,

  // The measures that have been counted against the subject's. Weighing one of these would do too.
  linked_measures: List<Entry>,

  // Letting the market borrow from any one of these would complete a chain.
  possible_lenders: List<Entry>,

  // Whether the measurements that the user can see waiting would complete one, if approved.
  awaits_approval: Bool,
}

// A gap, and how many prices it holds up.
pub data Need { key id: Text, gap: Gap, price_count: Int }

// In order of market, and in each the gap that holds up the most prices is first.
export query list(user: User, db: State) -> List<Need> {
  var price_counts = Map<Subject, Int>(), needs = List<Need>(), known = Pools()
  for stored in db.prices.all() {
    price_counts.get_or_insert(stored.value().quote.subject, 0) += 1
  }

  backlog = Backlog(db, user)
  for subject, price_count in price_counts {
    pool = known.of_crop(db, subject.crop_id)
    if conversion.chain_in(db, pool.value, subject) is not none { continue }
    id: Text = "{subject.market_id} {subject.crop_id} {subject.measure_id}"
    needs.push(Need { id, gap: describe(db, pool.value, backlog, subject), price_count })
  }

  needs.sorted_by(need => (need.gap.names.market[..], -need.price_count))
}

pub fn describe(db: State, pool: Pool, backlog: Backlog, subject: Subject) -> Gap {
  hops = hops_in(conversion.usable(db, pool, subject.market_id), subject)
  Gap {
    subject,
    names: wording.names(db, subject),
    linked_measures: linked_measures(db, subject, hops),
    possible_lenders: possible_lenders(db, subject, hops, hops_in(pool.counting(), subject)),
    awaits_approval: reached(subject, hops + backlog.hops_for(db, subject)).has(:kilogram),
  }
}

fn hops_in(batches: [Frozen<Batch>], subject: Subject) -> List<Hop> {
  batches.map(batch => conversion.hop_of(batch.thing, subject.market_id))
}

// The units that the subject's measure leads to, by taking hops in either direction.
fn reached(subject: Subject, hops: [Hop]) -> Set<Unit> {
  graph.reachable([Unit.measure(subject.measure_id)], unit => {
    hops.filter(hop => hop.from == unit).map(hop => hop.to)
      + hops.filter(hop => hop.to == unit).map(hop => hop.from)
  })
}

fn linked_measures(db: State, subject: Subject, hops: [Hop]) -> List<Entry> {
  units = reached(subject, hops)
  lists.entries(db, :measure)
    .filter(it => it.id != subject.measure_id and units.has(:measure(it.id)))
}

fn possible_lenders(db: State, subject: Subject, hops: [Hop], everywhere: [Hop]) -> List<Entry> {
  lists.entries(db, :market).filter(market => {
    reached(subject, hops + everywhere.filter(hop => hop.lender_id == market.id)).has(:kilogram)
  })
}

// The waiting measurements that a user may see, by market and crop.
pub type Backlog { waiting: Map<(Text, Text), List<Observation>> }

pub fn Backlog.new(db: State, user: User) -> Backlog {
  observations = access.submission_ids(db, user).filter_map(id => {
    (_, Submission { observation, sent_back, .. }) = access.submission(db, user, id)
    if sent_back is none { some(observation) } else { none }
  })

  Backlog { waiting: observations.group_by(it => (it.subject.market_id, it.subject.crop_id)) }
}

// The hops that approving them would give the subject.
fn Backlog.hops_for(self, db: State, subject: Subject) -> List<Hop> {
  lender_ids = db.borrowings.all().under(subject.market_id).keys().map(markets => markets.1)
  ([subject.market_id] + lender_ids).flat_map(source_id => {
    observations = @waiting.get((source_id, subject.crop_id)) else return []
    observations.map(it => conversion.hop_of(pools.thing_of(it), subject.market_id))
  })
}
