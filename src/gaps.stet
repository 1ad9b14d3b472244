// Names what's missing where no chain leads to a weight.
import graph
import time
import server/backend { User }
import ../share/catalog { Entry }
import ../share/records { Observation, Subject, Unit }
import ./access
import ./chains { Hop }
import ./conversion
import ./lists
import ./pools { Batch, Pool, Pools, number_of }
import ./rates { Scale }
import ./state { State, Submission }
import ./wording { Names }

// What a price lacks. All of it is about that price's own day.
pub data Gap {
  subject: Subject,
  names: Names,

  // The measures that have been counted against the subject's. Weighing one of these would do too.
  linked_measures: List<Entry>,

  // Letting the market borrow from any one of these would complete a chain.
  possible_lenders: List<Entry>,

  // Whether the measurements that the user can see waiting would complete one, if approved.
  awaits_approval: Bool,
}

// How many prices of a subject have no chain. `gap` is that of the last.
pub data Need { key id: Text, gap: Gap, price_count: Int }

// In order of market, and in each the gap that holds up the most prices is first.
export query list(user: User, db: State) -> List<Need> {
  var missing_days = Map<Subject, List<time.Date>>(), scale = Scale()
  for stored in db.prices.all() {
    invariant scale.is_true_to(db)

    quote = stored.value().quote
    if scale.is_missing(db, quote) { missing_days.get_or_insert(quote.subject, []).push(quote.day) }
  }

  backlog = Backlog(db, user)
  var needs = List<Need>(), known = Pools()
  for subject, days in missing_days {
    invariant known.is_true_to(db)

    last_day = days.max() else panic("each subject comes from a price")
    id: Text = "{subject.market_id} {subject.crop_id} {subject.measure_id}"
    gap = describe(db, known.of_crop(db, subject.crop_id).value, backlog, subject, last_day)
    needs.push(Need { id, gap, price_count: days.size })
  }

  needs.sorted_by(need => (need.gap.names.market[..], -need.price_count))
}

pub fn describe(db: State, pool: Pool, backlog: Backlog, subject: Subject, day: time.Date) -> Gap {
  counting = pool.counting_on(day)
  hops = hops_in(conversion.usable(db, counting, subject.market_id), subject)
  Gap {
    subject,
    names: wording.names(db, subject),
    linked_measures: linked_measures(db, subject, hops),
    possible_lenders: possible_lenders(db, subject, hops, hops_in(counting, subject)),
    awaits_approval: reached(subject, hops + backlog.hops_for(db, subject, day)).has(:kilogram),
  }
}

fn hops_in(batches: [Frozen<Batch>], subject: Subject) -> List<Hop> {
  batches.map(batch => conversion.hop_of(batch.thing, subject.market_id))
}

// The units that the subject's measure leads to, by taking hops in either direction.
fn reached(subject: Subject, hops: [Hop]) -> Set<Unit> {
  graph.reachable([Unit.measure(subject.measure_id)], unit => {
    hops.filter(hop => hop.from == unit).map(hop => hop.to)
      + hops.filter(hop => hop.to == unit).map(hop => hop.from)
  })
}

fn linked_measures(db: State, subject: Subject, hops: [Hop]) -> List<Entry> {
  units = reached(subject, hops)
  lists.entries(db, :measure)
    .filter(it => it.id != subject.measure_id and units.has(:measure(it.id)))
}

fn possible_lenders(db: State, subject: Subject, hops: [Hop], everywhere: [Hop]) -> List<Entry> {
  lists.entries(db, :market).filter(market => {
    reached(subject, hops + everywhere.filter(hop => hop.lender_id == market.id)).has(:kilogram)
  })
}

// The waiting measurements that a user may see, by market and crop.
pub type Backlog { waiting: Map<(Text, Text), List<Observation>> }

pub fn Backlog.new(db: State, user: User) -> Backlog {
  observations = access.submission_ids(db, user).filter_map(id => {
    (_, Submission { observation, sent_back, .. }) = access.submission(db, user, id)
    if sent_back is none { some(observation) } else { none }
  })

  Backlog { waiting: observations.group_by(it => (it.subject.market_id, it.subject.crop_id)) }
}

// The hops that approving them would give the subject on that day.
fn Backlog.hops_for(self, db: State, subject: Subject, day: time.Date) -> List<Hop> {
  lender_ids = db.borrowings.all().under(subject.market_id).keys().map(markets => markets.1)
  ([subject.market_id] + lender_ids).flat_map(source_id => {
    observations = @waiting.get((source_id, subject.crop_id)) else return []
    observations.filter_map(it => {
      (thing, days_after) = (pools.thing_of(it), number_of(it.day) - number_of(day))
      is_good = pools.is_within(pools.good_days_of(db, subject.crop_id, thing), days_after)
      if is_good { conversion.hop_of(thing, subject.market_id) } else { none }
    })
  })
}
