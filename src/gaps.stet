// Names what's missing where no chain leads to a weight.
import graph
import time
import server/backend { Now, User }
import ../share/catalog { Entry }
import ../share/records { Observation, Subject, Unit }
import ./access
import ./chains { Hop }
import ./conversion
import ./lists
import ./pools { Batch, Pool, Pools }
import ./rates { Scale }
import ./state { State, Submission }
import ./wording { Names }

// The days on which a weighing of a seasonal measure would be good for a price.
pub data Window { measure: Text, first_day: time.Date, last_day: time.Date, has_passed: Bool }

// What a price lacks. All of it is about that price's own day.
pub data Gap {
  subject: Subject,
  names: Names,

  // The measures that have been counted against the subject's. Weighing one of these would do too.
  linked_measures: List<Entry>,

  // One for the subject's measure and then for each of those, if it's seasonal.
  windows: List<Window>,

  // Letting the market borrow from any one of these would complete a chain.
  possible_lenders: List<Entry>,

  // Whether the measurements that the user can see waiting would complete one, if approved.
  awaits_approval: Bool,
}

// How many prices of a subject have no chain. `gap` is that of the last.
pub data Need {
  key id: Text,
  gap: Gap,
  price_count: Int,
  first_day: time.Date,
  last_day: time.Date,
}

// In order of market, and in each the gap that holds up the most prices is first.
export query list(user: User, db: State, now: Now) -> List<Need> {
  var missing_days = Map<Subject, List<time.Date>>(), scale = Scale()
  for stored in db.prices.all() {
    invariant scale.is_true_to(db)

    quote = stored.value().quote
    if scale.is_missing(db, quote) {
      missing_days.get_or_insert(quote.subject, []).push(quote.day)
    }
  }

  backlog = Backlog(db, user)
  var needs = List<Need>(), known = Pools()
  for subject, days in missing_days {
    invariant known.is_true_to(db)

    (some(first_day), some(last_day)) = (days.min(), days.max()) else panic("it has a price")
    id: Text = "{subject.market_id} {subject.crop_id} {subject.measure_id}"
    gap = describe(db, known.of_crop(db, subject.crop_id).value, backlog, subject, last_day, now)
    needs.push(Need { id, gap, price_count: days.size, first_day, last_day })
  }

  needs.sorted_by(need => (need.gap.names.market[..], -need.price_count))
}

pub fn describe(
  db: State,
  pool: Pool,
  backlog: Backlog,
  subject: Subject,
  day: time.Date,
  now: Moment,
) -> Gap {
  counting = pool.counting_on(day)
  hops = hops_in(conversion.usable(db, counting, subject.market_id), subject)
  linked = linked_measures(db, subject, hops)
  to_weigh = [subject.measure_id] + linked.map(measure => copy measure.id)
  Gap {
    subject,
    names: wording.names(db, subject),
    linked_measures: linked,
    windows: to_weigh.filter_map(id => window(db, subject.crop_id, id, day, now)),
    possible_lenders: possible_lenders(db, subject, hops, hops_in(counting, subject)),
    awaits_approval: reached(subject, hops + backlog.hops_for(db, subject, day)).has(:kilogram),
  }
}

fn window(db: State, crop_id: Str, measure_id: Str, day: time.Date, now: Moment) -> Window? {
  good_days = try db.seasons.get((crop_id, measure_id))?.good_days
  (some(first_day), some(last_day)) = (day.plus_days(-good_days), day.plus_days(good_days))
    else panic("a price's day is far from either end of the calendar")
  measure = wording.name_of(db, measure_id)
  Window { measure, first_day, last_day, has_passed: last_day < time.date(now) }
}

fn hops_in(batches: [Frozen<Batch>], subject: Subject) -> List<Hop> {
  batches.map(batch => conversion.hop_of(batch.thing, subject.market_id))
}

// The units that the subject's measure leads to, by taking hops in either direction.
fn reached(subject: Subject, hops: [Hop]) -> Set<Unit> {
  graph.reachable([Unit.measure(subject.measure_id)], unit => {
    hops.filter(hop => hop.from == unit).map(hop => hop.to)
      + hops.filter(hop => hop.to == unit).map(hop => hop.from)
  })
}

fn linked_measures(db: State, subject: Subject, hops: [Hop]) -> List<Entry> {
  units = reached(subject, hops)
  lists.entries(db, :measure)
    .filter(it => it.id != subject.measure_id and units.has(:measure(it.id)))
}

fn possible_lenders(db: State, subject: Subject, hops: [Hop], everywhere: [Hop]) -> List<Entry> {
  lists.entries(db, :market).filter(market => {
    reached(subject, hops + everywhere.filter(hop => hop.lender_id == market.id)).has(:kilogram)
  })
}

// The waiting measurements that a user may see, by market and crop.
pub type Backlog { waiting: Map<(Text, Text), List<Observation>> }

pub fn Backlog.new(db: State, user: User) -> Backlog {
  observations = access.submission_ids(db, user).filter_map(id => {
    (_, Submission { observation, sent_back, .. }) = access.submission(db, user, id)
    if sent_back is none { some(observation) } else { none }
  })

  Backlog { waiting: observations.group_by(it => (it.subject.market_id, it.subject.crop_id)) }
}

// The hops that approving them would give the subject on that day.
fn Backlog.hops_for(self, db: State, subject: Subject, day: time.Date) -> List<Hop> {
  lender_ids = db.borrowings.all().under(subject.market_id).keys().map(markets => markets.1)
  ([subject.market_id] + lender_ids).flat_map(source_id => {
    observations = @waiting.get((source_id, subject.crop_id)) else return []
    observations.filter_map(it => {
      if not pools.would_be_good(db, it, day) { return none }
      conversion.hop_of(pools.thing_of(it), subject.market_id)
    })
  })
}
