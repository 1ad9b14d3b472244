// Sorts a crop's approved measurements by what they're of, and averages each market's just once.
import ../share/records { Observation, Subject, Unit }
import ./arithmetic { Figure }
import ./state { Measurement, State }

// An approved measurement, and its id.
pub type Evidence = (Text, Measurement)

// What one market has measured against what. A count is of the same thing either way round.
pub data Thing { market_id: Text, measure_id: Text, unit: Unit }

pub fn thing_of(observation: Observation) -> Thing {
  Subject { market_id, measure_id, .. } = observation.subject
  if observation.unit is :measure(other_id) and other_id < measure_id {
    return Thing { market_id, measure_id: other_id, unit: :measure(measure_id) }
  }

  Thing { market_id, measure_id, unit: observation.unit }
}

// The measurements that are averaged into one figure, in the order that they were recorded.
pub type Batch {
  pub readonly thing: Thing,
  pub readonly evidence: List<Evidence>,
  pub readonly figure: Figure,
  pub readonly last_day_number: Int,
}
  claim not @evidence.is_empty() and arithmetic.is_mean(@figure, @evidence)

fn batch_of(thing: Thing, evidence: [Evidence]) -> Frozen<Batch> {
  last_day_number = evidence.map(((_, saved)) => Int(saved.observation.day.day_number())).max()
    else panic("a batch is never empty")
  Frozen.of(Batch { thing, evidence, figure: arithmetic.figure(evidence), last_day_number })
}

// A crop's measurements that are approved and not retired, from every market.
pub type Pool { batches: List<Frozen<Batch>> }

pub fn Pool.new(db: State, crop_id: Str) -> Pool {
  by_thing = in_force(db, crop_id).group_by(((_, saved)) => thing_of(saved.observation))
  Pool { batches: by_thing.map((thing, evidence) => batch_of(thing, evidence)) }
}

fn in_force(db: State, crop_id: Str) -> List<Evidence> {
  db.measurements
    .all_with_key(it => it.crop, crop_id)
    .to_list()
    .filter(((_, saved)) => saved.retired is none)
}

// One for each thing that has a figure.
pub fn Pool.counting(self) -> List<Frozen<Batch>> { @batches }

// A query that looks at many records keeps one of these, to make each crop's pool only once.
pub type Pools { by_crop: Map<Text, Frozen<Pool>> = Map() }

pub fn Pools.new() -> Pools { Pools {} }

// Whether each remembered pool is the one that this State gives its crop.
pub spec fn Pools.is_true_to(self, db: State) -> Bool {
  every crop_id, pool in @by_crop { identical(pool.value, Pool(db, crop_id)) }
}

pub fn Pools.of_crop(edit self, db: State, crop_id: Str) -> Frozen<Pool> {
  proved require @is_true_to(db)
  claim identical(result.value, Pool(db, crop_id)) and @is_true_to(db)

  if @by_crop.get(crop_id) is some(known) { return known }
  pool = Frozen.of(Pool(db, crop_id))
  @by_crop[crop_id] = pool
  pool
}
