// Shows who renamed a market, a crop or a measure, since a new name is given to old records too.
import time
import server/backend { User }
import ../share/records { Observation }
import ./account
import ./state { Rename, State }

pub data Renaming { from: Text, to: Text, supervisor: Text, day: time.Date }

// By the id of each entry on the lists, oldest first.
export query by_entry(_user: User, db: State) -> Map<Text, List<Renaming>> {
  Map.of(db.listings.all().to_list(), ((id, listing)) => {
    (id, listing.renames.map(rename => describe(db, rename)))
  })
}

// The renames of all that a measurement is about, from the day it was measured on, oldest first.
pub fn since(db: State, observation: Observation) -> List<Renaming> {
  subject = observation.subject
  var ids: List<Text> = [subject.market_id, subject.crop_id, subject.measure_id]
  if observation.unit is :measure(id) { ids.push(id) }
  ids
    .flat_map(id => db.listings.get(id)?.renames else panic("what's in use stays on its list"))
    .filter(rename => time.date(rename.at) >= observation.day)
    .sorted_by(rename => rename.at)
    .map(rename => describe(db, rename))
}

fn describe(db: State, rename: Rename) -> Renaming {
  Renaming {
    from: rename.from,
    to: rename.to,
    supervisor: account.name_of(db, rename.supervisor_id),
    day: time.date(rename.at),
  }
}
