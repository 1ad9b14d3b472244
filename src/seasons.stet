// Which of each crop's measures are seasonal, and for how long their measurements are good.
part seasons_proofs

import calls { Edit, Seen }
import fields
import time
import server/backend { Tx, User }
import ../share/catalog { Entry }
import ../share/records { GoodDays, Observation, Quote }
import ./access
import ./account
import ./conversion
import ./lists
import ./pools { Pool }
import ./rates
import ./state { Measurement, Season, State }
import ./validation

pub data Setting {
  crop: Entry,
  measure: Entry,
  good_days: GoodDays,
  supervisor: Text,
  set_on: time.Date,
}

pub Setting is fields.Fields

// In order of crop, and then of measure.
export query list(_user: User, db: State) -> List<Setting> {
  measures = lists.entries(db, :measure)
  lists.entries(db, :crop).flat_map(crop => measures.filter_map(measure => {
    saved = try db.seasons.get((crop.id, measure.id))
    some(Setting {
      crop,
      measure,
      good_days: saved.good_days,
      supervisor: account.name_of(db, saved.supervisor_id),
      set_on: time.date(saved.at),
    })
  }))
}

const supervisors_task = "say which measures are seasonal"

// This never replaces a setting, which a screen that's out of date may not have shown.
export mutation add(
  user: User,
  edit db: State,
  edit tx: Tx,
  crop_id: Text,
  measure_id: Text,
  good_days: GoodDays,
) {
  claim sets_just(old db, db, crop_id, measure_id)

  access.check_supervisor(user, supervisors_task)
  validation.check_listed(db, :crop, crop_id)
  validation.check_listed(db, :measure, measure_id)
  if db.seasons.has((crop_id, measure_id)) {
    fail calls.invalid("That measure is already seasonal for that crop. Change its setting.")
  }

  db.seasons.put((crop_id, measure_id), Season { good_days, supervisor_id: user.id, at: tx.now })
}

export mutation change(
  user: User,
  edit db: State,
  edit tx: Tx,
  crop_id: Text,
  measure_id: Text,
  days: Edit<GoodDays>,
) -> GoodDays {
  claim sets_just(old db, db, crop_id, measure_id)

  access.check_supervisor(user, supervisors_task)
  saved = db.seasons.get((crop_id, measure_id))
    else fail calls.not_found("That setting has been removed.")
  good_days = days.over(saved.good_days)
  db.seasons.put((crop_id, measure_id), Season { good_days, supervisor_id: user.id, at: tx.now })
  good_days
}

export mutation remove(
  user: User,
  edit db: State,
  crop_id: Text,
  measure_id: Text,
  seen: Seen<GoodDays>,
) {
  claim sets_just(old db, db, crop_id, measure_id)

  access.check_supervisor(user, supervisors_task)
  saved = db.seasons.get((crop_id, measure_id)) else return
  seen.check_unchanged(saved.good_days)
  db.seasons.remove((crop_id, measure_id))
}
