// Which measurements agree, stated about the saved tables. The definitions here don't call the code
// that they judge.
part of review

// A supervisor can open every unapproved measurement, whoever sent it.
spec fn does_agree(db: State, user: User, id: Str) -> Bool {
  stored = db.submissions.row(id) else return false
  sent = access.unseal(user, stored) else return false
  sent.sent_back is none
    and not is_as_last_sent_back(sent)
    and comparison.is_near_own_figure(db, sent.observation)
}

spec fn is_as_last_sent_back(sent: Submission) -> Bool {
  was = sent.earlier.last()?.observation else return false
  now = sent.observation
  (now.subject, now.amount, now.unit, now.day) == (was.subject, was.amount, was.unit, was.day)
}

// The store's rules say that it's as its collector sent it, and who approved it when.
spec fn is_approved(db: State, id: Str) -> Bool {
  db.measurements.row(id) is not none and db.submissions.row(id) is none
}

spec fn is_untouched(before: State, after: State, id: Str) -> Bool {
  identical(after.submissions.row(id), before.submissions.row(id))
    and identical(after.measurements.row(id), before.measurements.row(id))
}

spec fn is_read(db: State, user: User, id: Str, readings: [(Text, Reading)]) -> Bool {
  stored = db.submissions.row(id) else return false
  sent = access.unseal(user, stored) else return false
  any it in readings {
    it.0 == id and it.1.observation == sent.observation and it.1.remark_count == sent.earlier.size
  }
}

// ## On the way

spec fn has_approved_just(
  before: State,
  after: State,
  user: User,
  now: Moment,
  done: [Chosen],
) -> Bool {
  (every it in done {
    after.submissions.row(it.id) is none
      and after.measurements.row(it.id) == Measurement {
        collector_id: it.collector_id,
        observation: it.saved.observation,
        approver_id: user.id,
        approved_at: now,
      }
  })
    and every id: Text {
      is_untouched(before, after, id) or any it in done { it.id == id }
    }
}

// Whether it agrees, and is just what's saved.
spec fn is_chosen_well(db: State, user: User, it: Chosen) -> Bool {
  does_agree(db, user, it.id)
    and db.measurements.row(it.id) is none
    and db.submissions.row(it.id) is some(stored)
    and stored.owner == it.collector_id
    and access.unseal(user, stored) == it.saved
}
