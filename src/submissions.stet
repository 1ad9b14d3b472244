// Measurements that haven't been approved. They're in a table of their own, which nothing that
// works out a price ever reads.
import calls { Edit, Seen }
import server/backend { Tx, User }
import server/private_rows { Private }
import ../share/records { Observation }
import ./access
import ./account
import ./comparison { Comparison }
import ./state { State, Submission }
import ./validation
import ./wording { Names, Remark }

pub data Unapproved {
  key id: Text,
  observation: Observation,
  names: Names,
  finding: Text,
  collector: Text,
  sent_back: Remark?,
  comparison: Comparison,
  may_change: Bool,
  is_my_turn: Bool,
}

// Those that the user may see, oldest first.
export query list(user: User, db: State) -> List<Unapproved> {
  claim if succeeds {
    every it in result { access.may_see(db, user, it.id) }
  }

  access.submission_ids(db, user).map(id => {
    (collector_id, saved) = access.submission(db, user, id)
    Unapproved {
      id,
      observation: saved.observation,
      names: wording.names(db, saved.observation.subject),
      finding: wording.finding(db, saved.observation),
      collector: account.name_of(db, collector_id),
      sent_back: saved.sent_back.map(objection => wording.remark(db, objection)),
      comparison: comparison.compare(db, saved.observation),
      may_change: access.may_change_work_of(user, collector_id),
      is_my_turn: access.is_turn_of(db, user, id),
    }
  })
}

export query count_for_me(user: User, db: State) -> Int {
  claim if succeeds { result <= access.submission_ids(db, user).size }

  access.submission_ids(db, user).count(id => access.is_turn_of(db, user, id))
}

// Returns the new measurement's id.
export mutation submit(user: User, edit db: State, edit tx: Tx, observation: Observation) -> Text {
  access.check_collector(user)
  validation.check_observation(db, observation, tx.now)
  id = tx.new_id()
  db.submissions.insert(id, Private(user.id, Submission { observation }))
  id
}

// If the measurement was sent back, this sends it in again.
export mutation correct(
  user: User,
  edit db: State,
  edit tx: Tx,
  id: Text,
  change: Edit<Observation>,
) -> Observation {
  observation = change.over(access.own_submission(db, user, id).observation)
  validation.check_observation(db, observation, tx.now)
  db.submissions.put(id, Private(user.id, Submission { observation }))
  observation
}

export mutation withdraw(user: User, edit db: State, id: Text, seen: Seen<Observation>) {
  seen.check_unchanged(access.own_submission(db, user, id).observation)
  db.submissions.remove(id)
}
