// A supervisor's decisions about measurements.
import calls { Seen }
import server/backend { Tx, User }
import server/private_rows { Private }
import ../share/records { Observation, Reading, Reason }
import ./access
import ./state { Measurement, Objection, State, Submission }

// Moves a measurement to the table of those that count. It keeps its id.
export mutation approve(user: User, edit db: State, edit tx: Tx, id: Text, seen: Seen<Reading>) {
  // The supervisor has been shown these figures, and every remark that was made on the way.
  claim if succeeds {
    (old db).submissions.row(id) is some(stored)
      and access.unseal(user, stored) is some(sent)
      and seen.value.observation == sent.observation
      and seen.value.remark_count == sent.earlier.size
      and sent.sent_back is none
  }

  access.check_supervisor(user, "approve a measurement")
  (collector_id, saved) = waiting(db, user, id)
  seen.check_unchanged(Reading { observation: saved.observation, remark_count: saved.earlier.size })
  db.submissions.remove(id)
  db.measurements.insert(id, Measurement {
    collector_id,
    observation: saved.observation,
    approver_id: user.id,
    approved_at: tx.now,
  })
}

export mutation send_back(
  user: User,
  edit db: State,
  edit tx: Tx,
  id: Text,
  seen: Seen<Observation>,
  reason: Reason,
) {
  access.check_supervisor(user, "send a measurement back")
  (collector_id, saved) = waiting(db, user, id)
  seen.check_unchanged(saved.observation)
  objection = Objection { supervisor_id: user.id, at: tx.now, reason }
  db.submissions.put(id, Private(collector_id, Submission { ..saved, sent_back: objection }))
}

// Clears away a measurement that was sent back and never corrected, as when its collector has left.
export mutation discard(user: User, edit db: State, id: Text, seen: Seen<Observation>) {
  access.check_supervisor(user, "discard a measurement")
  (_, saved) = access.submission(db, user, id)
  if saved.sent_back is none {
    fail calls.invalid("That measurement is waiting for you to approve it or send it back.")
  }

  seen.check_unchanged(saved.observation)
  db.submissions.remove(id)
}

// An approved measurement never changes, so its id says just what the supervisor saw.
export mutation retire(user: User, edit db: State, edit tx: Tx, id: Text, reason: Reason) {
  access.check_supervisor(user, "retire a measurement")
  saved = db.measurements.get(id) else fail calls.not_found("That measurement isn't approved.")
  if saved.retired is not none {
    fail calls.invalid("That measurement has already been retired.")
  }

  objection = Objection { supervisor_id: user.id, at: tx.now, reason }
  db.measurements.put(id, Measurement { ..saved, retired: objection })
}

// Returns a measurement and who sent it, if it's still waiting.
fn waiting(db: State, user: User, id: Str) -> (Text, Submission) {
  (collector_id, saved) = access.submission(db, user, id)
  if saved.sent_back is not none {
    fail calls.invalid("That measurement has been sent back to its collector.")
  }

  (collector_id, saved)
}
