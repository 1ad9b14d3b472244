// A supervisor's decisions about measurements.
part review_proofs

import calls { Seen }
import server/backend { Tx, User }
import server/private_rows { Private }
import ../share/fingerprint
import ../share/records { Observation, Reading, Reason }
import ./access
import ./comparison
import ./pools { Pools }
import ./roles { Role }
import ./state { Measurement, Objection, State, Submission }
import ./submissions

export mutation approve(user: User, edit db: State, edit tx: Tx, id: Text, seen: Seen<Reading>) {
  // The supervisor has been shown these figures, and every remark that was made on the way.
  claim if succeeds {
    (old db).submissions.row(id) is some(stored)
      and access.unseal(user, stored) is some(sent)
      and seen.value.observation == sent.observation
      and seen.value.remark_count == sent.earlier.size
      and sent.sent_back is none
  }

  access.check_supervisor(user, "approve a measurement")
  (collector_id, saved) = waiting(db, user, id)
  seen.check_unchanged(reading_of(saved))
  put_in_force(edit db, user, tx.now, id, collector_id, saved.observation)
}

// Approves every waiting measurement that agrees, and returns how many. `seen` is the fingerprint
// of those that the screen showed to agree, oldest first.
export mutation approve_agreeing(user: User, edit db: State, edit tx: Tx, seen: Seen<Text>) -> Int {
  claim if succeeds { user.role >= Role.supervisor.rank() }

  // Each one that agreed before the press is approved, and every other is left as it was.
  claim if succeeds {
    every id: Text {
      if does_agree(old db, user, id) { is_approved(db, id) } else { is_untouched(old db, db, id) }
    }
  }

  // The supervisor has been shown each one's figures, and every remark that was made on the way.
  claim if succeeds {
    any readings: List<(Text, Reading)> {
      seen.value == fingerprint.of(readings) and every id: Text {
        if does_agree(old db, user, id) { is_read(old db, user, id, readings) }
      }
    }
  }

  access.check_supervisor(user, "approve a measurement")

  // All are chosen before any is approved, since each approval moves its market's figure.
  chosen = agreeing(db, user)
  readings = chosen.map(it => (it.id, reading_of(it.saved)))
  seen.check_unchanged(fingerprint.of(readings))
  for done, it in chosen {
    invariant has_approved_just(old db, db, user, tx.now, chosen[..done])

    put_in_force(edit db, user, tx.now, it.id, it.collector_id, it.saved.observation)
  }

  chosen.size
}

data Chosen { id: Text, collector_id: Text, saved: Submission }

// Oldest first.
fn agreeing(db: State, user: User) -> List<Chosen> {
  claim if succeeds {
    every it in result { is_chosen_well(db, user, it) }
  }

  claim if succeeds {
    every id: Text {
      if does_agree(db, user, id) {
        any it in result { it.id == id }
      }
    }
  }

  var known = Pools(), chosen = List<Chosen>()
  ids = access.submission_ids(db, user)
  for done, id in ids {
    invariant known.is_true_to(db)
    invariant every it in chosen { is_chosen_well(db, user, it) }
    invariant every tried in ids[..done] {
      if does_agree(db, user, tried) {
        any it in chosen { it.id == tried }
      }
    }

    (collector_id, saved) = access.submission(db, user, id)
    pool = known.of_crop(db, saved.observation.subject.crop_id)
    proof comparison.nearness_is_right(db, pool.value, saved.observation)
    if submissions.agrees(pool.value, saved) { chosen.push(Chosen { id, collector_id, saved }) }
  }

  chosen
}

fn reading_of(saved: Submission) -> Reading {
  Reading { observation: saved.observation, remark_count: saved.earlier.size }
}

// Moves a measurement to the table of those that count. It keeps its id.
fn put_in_force(
  edit db: State,
  user: User,
  now: Moment,
  id: Str,
  collector_id: Str,
  observation: Observation,
) {
  db.submissions.remove(id)
  db.measurements.insert(id, Measurement {
    collector_id,
    observation,
    approver_id: user.id,
    approved_at: now,
  })
}

export mutation send_back(
  user: User,
  edit db: State,
  edit tx: Tx,
  id: Text,
  seen: Seen<Observation>,
  reason: Reason,
) {
  access.check_supervisor(user, "send a measurement back")
  (collector_id, saved) = waiting(db, user, id)
  seen.check_unchanged(saved.observation)
  objection = Objection { supervisor_id: user.id, at: tx.now, reason }
  db.submissions.put(id, Private(collector_id, Submission { ..saved, sent_back: objection }))
}

// Clears away a measurement that was sent back and never corrected, as when its collector has left.
export mutation discard(user: User, edit db: State, id: Text, seen: Seen<Observation>) {
  access.check_supervisor(user, "discard a measurement")
  (_, saved) = access.submission(db, user, id)
  if saved.sent_back is none {
    fail calls.invalid("That measurement is waiting for you to approve it or send it back.")
  }

  seen.check_unchanged(saved.observation)
  db.submissions.remove(id)
}

// An approved measurement never changes, so its id says just what the supervisor saw.
export mutation retire(user: User, edit db: State, edit tx: Tx, id: Text, reason: Reason) {
  access.check_supervisor(user, "retire a measurement")
  saved = db.measurements.get(id) else fail calls.not_found("That measurement isn't approved.")
  if saved.retired is not none {
    fail calls.invalid("That measurement has already been retired.")
  }

  objection = Objection { supervisor_id: user.id, at: tx.now, reason }
  db.measurements.put(id, Measurement { ..saved, retired: objection })
}

// Returns a measurement and who sent it, if it's still waiting.
fn waiting(db: State, user: User, id: Str) -> (Text, Submission) {
  (collector_id, saved) = access.submission(db, user, id)
  if saved.sent_back is not none {
    fail calls.invalid("That measurement has been sent back to its collector.")
  }

  (collector_id, saved)
}
