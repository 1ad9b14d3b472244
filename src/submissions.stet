// Measurements that haven't been approved. They're in a table of their own, which nothing that
// works out a price ever reads.
import calls { Edit, Seen }
import time
import server/backend { Request, Tx, User }
import server/members { Members }
import server/private_rows { Private }
import server/saved_state
import ../share/records { Observation }
import ./access
import ./account
import ./comparison { Comparison }
import ./pools { Pool, Pools }
import ./renames { Renaming }
import ./roles { Role }
import ./state { database, Round, State, Submission }
import ./validation
import ./wording { Names, Remark }

// A remark, and what the measurement said then, by the names that it had then.
pub data RemarkOn { remark: Remark, names: Names, finding: Text, day: time.Date, note: Text }

pub data Unapproved {
  key id: Text,
  observation: Observation,
  names: Names,
  finding: Text,
  collector: Text,
  collector_email: Text?,   // Two people may share a name.
  remarks: List<RemarkOn>,  // Oldest first.
  is_sent_back: Bool,
  is_sent_again_unchanged: Bool,
  renames: List<Renaming>,
  comparison: Comparison,
  agrees: Bool,
  may_change: Bool,
  is_my_turn: Bool,
}

// Email addresses are kept with the accounts, which a query that takes the State can't read.
export query list(user: User, request: Request) -> List<Unapproved> {
  // The reply has only what its caller may see of the saved data.
  claim if succeeds {
    any saved_state.Database<State>.state(_) returned db {
      every it in result { access.may_see(db.value, user, it.id) }
    }
  }

  claim if succeeds and user.role < Role.supervisor.rank() {
    every it in result { it.collector_email is none }
  }

  accounts = database.members()
  database.read(request, db => shown_to(user, db, accounts))
}

// Those that the user may see, oldest first.
pub fn shown_to(user: User, db: State, accounts: Members) -> List<Unapproved> {
  claim if succeeds {
    every it in result { access.may_see(db, user, it.id) }
  }

  claim if succeeds and user.role < Role.supervisor.rank() {
    every it in result { it.collector_email is none }
  }

  var known = Pools()
  access.submission_ids(db, user).map(id => {
    (collector_id, saved) = access.submission(db, user, id)
    pool = known.of_crop(db, saved.observation.subject.crop_id)
    Unapproved {
      id,
      observation: saved.observation,
      names: wording.names(db, saved.observation.subject),
      finding: wording.finding(db, saved.observation),
      collector: account.name_of(db, collector_id),
      collector_email: access.email_of(accounts, user, collector_id),
      remarks: saved.rounds().map(round => describe_round(db, round)),
      is_sent_back: saved.sent_back is not none,
      is_sent_again_unchanged: is_sent_again_unchanged(saved),
      renames: renames.since(db, saved.observation),
      comparison: comparison.compare(db, pool.value, saved.observation),
      agrees: agrees(pool.value, saved),
      may_change: access.may_change_work_of(user, collector_id),
      is_my_turn: access.is_turn_of(db, user, id),
    }
  })
}

fn describe_round(db: State, round: Round) -> RemarkOn {
  Round { objection, observation } = round
  RemarkOn {
    remark: wording.remark(db, objection),
    names: wording.names(db, observation.subject, as_of: objection.at),
    finding: wording.finding(db, observation, as_of: objection.at),
    day: observation.day,
    note: observation.note,
  }
}

// Whether it's waiting, and all but its note is as it was when it was last sent back.
fn is_sent_again_unchanged(saved: Submission) -> Bool {
  last = saved.earlier.last() else return false
  saved.sent_back is none
    and saved.observation == Observation { ..last.observation, note: saved.observation.note }
}

// Whether it's routine enough to be approved in one go with others. `pool` is that of its crop.
pub fn agrees(pool: Pool, saved: Submission) -> Bool {
  saved.sent_back is none
    and not is_sent_again_unchanged(saved)
    and comparison.matches_own_figure(pool, saved.observation)
}

export query count_for_me(user: User, db: State) -> Int {
  claim if succeeds { result <= access.submission_ids(db, user).size }

  access.submission_ids(db, user).count(id => access.is_turn_of(db, user, id))
}

// Returns the new measurement's id.
export mutation submit(user: User, edit db: State, edit tx: Tx, observation: Observation) -> Text {
  access.check_collector(user)
  validation.check_observation(db, observation, tx.now)
  id = tx.new_id()
  db.submissions.insert(id, Private(user.id, Submission { observation }))
  id
}

// If the measurement was sent back, this sends it in again. Its remarks stay on it.
export mutation correct(
  user: User,
  edit db: State,
  edit tx: Tx,
  id: Text,
  change: Edit<Observation>,
) -> Observation {
  saved = access.own_submission(db, user, id)
  observation = change.over(saved.observation)
  validation.check_observation(db, observation, tx.now)
  db.submissions.put(id, Private(user.id, Submission { observation, earlier: saved.rounds() }))
  observation
}

export mutation withdraw(user: User, edit db: State, id: Text, seen: Seen<Observation>) {
  seen.check_unchanged(access.own_submission(db, user, id).observation)
  db.submissions.remove(id)
}
