// Who may see and do what. Queries and mutations ask these functions, and don't test the user
// themselves.
import calls
import server/backend { User }
import server/members { Members }
import server/private_rows { Private }
import ./roles { Role }
import ./state { Price, State, Submission }

pub fn may_record(user: User) -> Bool { user.role >= Role.collector.rank() }
pub fn may_supervise(user: User) -> Bool { user.role >= Role.supervisor.rank() }

const not_a_collector = "Ask a supervisor to make you a collector first."

pub fn check_collector(user: User) {
  if not may_record(user) { fail calls.forbidden(not_a_collector) }
}

// `task` completes the sentence "Only a supervisor can…".
pub fn check_supervisor(user: User, task: Str) {
  if not may_supervise(user) { fail calls.forbidden("Only a supervisor can {task}.") }
}

// Returns someone's email address, or none if the user may not see it.
pub fn email_of(accounts: Members, user: User, member_id: Str) -> Text? {
  claim if result is not none { user.role >= Role.supervisor.rank() }

  if not may_supervise(user) { return none }
  copy try accounts.get(member_id)?.name
}

// ## Prices

pub type PriceAction = read | correct | delete

// Returns why `user` may not do `action` to this price, or none if they may. Queries ask this too,
// so the page offers only what the server would allow.
pub fn price_refusal(user: User, saved: Price, action: PriceAction) -> Str? {
  price_rules(action, saved.collector_id == user.id, may_record(user), may_supervise(user))
}

table price_rules(action: PriceAction, is_own: Bool, records: Bool, supervises: Bool) -> Str? {
  :read    | _    | _     | _    => none
  _        | _    | false | _    => not_a_collector
  _        | true | _     | _    => none
  :delete  | _    | _     | true => none
  :delete  | _    | _     | _    => "Only its collector or a supervisor can delete a price."
  :correct | _    | _     | _    => "Only its collector can correct a price."
}

pub fn price(db: State, user: User, id: Str, action: PriceAction) -> Price {
  saved = db.prices.get(id) else fail calls.not_found("That price has been deleted.")
  if price_refusal(user, saved, action) is some(reason) { fail calls.forbidden(reason) }
  saved
}

// ## Unapproved measurements

// Returns none if the user may not see it.
pub fn unseal(user: User, stored: Private<Submission>) -> Submission? {
  claim (result is not none) == (stored.owner == user.id or user.role >= Role.supervisor.rank())

  if stored.owner != user.id and not may_supervise(user) { return none }
  copy try stored.read(private_rows.read_as(stored.owner))
}

pub spec fn may_see(db: State, user: User, id: Str) -> Bool {
  stored = db.submissions.row(id) else return false
  stored.owner == user.id or user.role >= Role.supervisor.rank()
}

pub fn submission_ids(db: State, user: User) -> List<Text> {
  claim every id: Text { result.has(id) == may_see(db, user, id) }

  if may_supervise(user) { return db.submissions.all().keys() }
  db.submissions.all_with_key(it => it.collector, user.id).keys()
}

// Returns its collector's id too. Someone else's is refused just as one that has gone is.
pub fn submission(db: State, user: User, id: Str) -> (Text, Submission) {
  if db.measurements.has(id) {
    fail calls.forbidden("That measurement has been approved, and can't be changed any more.")
  }

  if db.submissions.get(id) is some(stored) and unseal(user, stored) is some(saved) {
    return (stored.owner, saved)
  }

  fail calls.not_found("That measurement has been withdrawn.")
}

pub fn may_change_work_of(user: User, collector_id: Str) -> Bool {
  collector_id == user.id and may_record(user)
}

pub fn own_submission(db: State, user: User, id: Str) -> Submission {
  check_collector(user)
  (collector_id, saved) = submission(db, user, id)
  if not may_change_work_of(user, collector_id) {
    fail calls.forbidden("Only its collector can change a measurement.")
  }

  saved
}

// A measurement waits for a supervisor, unless it has been sent back to its collector.
pub fn is_turn_of(db: State, user: User, id: Str) -> Bool {
  (collector_id, saved) = submission(db, user, id)
  if saved.sent_back is none { may_supervise(user) } else { may_change_work_of(user, collector_id) }
}
