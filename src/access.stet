// Who may see and do what. Queries and mutations ask these functions, and don't test the user
// themselves.
import calls
import server/backend { User }
import ./roles { Role }

pub fn may_record(user: User) -> Bool { user.role >= Role.collector.rank() }
pub fn may_supervise(user: User) -> Bool { user.role >= Role.supervisor.rank() }

// `task` completes the sentence "Only a supervisor can…".
pub fn check_supervisor(user: User, task: Str) {
  if not may_supervise(user) { fail calls.forbidden("Only a supervisor can {task}.") }
}
