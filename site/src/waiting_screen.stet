// Measurements that haven't been approved. A supervisor sees everyone's, and a collector their own.
import locale
import ../../share/catalog { Catalog }
import ../../src/account
import ../../src/comparison { Comparison }
import ../../src/lists
import ../../src/submissions { Unapproved }
import ./layout { Measuring }
import ./parts { Renames }
import ./submission_actions { SubmissionActions }

view WaitingScreen() at "/measurements/waiting" in Measuring {
  live me = await Server.account.me()
  live catalog = await Server.lists.all()
  live unapproved = await Server.submissions.list()

  <title>"Waiting measurements"</title>
  if @unapproved.is_empty() {
    <p class="empty">
      if @me.may_supervise {
        "Nothing is waiting for approval."
      } else {
        "Nothing of yours is waiting."
      }
    </p>
  }
  for submission in @unapproved.sorted_by(it => not it.is_my_turn) {
    <SubmissionCard submission={submission} catalog={@catalog} may_decide={@me.may_supervise}/>
  }
}

view SubmissionCard(submission: Unapproved, catalog: Catalog, may_decide: Bool) {
  live observation = submission.observation

  <div class="card submission" tabindex="-1">
    <div class="stack">
      <hgroup>
        <h2>"{submission.names.crop} in {submission.names.market}: {submission.finding}"</h2>
        <p>
          "{locale.date(@observation.day)} · measured by {submission.collector}"
          if submission.collector_email is some(email) { " ({email})" }
        </p>
      </hgroup>
      if not @observation.note.is_blank() { <p class="note">{@observation.note}</p> }
      if not submission.renames.is_empty() { <p><Renames renames={submission.renames}/></p> }
      <Benchmarks comparison={submission.comparison} market={submission.names.market}/>
      if submission.sent_back is some(remark) {
        <p class="alert danger">"{remark.supervisor} sent this back: {remark.reason}"</p>
      }
    </div>
    <SubmissionActions submission={submission} catalog={catalog} may_decide={may_decide}/>
  </div>
}

view Benchmarks(comparison: Comparison, market: Str) {
  <p class="benchmarks">
    if comparison.benchmarks.is_empty() {
      "No market has an approved figure for this yet."
    } else {
      "Approved so far:"
    }
    for benchmark in comparison.benchmarks key benchmark.market {
      <span class="badge" class.success={benchmark.market == market}>
        "{benchmark.market} {benchmark.average}"
      </span>
    }
  </p>
  if comparison.surprise is some(percent) {
    direction = if percent > 0 { "above" } else { "below" }
    <p class="alert warning">"That's {percent.abs()}% {direction} the average in {market}."</p>
  }
}
