// Measurements that haven't been approved. A supervisor sees everyone's, and a collector their own.
import locale
import ../../share/catalog { Catalog }
import ../../src/account
import ../../src/comparison { Comparison, Flag }
import ../../src/lists
import ../../src/submissions { RemarkOn, Unapproved }
import ./approve_agreeing { ApproveAgreeing }
import ./decisions { decisions_on }
import ./layout { Measuring }
import ./parts { Renames }
import ./submission_actions { SubmissionActions }

view WaitingScreen() at "/measurements/waiting" in Measuring {
  live me = await Server.account.me()
  live catalog = await Server.lists.all()
  live unapproved = await Server.submissions.list()
  live decisions = decisions_on(@unapproved)

  <title>"Waiting measurements"</title>
  if @me.may_supervise {
    <ApproveAgreeing unapproved={@unapproved} decisions={@decisions}/>
  }
  if @unapproved.is_empty() {
    <p class="empty">
      if @me.may_supervise {
        "Nothing is waiting for approval."
      } else {
        "Nothing of yours is waiting."
      }
    </p>
  }
  for submission in @unapproved.sorted_by(it => not it.is_my_turn) {
    <SubmissionCard
      submission={submission}
      catalog={@catalog}
      may_decide={@me.may_supervise}
      decisions={@decisions}
    />
  }
}

view SubmissionCard(
  submission: Unapproved,
  catalog: Catalog,
  may_decide: Bool,
  decisions: decisions_on,
) {
  live observation = submission.observation

  <div class="card submission" tabindex="-1">
    <div class="stack">
      <hgroup>
        <h2>"{submission.names.crop} in {submission.names.market}: {submission.finding}"</h2>
        <p>
          "{locale.date(@observation.day)} · measured by {submission.collector}"
          if submission.collector_email is some(email) { " ({email})" }
        </p>
      </hgroup>
      if not @observation.note.is_blank() { <p class="note">{@observation.note}</p> }
      if not submission.renames.is_empty() { <p><Renames renames={submission.renames}/></p> }
      <ComparisonLines comparison={submission.comparison} market={submission.names.market}/>
      for i, shown in submission.remarks key i {
        is_open = submission.is_sent_back and i == submission.remarks.size - 1
        <RemarkNotice shown={shown} is_open={is_open}/>
      }
      if submission.is_sent_again_unchanged {
        <p><span class="badge warning">"Sent again unchanged"</span></p>
      }
    </div>
    <SubmissionActions
      submission={submission}
      catalog={catalog}
      may_decide={may_decide}
      decisions={decisions}
    />
  </div>
}

// A remark is open until the collector sends the measurement again.
view RemarkNotice(shown: RemarkOn, is_open: Bool) {
  RemarkOn { remark, names, finding, day, note } = shown

  <div class="alert remark" class.danger={is_open}>
    <p>"{remark.supervisor} sent this back: {remark.reason}"</p>
    <small>
      "On {locale.date(remark.day)} it said: {names.crop} in {names.market}, {finding}, measured on {locale.date(day)}"
    </small>
    if not note.is_blank() { <small class="note">{note}</small> }
  </div>
}

table introduction(is_empty: Bool, is_seasonal: Bool) -> Str {
  true  | false => "No market has an approved figure for this yet."
  true  | true  => "No market has an approved figure for that day."
  false | false => "Approved so far:"
  false | true  => "Approved for that day:"
}

view ComparisonLines(comparison: Comparison, market: Str) {
  Comparison { figures, chain_weight, flag, is_seasonal } = comparison

  if not figures.is_empty() or chain_weight is none {
    <p class="comparison">
      {introduction(figures.is_empty(), is_seasonal)}
      for figure in figures key figure.market {
        <span class="badge" class.success={figure.market == market}>
          "{figure.market} {figure.quantity}"
        </span>
      }
    </p>
  }
  if chain_weight is some(weight) {
    <p class="comparison">"{market}'s other measurements make it {weight}."</p>
  }
  if flag is some(Flag { percent, is_above }) {
    side = if is_above { "above" } else { "below" }
    <p class="alert warning">
      "That's {percent}% {side} {chain_weight else "the average in {market}"}."
    </p>
  }
}
