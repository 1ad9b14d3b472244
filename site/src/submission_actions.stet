// The buttons on a measurement that hasn't been approved.
import calls
import editing { Draft }
import icons { Icon }
import widgets/dialog
import widgets/toasts
import ../../share/catalog { Catalog }
import ../../src/submissions { Unapproved }
import ./decisions { decisions_on, reading_of }
import ./reason_dialog { ReasonDialog }
import ./record_fields { ObservationFields }

// `decisions` sends each decision with the figures that were on screen, and the server refuses it
// if they've changed. But the screen updates by itself, so it may show a change that nobody has
// read. For Approve, `decisions` remembers such a change until it has warned of it. The other
// buttons make nothing count, so `figures` will do for them, though it may forget an old change.
pub view SubmissionActions(
  submission: Unapproved,
  catalog: Catalog,
  may_decide: Bool,
  decisions: decisions_on,
) {
  live figures = calls.deciding_on(submission.observation)

  var is_correcting = false
  var is_sending_back = false

  <div class="row">
    if submission.may_change {
      <button on.click={@is_correcting = true}><Icon name={icons.pencil}/>"Correct"</button>
      <button
        class="ghost"
        on.click={
          if await dialog.confirm(
            "Withdraw this measurement?",
            accept: "Withdraw it",
            is_destructive: true,
          ) {
            await decisions.withdraw(submission.id, @figures.seen)
          }
        }
      >
        "Withdraw"
      </button>
    }
    if may_decide and not submission.is_sent_back {
      <button on.click={@is_sending_back = true}>"Send back"</button>
      <button
        class="primary"
        on.click={
          await decisions.approve(submission.id, reading_of(submission))
          toasts.show("Approved. It now counts.", kind: :success)
        }
      >
        <Icon name={icons.check}/>"Approve"
      </button>
    } else if may_decide and not submission.may_change {
      <button
        on.click={
          if await dialog.confirm(
            "Discard this measurement?",
            accept: "Discard it",
            is_destructive: true,
          ) {
            await decisions.discard(submission.id, @figures.seen)
          }
        }
      >
        "Discard"
      </button>
    }
  </div>
  if @is_correcting {
    <Editor submission={submission} catalog={catalog} on.close={@is_correcting = false}/>
  }
  if @is_sending_back {
    <ReasonDialog
      title="Send back to {submission.collector}"
      detail="They can correct “{submission.finding}” and send it again."
      accept="Send it back"
      on.answer={await decisions.send_back(submission.id, @figures.seen, value)}
      on.close={@is_sending_back = false}
    />
  }
}

view Editor(submission: Unapproved, catalog: Catalog, on.close) {
  var draft = Draft.of(submission.observation)

  <dialog.Dialog aria-label="Correct this measurement" on.close={on.close()}>
    <form
      edits={edit @draft}
      key={submission.id}
      on.submit={
        await Server.submissions.correct(submission.id, form)
        on.close()
      }
    >
      <h2>"Correct this measurement"</h2>
      <ObservationFields found={edit @draft} catalog={catalog}/>
      <footer>
        <button type="button" on.click={on.close()}>"Cancel"</button>
        <button class="primary">"Send again"</button>
      </footer>
    </form>
  </dialog.Dialog>
}
