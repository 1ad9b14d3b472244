// The button that approves all the waiting measurements that agree.
import icons { Icon }
import widgets/dialog
import widgets/toasts
import ../../src/submissions { Unapproved }
import ./decisions { decisions_on, reading_of }

// A press is refused if those that agree are no longer just the ones that were on screen.
pub view ApproveAgreeing(unapproved: [Unapproved], decisions: decisions_on) {
  live readings = unapproved.filter(it => it.agrees).map(it => (it.id, reading_of(it)))

  fn approve() {
    // This is read before asking, so that the answer is about the number in the question.
    (shown, count) = (copy @readings, @readings.size)
    is_sure = await dialog.confirm(
      "Approve {measurements(count)}?",
      detail: "An approved measurement counts at once, and can't be changed.",
      accept: if count == 1 { "Approve it" } else { "Approve them" },
    )
    if not is_sure { return }
    approved = await decisions.approve_agreeing(shown)
    toasts.show("Approved {measurements(approved)}.", kind: :success)
  }

  if not @readings.is_empty() {
    <div class="row">
      <button class="primary" on.click={await approve()}>
        <Icon name={icons.check_check}/>
        "Approve the {@readings.size.with_noun("that agrees", "that agree")}"
      </button>
    </div>
  }
}

fn measurements(count: Int) -> Text { count.with_noun("measurement", "measurements") }
