// What's missing from a chain, and the ways to supply it.
import icons { Icon }
import locale
import widgets/dialog
import ../../share/catalog { Entry }
import ../../share/records { Subject }
import ../../src/account
import ../../src/borrowing
import ../../src/gaps { Gap, Window }

pub view GapAdvice(gap: Gap, me: account.Profile) {
  live names = gap.names
  live linked = gap.linked_measures.map(it => "one {it.name}")
  live lenders = gap.possible_lenders.map(it => Text(it.name))

  <div class="stack gap">
    <h3>"Missing: what one {@names.measure} of {@names.crop} weighs in {@names.market}"</h3>
    if not @linked.is_empty() {
      <p>
        "Weighing {locale.list(@linked, :disjunction)} would do too, since the counts are known."
      </p>
    }
    for window in gap.windows key window.measure {
      <WindowAdvice window={window} is_alone={@linked.is_empty()}/>
    }
    if not @lenders.is_empty() {
      <p>
        "It could be borrowed from {locale.list(@lenders, :disjunction)}, if a supervisor allows that."
      </p>
    }
    if gap.awaits_approval {
      <p class="status warning">"It has been measured, and is waiting for approval."</p>
    }
    <div class="row">
      if me.may_record and not gap.awaits_approval {
        Subject { market_id, crop_id, measure_id } = gap.subject
        <a
          class="button"
          href="/record/measurement?market={market_id}&crop={crop_id}&measure={measure_id}"
        >
          <Icon name={icons.weight}/>"Record a weighing"
        </a>
      }
      for lender in gap.possible_lenders if me.may_supervise {
        <button on.click={await allow_after_asking(gap, lender)}>
          <Icon name={icons.handshake}/>"Borrow from {lender.name}"
        </button>
      }
    </div>
  </div>
}

// It says which measure it's about, unless that's the only one to weigh.
view WindowAdvice(window: Window, is_alone: Bool) {
  (first, last) = (locale.date(window.first_day), locale.date(window.last_day))
  is_one_day = window.first_day == window.last_day

  <p class="window">
    if is_alone { "A weighing" } else { "For the {window.measure}, a weighing" }
    if is_one_day { " on {first}" } else { " from {first} to {last}" }
    " would be good."
    if window.has_passed {
      if is_one_day { " That day has passed." } else { " Those days have passed." }
    }
  </p>
}

// The permission reaches further than this one gap, which the supervisor may not expect.
fn allow_after_asking(gap: Gap, lender: Entry) {
  is_sure = await dialog.confirm(
    "Let {gap.names.market} borrow from {lender.name}?",
    detail: "This goes for every crop, wherever {gap.names.market} has no chain of its own.",
    accept: "Allow",
  )
  if is_sure {
    await Server.borrowing.allow(gap.subject.market_id, lender.id)
  }
}
