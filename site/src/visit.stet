// A collector enters many records on one visit to a market, so each form starts from the last.
import time
import ../../share/records { Subject }

const nothing_chosen = Subject { market_id: "", crop_id: "", measure_id: "" }

pub var today = time.date(Clock.now())
pub var subject = nothing_chosen
pub var day = time.date(Clock.now())

pub fn go_on_from(last_subject: Subject, last_day: time.Date) {
  (@subject, @day) = (last_subject, last_day)
}

// A phone may keep the page open for days, and mustn't put today's prices under last week's visit.
task start_afresh_each_day {
  loop {
    await sleep(10s)
    now = time.date(Clock.now())
    if now != @today {
      @today = now
      go_on_from(nothing_chosen, now)
    }
  }
}
