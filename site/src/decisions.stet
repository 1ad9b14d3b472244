// Sends the Waiting screen's decisions, and has an approval refused once after someone else's
// change. `calls.deciding_on` won't do for that, since a later decision can make it forget one.
import calls { Seen }
import ../../share/fingerprint
import ../../share/records { Reading }
import ../../src/review
import ../../src/submissions { Unapproved }
import ./changes { Card, Changes }

pub fn reading_of(submission: Unapproved) -> Reading {
  Reading { observation: submission.observation, remark_count: submission.remarks.size }
}

fn cards_of(unapproved: [Unapproved]) -> Map<Text, Card> {
  Map.of(unapproved, it => {
    (
      it.id,
      Card {
        reading: reading_of(it),
        is_sent_back: it.is_sent_back,
        agrees: it.agrees,
        is_own: it.may_change,
      },
    )
  })
}

// An approval that has to be stopped is sent with one of these, which nothing saved can match. If
// it weren't sent at all, the page would take the rest of a double click for a second press.
const unread_remark_count = -1
const unread_fingerprint = ""

pub helper decisions_on(unapproved: [Unapproved]) {
  var news = Changes(cards_of(unapproved))

  task follow {
    restart on unapproved

    @news.follow(cards_of(unapproved))
  }

  pub fn approve(id: Text, take reading: Reading) {
    if @news.stops_card(id) { reading.remark_count = unread_remark_count }

    // allow(unchecked-edit): `news` has followed every refresh.
    await decide([id], () => await Server.review.approve(id, Seen.of(reading))) catch refusal {
      if is_warning(refusal) { @news.warned_at_card(id) }
      fail refusal
    }
  }

  // Returns how many were approved.
  pub fn approve_agreeing(readings: List<(Text, Reading)>) -> Int {
    seen: Text = if @news.stops_button() { unread_fingerprint } else { fingerprint.of(readings) }
    ids = readings.map(it => it.0)

    // allow(unchecked-edit): `news` has followed every refresh.
    await decide(ids, () => await Server.review.approve_agreeing(Seen.of(seen))) catch refusal {
      if is_warning(refusal) { @news.warned_at_button() }
      fail refusal
    }
  }

  // What `send` does to those measurements is the supervisor's own doing, and stops nothing.
  pub fn decide<T>(ids: List<Text>, send: fn() -> T fails calls.CallError) -> T {
    @news.begin_deciding(ids)
    reply = await send() catch refusal {
      @news.fail_deciding(ids)
      await next_draw()  // so that a warning covers the change that came with it
      fail refusal
    }

    await next_draw()
    @news.end_deciding(ids)
    reply
  }
}

fn is_warning(refusal: calls.CallError) -> Bool { refusal.code == "changed_elsewhere" }
