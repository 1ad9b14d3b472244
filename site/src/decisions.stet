// Sends the Waiting screen's decisions, and has an approval refused once after someone else's
// change. `calls.deciding_on` won't do for that, since a later decision can make it forget one.
import calls { Seen }
import ../../share/fingerprint
import ../../share/records { Observation, Reading, Reason }
import ../../src/review
import ../../src/submissions { Unapproved }
import ./changes { Card, Changes }

pub fn reading_of(submission: Unapproved) -> Reading {
  Reading { observation: submission.observation, remark_count: submission.remarks.size }
}

fn cards_of(unapproved: [Unapproved]) -> Map<Text, Card> {
  Map.of(unapproved, it => {
    (
      it.id,
      Card {
        reading: reading_of(it),
        is_sent_back: it.is_sent_back,
        agrees: it.agrees,
        is_own: it.may_change,
      },
    )
  })
}

// An approval that has to be stopped is sent with one of these, which nothing saved can match. If
// it weren't sent at all, the page would take the rest of a double click for a second press.
const refused_remark_count = -1
const refused_fingerprint = ""

pub helper decisions_on(unapproved: [Unapproved]) {
  var changes = Changes(cards_of(unapproved))

  task follow {
    restart on unapproved

    @changes.follow(cards_of(unapproved))
  }

  pub fn approve(id: Text, take reading: Reading) {
    if @changes.stops_card(id) { reading.remark_count = refused_remark_count }

    // allow(unchecked-edit): `changes` has followed every refresh.
    await as_own([id], () => await Server.review.approve(id, Seen.of(reading))) catch refusal {
      if is_warning(refusal) { @changes.warned_at_card(id) }
      fail refusal
    }
  }

  // Returns how many were approved.
  pub fn approve_agreeing(readings: List<(Text, Reading)>) -> Int {
    seen: Text = if @changes.stops_button() {
      refused_fingerprint
    } else {
      fingerprint.of(readings)
    }

    ids = readings.map(it => it.0)

    // allow(unchecked-edit): `changes` has followed every refresh.
    await as_own(ids, () => await Server.review.approve_agreeing(Seen.of(seen))) catch refusal {
      if is_warning(refusal) { @changes.warned_at_button() }
      fail refusal
    }
  }

  pub fn send_back(id: Text, seen: Seen<Observation>, reason: Reason) {
    await as_own([id], () => await Server.review.send_back(id, seen, reason))
  }

  pub fn withdraw(id: Text, seen: Seen<Observation>) {
    await as_own([id], () => await Server.submissions.withdraw(id, seen))
  }

  // One that's sent back doesn't agree, so its going stops nothing. Sending this by `as_own`
  // would cancel the warning that someone else had sent it back.
  pub fn discard(id: Text, seen: Seen<Observation>) { await Server.review.discard(id, seen) }

  // Keeps what `send` does to those measurements from being taken for someone else's change.
  fn as_own<T>(ids: List<Text>, send: fn() -> T fails calls.CallError) -> T {
    @changes.begin_deciding(ids)
    reply = await send() catch refusal {
      @changes.fail_deciding(ids)
      await next_draw()  // so that a warning covers the change that came with it
      fail refusal
    }

    await next_draw()
    @changes.end_deciding(ids)
    reply
  }
}

fn is_warning(refusal: calls.CallError) -> Bool { refusal.code == "changed_elsewhere" }
