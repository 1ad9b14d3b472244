// Approving all the measurements that agree, as the server sees it.
import calls { Edit, Seen }
import tasks
import server/scenarios { anonymous, kill, start }
import ../share/records { Observation }
import ./january { January }
import ./main { play }
import ./measurements
import ./review
import ./submissions
import ./team { as_read }

with scenarios

test "only a supervisor approves three hundred in one go, and that lasts" {
  set_time_limit(2m)
  play(() => {
    book = January()
    for _ in 0..300 { _ = book.weigh("2.6") }

    approving = Server.review.approve_agreeing(book.team.shown())
    for person in [book.ama, book.abena] {
      expect person.send(approving) fails e and e.message.starts_with("Only a supervisor can")
    }

    expect anonymous().post_call(approving).status() == 401
    expect book.per_kg() == "8.00" and book.unapproved_ids().size == 300

    expect book.esi.send(approving) == 300
    expect book.per_kg() == "7.69" and book.unapproved_ids() == []
    kill()
    start([])
    expect book.per_kg() == "7.69" and book.unapproved_ids() == []
  })
}

type Change =
  | corrected
  | noted
  | remarked_on
  | sent_back
  | withdrawn
  | replaced
  | joined
  | approved
  | outdone

test "none is approved if those that agree aren't just the ones that the supervisor saw" {
  play(() => {
    book = January()
    January { ama, esi, yaw, .. } = book
    (untouched_id, id, sent) = (book.weigh("2.5"), book.weigh("2.8"), book.weighing("2.8"))
    approving = Server.review.approve_agreeing(book.team.shown())
    match each(Change.all) {
      :corrected => book.correct(id, "2.8", "2.7")
      :noted => _ =
        ama.send(Server.submissions.correct(id, Edit.of(sent, Observation { ..sent, note: "Wet" })))
      :remarked_on => {
        // It ends up as it was, but isn't marked as unchanged.
        book.correct(id, "2.8", "28")
        yaw.send(Server.review.send_back(id, Seen.of(book.weighing("28")), "Too heavy"))
        book.correct(id, "28", "2.8")
      }
      :sent_back => yaw.send(Server.review.send_back(id, Seen.of(sent), "Too heavy"))
      :withdrawn => ama.send(Server.submissions.withdraw(id, Seen.of(sent)))
      :replaced => {
        ama.send(Server.submissions.withdraw(id, Seen.of(sent)))
        _ = book.kofi.send(Server.submissions.submit(sent))
      }
      :joined => _ = book.weigh("2.6")
      :approved => yaw.send(Server.review.approve(id, as_read(sent)))
      :outdone => _ = book.team.measure("Ho Maize tin = 2.2 kg")  // Now 2.8 kg is flagged.
    }

    left = book.unapproved_ids()
    expect esi.send(approving) fails e and e.code == "changed_elsewhere"
    expect book.unapproved_ids() == left

    _ = esi.send(Server.review.approve_agreeing(book.team.shown()))
    expect ama.send(Server.measurements.one(untouched_id)).approver == "Esi"
  })
}

test "a new measurement that doesn't agree doesn't stop a press" {
  play(() => {
    book = January()
    _ = book.weigh("2.6")
    approving = Server.review.approve_agreeing(book.team.shown())
    odd_id = book.weigh("9")
    expect book.esi.send(approving) == 1 and book.unapproved_ids() == [odd_id]
  })
}

// The first press makes the 2.9 kg agree, which neither supervisor has seen.
test "of two supervisors' presses and a correction at once, just one is saved" {
  play(() => {
    book = January()
    ids = ["2.4", "2.75", "2.9"].map(kilograms => book.weigh(kilograms))
    approving = Server.review.approve_agreeing(book.team.shown())
    correcting =
      Server.submissions.correct(ids[1], Edit.of(book.weighing("2.75"), book.weighing("9")))
    simulate(only: [], () => {
      were_saved = tasks.map_index(3, i => {
        reply = match i {
          0 => book.esi.post_call(approving)
          1 => book.yaw.post_call(approving)
          else => book.ama.post_call(correcting)
        }

        reply.status() == 200
      })

      expect were_saved.count(it => it) == 1
      expect book.unapproved_ids() == if were_saved[2] { ids[..] } else { ids[2..] }
      expect book.per_kg() == if were_saved[2] { "8.00" } else { "7.84" }
    })
  })
}

test "a press is never half done, even if the server crashes or its disk fails" {
  set_time_limit(2m)
  play(() => {
    book = January()
    ids = ["2.4", "2.75", "2.9"].map(kilograms => book.weigh(kilograms))
    approving = Server.review.approve_agreeing(book.team.shown())
    same_call = book.esi.with_header("idempotency-key", "first-press")
    reply = simulate(() => same_call.post_call(approving))

    is_done = book.unapproved_ids() == ids[2..] and book.per_kg() == "7.84"
    is_undone = book.unapproved_ids() == ids and book.per_kg() == "8.00"
    expect is_done or (is_undone and reply.end != :status(200))
    expect same_call.send(approving) == 2 and book.unapproved_ids() == ids[2..]
  })
}
