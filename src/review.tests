import calls { Edit }
import server/scenarios
import ./main { play }
import ./measurements
import ./submissions
import ./team { Team, as_read }

with scenarios

const weighed = "Tamale Maize tin = 2.5 kg"
const reweighed = "Tamale Maize tin = 3 kg"

test "once a measurement is approved, its collector can't change or withdraw it" {
  play(() => {
    team = Team()
    (id, sent) = (team.measure(weighed), team.observation(weighed))
    change = Edit.of(sent, team.observation(reweighed))
    refusal = "That measurement has been approved, and can't be changed any more."
    expect team.collector.send(Server.submissions.correct(id, change)) fails e
      and e.message == refusal
    expect team.collector.send(Server.submissions.withdraw(id, Seen.of(sent))) fails e
      and e.message == refusal

    approved = team.collector.send(Server.measurements.one(id))
    expect approved.finding == "1 tin weighs 2.5 kg"
    expect approved.collector == "ama" and approved.approver == "Supervisor"
    expect team.supervisor.send(Server.submissions.list()).is_empty()
  })
}

test "a collector can't approve, send back, discard or retire, even their own" {
  play(() => {
    team = Team()
    (id, seen) = (team.submit(weighed), Seen.of(team.observation(weighed)))
    for call in [
      Server.review.approve(id, as_read(seen.value)),
      Server.review.send_back(id, seen, "Too light"),
      Server.review.discard(id, seen),
      Server.review.retire(team.measure(weighed), "Too light"),
    ] {
      expect team.collector.send(call) fails e and e.message.starts_with("Only a supervisor can")
    }
  })
}

test "a measurement isn't approved if it has changed since the supervisor saw it" {
  play(() => {
    team = Team()
    (id, sent) = (team.submit(weighed), team.observation(weighed))
    _ = team.collector.send(
      Server.submissions.correct(id, Edit.of(sent, team.observation(reweighed)))
    )
    expect team.supervisor.send(Server.review.approve(id, as_read(sent))) fails e
      and e.code == "changed_elsewhere"
    expect team.collector.send(Server.measurements.one(id)) fails e and e.kind is :not_found
  })
}

test "a measurement that's sent back can't be approved until it's sent again" {
  play(() => {
    team = Team()
    (id, sent) = (team.submit(weighed), team.observation(weighed))
    team.supervisor.send(Server.review.send_back(id, Seen.of(sent), "Was it heaped?"))
    expect team.collector.send(Server.submissions.list())[0].remarks[0].remark.reason
      == "Was it heaped?"

    approving = Server.review.approve(id, as_read(sent, remark_count: 1))
    expect team.supervisor.send(approving) fails e and e.message.contains("has been sent back")
    _ = team.collector.send(Server.submissions.correct(id, Edit.of(sent, sent)))
    team.supervisor.send(approving)
  })
}

test "a retired measurement stays on record, with the first reason that was given" {
  play(() => {
    team = Team()
    id = team.measure(weighed)
    team.supervisor.send(Server.review.retire(id, "The scale was off"))
    expect team.supervisor.send(Server.review.retire(id, "Old")) fails e and e.kind is :invalid
    expect team.collector.send(Server.measurements.one(id)).retired?.reason == "The scale was off"
  })
}
