// What happens between people: acting at once, losing a role, and a server that dies.
import calls { Edit, Seen }
import tasks
import server/scenarios { kill, start }
import ./main { play }
import ./measurements
import ./people { invited }
import ./price_list
import ./prices
import ./review
import ./submissions
import ./team { Team, as_read }
import ./workings

with scenarios

const weighed = "Ho Maize tin = 2.5 kg"

test "of a correction and an approval at once, just one is saved" {
  play(() => {
    team = Team()
    (id, sent) = (team.submit(weighed), team.observation(weighed))
    change = Edit.of(sent, team.observation("Ho Maize tin = 9 kg"))
    asking = Server.workings.of_price(team.price("Ho Maize tin", 15))
    simulate(only: [], () => {
      were_saved = tasks.map_index(2, i => {
        reply = if i == 0 {
          team.supervisor.post_call(Server.review.approve(id, as_read(sent)))
        } else {
          team.collector.post_call(Server.submissions.correct(id, change))
        }

        reply.status() == 200
      })

      expect were_saved[0] != were_saved[1]
      rate = team.collector.send(asking).rate
      expect if were_saved[0] { rate?.per_kg == 6 } else { rate is none }
    })
  })
}

test "of two supervisors who decide differently at once, just one is heard" {
  play(() => {
    (team, (esi, _)) = (Team(), invited("esi", :supervisor))
    (id, seen) = (team.submit(weighed), Seen.of(team.observation(weighed)))
    decisions = [
      (team.supervisor, Server.review.approve(id, as_read(seen.value))),
      (esi, Server.review.send_back(id, seen, "Too light")),
    ]
    simulate(only: [], () => {
      were_saved = tasks.map_index(2, i => decisions[i].0.post_call(decisions[i].1).status() == 200)
      expect were_saved[0] != were_saved[1]
      expect team.collector.send(Server.submissions.list()).is_empty() == were_saved[0]
      expect (team.collector.send(Server.measurements.one(id)) fails _) == were_saved[1]
    })
  })
}

test "a collector who is made a reader can't touch their work, which still counts" {
  play(() => {
    (kofi, kofi_id) = invited("kofi", :collector)
    team = Team().by(kofi)
    (price_id, _) = (team.price("Ho Maize tin", 15), team.measure(weighed))
    withdrawing =
      Server.submissions.withdraw(team.submit(weighed), Seen.of(team.observation(weighed)))
    deleting = Server.prices.delete(price_id, Seen.of(team.quote("Ho Maize tin", 15)))
    team.supervisor.send(Server.people.set_role(kofi_id, :reader))
    for call in [withdrawing, deleting] {
      expect kofi.send(call) fails e and e.message.contains("make you a collector")
    }

    working = kofi.send(Server.workings.of_price(price_id))
    expect working.rate?.per_kg == 6 and not working.may_correct and not working.may_delete
  })
}

test "prices, approvals, retirements and borrowing all survive a restart" {
  play(() => {
    team = Team()
    team.let_borrow("Wa", "Ho")
    _ = (team.measure(weighed), team.submit("Wa Maize tin = 3 kg"))
    team.supervisor.send(Server.review.retire(team.measure("Ho Maize tin = 9 kg"), "Wrong"))
    asking = Server.workings.of_price(team.price("Wa Maize tin", 15))
    kill()
    start([])
    expect team.collector.send(asking).rate?.per_kg == 6
    expect team.collector.send(Server.submissions.list()).size == 1
  })
}

test "a price is saved once, even if the server crashes or its disk fails" {
  set_time_limit(2m)
  play(() => {
    team = Team()
    recording = Server.prices.record(team.quote("Ho Maize tin", 15))
    same_call = team.collector.with_header("idempotency-key", "first-price")
    _ = simulate(() => same_call.post_call(recording))
    _ = same_call.send(recording)
    expect team.collector.send(Server.price_list.my_latest()).size == 1
  })
}
