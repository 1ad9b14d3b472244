import server/scenarios
import ./main { play }
import ./team { Team, collector, reader }
import ./review

with scenarios

test "an unapproved measurement is seen by its collector and the supervisor alone" {
  play(() => {
    (team, kofi) = (Team(), collector("kofi"))
    _ = team.submit("Tamale Maize tin = 2.5 kg")
    _ = team.by(kofi).submit("Wa Gari sack = 40 tin")
    listing = Server.submissions.list()
    expect team.collector.send(listing).map(it => it.finding) == ["1 tin weighs 2.5 kg"]
    expect kofi.send(listing).map(it => it.finding) == ["1 sack holds 40 tins"]
    expect team.supervisor.send(listing).map(it => it.collector) == ["ama", "kofi"]
    expect reader().send(listing).is_empty()

    counting = Server.submissions.count_for_me()
    expect team.supervisor.send(counting) == 2 and kofi.send(counting) == 0
  })
}

test "a collector's count has only their own that were sent back" {
  play(() => {
    (team, words) = (Team(), "Tamale Maize tin = 2.5 kg")
    kofis = team.by(collector("kofi"))
    _ = (team.submit(words), kofis.submit(words))
    for id in [team.submit(words), team.submit(words), kofis.submit(words)] {
      team.supervisor.send(Server.review.send_back(id, Seen.of(team.observation(words)), "Why?"))
    }

    counting = Server.submissions.count_for_me()
    expect [team.collector, kofis.collector, reader()].map(it => it.send(counting)) == [2, 1, 0]
  })
}

test "only its collector corrects or withdraws a measurement" {
  play(() => {
    (team, kofi) = (Team(), collector("kofi"))
    id = team.submit("Tamale Maize tin = 25 kg")
    (wrong, right) =
      (team.observation("Tamale Maize tin = 25 kg"), team.observation("Tamale Maize tin = 2.5 kg"))
    correcting = Server.submissions.correct(id, Edit.of(wrong, right))
    expect kofi.send(correcting) fails e and e.kind is :not_found
    expect team.supervisor.send(correcting) fails e and e.kind is :forbidden
    expect team.collector.send(correcting) == right

    withdrawing = Server.submissions.withdraw(id, Seen.of(right))
    expect kofi.send(withdrawing) fails e and e.kind is :not_found
    expect team.supervisor.send(withdrawing) fails e and e.kind is :forbidden
    team.collector.send(withdrawing)
    expect team.supervisor.send(Server.submissions.list()).is_empty()
  })
}

test "a measurement needs a collector, a day that has come, and a measure for its unit" {
  play(() => {
    team = Team()
    submitting = Server.submissions.submit(team.observation("Tamale Maize tin = 2.5 kg"))
    expect reader().send(submitting) fails e and e.kind is :forbidden
    expect team.submit("Tamale Maize tin = 2.5 kg", "2027-03-02") fails e
      and e.message == "That day hasn't come yet."
    expect team.submit("Tamale Maize tin = 2 Gari") fails e and e.message.contains("That measure")
  })
}
