import calls { Edit, Seen }
import server/access_test { Customer }
import server/scenarios { Reply, anonymous }
import server/two_worlds
import ./account { joined, signed_in }
import ./book
import ./borrowing
import ./lists
import ./main { play }
import ./measurements
import ./people { invited }
import ./prices
import ./review
import ./submissions
import ./team { Team, as_shown, collector, reader }

// This finds each export by itself, and fails if a user can see or change what's another's, or use
// what's only for a higher role. What's listed as shared is the book that everyone reads.
test "each route keeps users apart" with scenarios {
  set_time_limit(5m)
  access_test.run(play, set_up_users, [
    :shared("/_calls/account/join"),
    :shared("/_calls/reset/*"),
    :shared("/_calls/lists/all"),
    :shared("/_calls/renames/by_entry"),
    :shared("/_calls/gaps/list"),
    :shared("/_calls/book/*"),
    :shared("/_calls/price_list/*"),
    :shared("/_calls/workings/*"),
    :shared("/_calls/borrowing/list"),
    :shared("/_calls/seasons/list"),
    :shared("/_calls/measurements/*"),
  ])
}

// The test above lets a `:shared` route send anything. This one plays a scene twice, changing only
// a secret, and fails if any route then sends an outsider something different.
test "only a supervisor can tell what someone's email address is" with scenarios {
  set_time_limit(5m)
  two_worlds.run(play, worlds => {
    team = Team()
    supervisor = team.supervisor
    _ = worlds.secretly_either(
      owner: supervisor,
      outsiders: [team.collector, anonymous()],
      () => supervisor.post_call(Server.people.invite("Aba", "abena@example.com", :reader)),
      () => supervisor.post_call(Server.people.invite("Aba", "aba@example.com", :reader)),
    )
    add_records(team)
    _ = team.collector.send(Server.book.of_crop(team.id("Maize"), :ever))
    expect team.collector.send(Server.borrowing.allow(team.id("Ho"), team.id("Wa"))) fails _
    expect team.collector.send(Server.review.approve_agreeing(as_shown([]))) fails _
  })
}

// Everyone in a scene has the same password, so an outsider could find the address by signing in.
test "a collector's work doesn't give their email address away" with scenarios {
  set_time_limit(5m)
  two_worlds.run(play, except: ["POST /_calls/account/sign_in"], worlds => {
    (team, abena) = (Team(), reader())
    _ = worlds.secretly_either(
      owner: team.supervisor,
      outsiders: [team.collector, copy abena, anonymous()],
      () => work_as_kofi(team, "kofi"),
      () => work_as_kofi(team, "addo"),
    )
    add_records(team)
    for outsider in [team.collector, abena] {
      expect outsider.send(Server.borrowing.allow(team.id("Ho"), team.id("Wa"))) fails _
      expect outsider.send(Server.review.approve_agreeing(as_shown([]))) fails _
    }
  })
}

// `mailbox` is the part of his address before the @.
fn work_as_kofi(team: Team, mailbox: account.UserName) -> Reply {
  (kofi, id) = invited(mailbox, :collector)
  (kofis, words) = (team.by(kofi), "Ho Maize tin = 9 kg")
  _ = (kofis.price("Ho Maize tin", 20), kofis.measure(words), kofis.submit(words))
  team.supervisor.post_call(Server.people.rename(id, Edit.of(mailbox, "Kofi Addo")))
}

test "another collector can't tell what an unapproved measurement says" with scenarios {
  set_time_limit(5m)
  two_worlds.run(play, worlds => {
    (team, kofi) = (Team(), collector("kofi"))
    _ = team.price("Tamale Maize tin", 15)

    // This price's gap stays open to the end, and just one of the two secrets would fill it.
    _ = (team.price("Wa Gari sack", 600), team.measure("Wa Gari tin = 2 kg"))
    _ = worlds.secretly_either(
      owner: team.collector,
      outsiders: [copy kofi, anonymous()],
      () => team.collector.post_call(
        Server.submissions.submit(team.observation("Tamale Maize tin = 3 kg"))
      ),
      () => team.collector.post_call(
        Server.submissions.submit(team.observation("Wa Gari sack = 37 tin"))
      ),
    )
    _ = kofi.send(Server.book.of_crop(team.id("Maize"), :ever))
    add_records(team.by(kofi))
  })
}

// `:shared` alone would let a part of the book be opened to visitors too.
const closed_to_visitors =
  "/_calls/* except /_calls/account/join /_calls/account/sign_in /_calls/reset/*"

// This is called for each of two collectors, on one server.
fn set_up_users(name: Str) -> Customer {
  (supervisor, signed_out) = (signed_in("supervisor"), joined("old-{name}"))
  expect signed_out.post("/_calls/sign_out", "").status() == 204
  member = collector(name)
  (leaver, leaver_id) = invited("left-{name}", :supervisor)
  supervisor.send(Server.lists.add_usual())
  team = Team { supervisor, collector: member, catalog: supervisor.send(Server.lists.all()) }
  add_records(team)
  Customer {
    people: [member],
    staff: [copy supervisor],
    staff_only: [
      "/_calls/account/rename",
      "/_calls/people/*",
      "/_calls/review/*",
      "/_calls/borrowing/* except /_calls/borrowing/list",
      "/_calls/seasons/* except /_calls/seasons/list",
      "/_calls/lists/* except /_calls/lists/all",
    ],
    refused: [(signed_out, "/_calls/account/me"), (anonymous(), closed_to_visitors)],
    leavers: [(leaver, supervisor.new_call(Server.people.set_disabled(leaver_id, true)))],
  }
}

// Sends each call that the test couldn't make up by itself.
fn add_records(team: Team) {
  quote = team.quote("Tamale Maize tin", 15)
  (kept, deleted) = (team.price("Tamale Maize tin", 15), team.price("Tamale Maize tin", 15))
  _ = team.collector.send(Server.prices.correct(kept, Edit.of(quote, quote)))
  team.collector.send(Server.prices.delete(deleted, Seen.of(quote)))

  words = "Tamale Maize tin = 2.5 kg"
  weighed = team.observation(words)
  _ = team.collector.send(Server.submissions.correct(team.submit(words), Edit.of(weighed, weighed)))
  team.collector.send(Server.submissions.withdraw(team.submit(words), Seen.of(weighed)))
  _ = team.collector.send(Server.measurements.one(team.measure(words)))
}
