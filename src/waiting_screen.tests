import calls { Edit }
import test_tabs { css }
import server/scenarios { becomes_true }
import ./main { play }
import ./measurements
import ./review
import ./submissions
import ./tab_helpers { is_warned, send_back, waiting }
import ./team { Team }

with scenarios, test_tabs

test "a measurement is flagged, sent back, corrected and approved" {
  play(() => {
    team = Team()
    for words in [
      "Ho Maize tin = 2 kg",
      "Ho Maize tin = 3 kg",
      "Wa Maize tin = 4 kg",
      "Ho Gari tin = 9 kg",
    ] {
      _ = team.measure(words)
    }

    _ = team.submit("Ho Maize tin = 26 kg")
    (field, office) = (team.collector.open_tab(waiting), team.supervisor.open_tab(waiting))
    expect office.texts(css(".comparison .badge")) == ["Ho 2.5 kg", "Wa 4 kg"]
    expect office.is_visible("That's 940% above the average in Ho.")
    expect office.texts(css("nav .badge")) == ["1"] and field.count(css("nav .badge")) == 0
    expect not field.is_visible("Approve") and not office.is_visible("Correct")

    send_back(office, "26", "Did you mean 2.6?")
    expect becomes_true(15s, () => field.is_visible("Supervisor sent this back: Did you mean 2.6?"))
    expect field.texts(css("nav .badge")) == ["1"] and office.count(css("nav .badge")) == 0
    expect not office.is_visible("Approve") and office.count(css(".alert.danger")) == 1

    field.click("Correct")
    field.type("Kilograms, without the container", "2.6")
    field.click("Send again")
    office.reload()
    expect office.is_visible("Maize in Ho: 1 tin weighs 2.6 kg")
      and office.texts(css(".alert > p")) == ["Supervisor sent this back: Did you mean 2.6?"]
    expect office.count(css(".alert")) == 1 and office.count(css(".alert.danger")) == 0
    office.click("Approve")
    expect office.is_visible("Nothing is waiting for approval.")
  })
}

test "a count is flagged from 15% below one that was written the other way round" {
  play(() => {
    team = Team()
    _ = team.measure("Ho Maize tin = 0.025 sack")
    _ = (team.submit("Ho Maize sack = 34 tin"), team.submit("Ho Maize sack = 34.4 tin"))
    office = team.supervisor.open_tab(waiting)
    expect office.texts(css(".comparison .badge")) == ["Ho 40 tins", "Ho 40 tins"]
    expect office.texts(css(".alert")) == ["That's 15% below the average in Ho."]
  })
}

test "a count that matches the average isn't flagged for being written the other way round" {
  play(() => {
    team = Team()
    _ = (team.measure("Ho Maize sack = 30 tin"), team.measure("Ho Maize sack = 70 tin"))
    _ = (team.submit("Ho Maize sack = 50 tin"), team.submit("Ho Maize tin = 0.02 sack"))
    office = team.supervisor.open_tab(waiting)
    expect office.texts(css(".alert")) == []
    expect office.texts(css(".comparison .badge")) == ["Ho 50 tins", "Ho 0.02 sacks"]
  })
}

test "a measurement isn't flagged if it only rounds to 15% from the average" {
  play(() => {
    team = Team()
    _ = team.measure("Ho Maize sack = 100 kg")
    for weight in ["85", "85.001", "114.999", "115"] {
      _ = team.submit("Ho Maize sack = {weight} kg")
    }

    expect team.supervisor.open_tab(waiting).texts(css(".alert"))
      == ["That's 15% below the average in Ho.", "That's 15% above the average in Ho."]
  })
}

test "a collector can stand by a figure that was sent back, or withdraw it" {
  play(() => {
    (team, words) = (Team(), "Ho Maize tin = 3 kg")
    seen = calls.Seen.of(team.observation(words))
    team.supervisor.send(Server.review.send_back(team.submit(words), seen, "Are you sure?"))
    tab = team.collector.open_tab(waiting)
    tab.click("Correct")
    tab.click("Send again")
    expect tab.count(css(".submission")) == 1 and tab.is_visible("Sent again unchanged")
    expect tab.count(css(".alert")) == 1 and tab.count(css(".alert.danger")) == 0
    tab.click("Withdraw")
    tab.click("Withdraw it")
    expect tab.is_visible("Nothing of yours is waiting.")
  })
}

test "Approve is refused once if the figure has changed under the supervisor's eyes" {
  play(() => {
    team = Team()
    id = team.submit("Ho Maize tin = 3 kg")
    office = team.supervisor.open_tab(waiting)
    change =
      Edit.of(team.observation("Ho Maize tin = 3 kg"), team.observation("Ho Maize tin = 8 kg"))
    _ = team.collector.send(Server.submissions.correct(id, change))
    expect becomes_true(15s, () => office.is_visible("Maize in Ho: 1 tin weighs 8 kg"))
    office.click("Approve")
    expect is_warned(office) and office.is_visible("Approve")
  })
}

test "a collector whose correction is overtaken by the approval is told so" {
  play(() => {
    team = Team()
    id = team.submit("Ho Maize tin = 3 kg")
    (field, office) = (team.collector.open_tab(waiting), team.supervisor.open_tab(waiting))
    field.click("Correct")
    field.type("Kilograms, without the container", "8")
    field.set_network(:late_request(2s))
    field.click("Send again")
    office.click("Approve")
    expect becomes_true(
      15s,
      () => field.has_text(css("body"), "has been approved, and can't be changed"),
    )
    expect team.collector.send(Server.measurements.one(id)).finding == "1 tin weighs 3 kg"
  })
}

test "a supervisor discards a measurement, but only after sending it back" {
  play(() => {
    (team, words) = (Team(), "Ho Maize tin = 30 kg")
    (id, seen) = (team.submit(words), calls.Seen.of(team.observation(words)))
    office = team.supervisor.open_tab(waiting)
    expect not office.is_visible("Discard")
    expect team.supervisor.send(Server.review.discard(id, seen)) fails e and e.kind is :invalid

    team.supervisor.send(Server.review.send_back(id, seen, "Too heavy"))
    office.reload()
    office.click("Discard")
    office.click("Discard it")
    expect office.is_visible("Nothing is waiting for approval.")
  })
}

test "a card's coloured boxes have one width, and Discard looks like Send back" {
  play(() => {
    (team, words) = (Team(), "Ho Maize tin = 30 kg")
    (_, id) = (team.measure("Ho Maize tin = 3 kg"), team.submit(words))
    office = team.supervisor.open_tab(waiting)
    look = office.attribute("Send back", "class")
    team.supervisor.send(Server.review.send_back(id, calls.Seen.of(team.observation(words)), "No"))
    office.reload()
    expect office.attribute("Discard", "class") == look
    office.resize(each(390, 1_280), 800)
    [flag, remark] = office.bounding_boxes(css(".submission .alert")) else panic("there are two")
    expect (flag.x, flag.width) == (remark.x, remark.width)
  })
}
