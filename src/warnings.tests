// The Waiting screen warns a supervisor before they approve what someone else has changed.
import calls { Seen }
import test_tabs { BrowserTab }
import server/scenarios { wait }
import ./january { January }
import ./main { play }
import ./review
import ./submissions
import ./tab_helpers { button, is_warned, on_card, press_and_confirm, send_back, waiting }
import ./team { as_read }

with scenarios, test_tabs

type News = correction | new_weighing | nothing
type Timing = minutes_before | hours_before | meanwhile

test "sending one back doesn't cancel the button's warning about another" {
  set_time_limit(2m)
  play(() => {
    book = January()
    ids = ["2.4", "2.6", "5"].map(it => book.weigh(it))
    (tab, news, timing) = (book.esi.open_tab(waiting), each(News.all), each(Timing.all))
    if timing is :meanwhile {
      tab.set_network(:late_request(1s))
      send_back(tab, "5")
    }

    match news {
      :correction => book.correct(ids[1], "2.6", "2.87")
      :new_weighing => _ = book.weigh("2.87")
      :nothing => {}
    }

    if timing is not :meanwhile {
      wait(if timing is :minutes_before { 11m } else { 3h })
      send_back(tab, "5")
    }

    wait(15s)
    expect button(tab) == ["Approve the {if news is :new_weighing { 3 } else { 2 }} that agree"]
    if news is not :nothing {
      unapproved = book.unapproved_ids()
      press_and_confirm(tab)
      expect book.unapproved_ids() == unapproved and book.per_kg() == "8.00" and is_warned(tab)
    }

    press_and_confirm(tab)
    expect book.unapproved_ids() == [ids[2]] and not is_warned(tab)
    expect book.per_kg() == match news {
      :correction => "7.72"
      :new_weighing => "7.71"
      :nothing => "8.00"
    }
  })
}

test "approving one card doesn't cancel another's warning" {
  play(() => {
    book = January()
    ids = ["2.4", "2.6"].map(it => book.weigh(it))
    tab = book.esi.open_tab(waiting)
    book.correct(ids[1], "2.6", "26")
    wait(11m)
    tab.click(on_card(tab, "2.4", "Approve"))
    expect book.per_kg() == "8.16" and not is_warned(tab)

    tab.click(on_card(tab, "26", "Approve"))
    expect book.per_kg() == "8.16" and is_warned(tab)
    tab.click(on_card(tab, "26", "Approve"))
    expect book.per_kg() == "1.94"
  })
}

type Way = card | button

// Returns whether the weighing is still unapproved afterwards.
fn is_stopped(book: January, tab: BrowserTab, way: Way, id: Str, kilograms: Str) -> Bool {
  wait(2s)
  if way is :card { tab.click(on_card(tab, kilograms, "Approve")) } else { press_and_confirm(tab) }
  expect is_warned(tab) == book.unapproved_ids().has(id)
  is_warned(tab)
}

test "a figure that's changed and changed back is still warned of" {
  play(() => {
    book = January()
    id = book.weigh("2.87")
    (tab, way) = (book.esi.open_tab(waiting), each(Way.all))
    book.correct(id, "2.87", "2.5")
    wait(5s)
    book.correct(id, "2.5", "2.87")
    expect is_stopped(book, tab, way, id, "2.87") and not is_stopped(book, tab, way, id, "2.87")
  })
}

test "one that's corrected after being sent back is warned of, though its button is new" {
  play(() => {
    book = January()
    id = book.weigh("9")
    book.yaw.send(Server.review.send_back(id, Seen.of(book.weighing("9")), "Too heavy"))
    (tab, way) = (book.esi.open_tab(waiting), each(Way.all))
    book.correct(id, "9", "2.87")
    expect is_stopped(book, tab, way, id, "2.87") and not is_stopped(book, tab, way, id, "2.87")
  })
}

test "a change after a warning gets another" {
  play(() => {
    book = January()
    id = book.weigh("2.6")
    (tab, way) = (book.esi.open_tab(waiting), each(Way.all))
    for (from, to) in [("2.6", "2.7"), ("2.7", "2.8")] {
      book.correct(id, from, to)
      expect is_stopped(book, tab, way, id, to)
    }

    expect not is_stopped(book, tab, way, id, "2.8")
  })
}

test "neither a double click nor a press that got no answer uses up the warning" {
  play(() => {
    book = January()
    id = book.weigh("2.6")
    tab = book.esi.open_tab(waiting)
    book.correct(id, "2.6", "26")
    wait(5s)
    tab.set_network(:offline)
    tab.click("Approve")
    wait(1m)
    tab.set_network(:ok)
    wait(1m)
    tab.double_click("Approve")
    wait(5s)
    expect book.unapproved_ids() == [id] and is_warned(tab)
  })
}

// Approving the 2.75 kg makes the other agree.
test "one that comes to agree stops the button, unless that was all the supervisor's own doing" {
  play(() => {
    book = January()
    [first_id, id] = ["2.75", "2.95"].map(it => book.weigh(it)) else never
    (tab, is_corrected) = (book.esi.open_tab(waiting), each(false, true))
    if is_corrected { book.correct(id, "2.95", "2.9") }
    wait(11m)
    is_by_yaw = each(false, true)
    if is_by_yaw {
      book.yaw.send(Server.review.approve(first_id, as_read(book.weighing("2.75"))))
    } else {
      tab.click(on_card(tab, "2.75", "Approve"))
    }

    expect is_stopped(book, tab, :button, id, "") == (is_corrected or is_by_yaw)
  })
}

test "an approval that overtakes the supervisor's own decision isn't taken for theirs" {
  play(() => {
    book = January()
    [first_id, id] = ["2.75", "2.9"].map(it => book.weigh(it)) else never
    tab = book.esi.open_tab(waiting)
    tab.set_network(:late_request(1s))
    send_back(tab, "2.75")
    book.yaw.send(Server.review.approve(first_id, as_read(book.weighing("2.75"))))
    expect is_stopped(book, tab, :button, id, "") and not is_stopped(book, tab, :button, id, "")
  })
}

test "correcting or withdrawing their own measurement doesn't stop a supervisor" {
  play(() => {
    book = January()
    [id, _] = ["2.6", "2.7"].map(it => book.esi.send(Server.submissions.submit(book.weighing(it))))
      else never
    tab = book.esi.open_tab(waiting)
    tab.click(on_card(tab, "2.6", "Correct"))
    tab.type("Kilograms, without the container", "2.8")
    tab.click("Send again")
    tab.click(on_card(tab, "2.7", "Withdraw"))
    tab.click("Withdraw it")
    expect not is_stopped(book, tab, each(Way.all), id, "2.8")
  })
}

test "a card that arrives while the screen is open, and doesn't change, needs no warning" {
  play(() => {
    book = January()
    tab = book.esi.open_tab(waiting)
    id = book.weigh("2.6")
    expect not is_stopped(book, tab, :card, id, "2.6") and book.per_kg() == "7.84"
  })
}

test "a change that's undone before the screen has had it needs no warning" {
  play(() => {
    book = January()
    id = book.weigh("2.6")
    tab = book.esi.open_tab(waiting)
    tab.hide()
    for (from, to) in [("2.6", "2.8"), ("2.8", "2.6")] {
      wait(1m)
      book.correct(id, from, to)
    }

    tab.show()
    expect not is_stopped(book, tab, each(Way.all), id, "2.6") and book.per_kg() == "7.84"
  })
}

test "a supervisor's approval in another tab stops the button once" {
  play(() => {
    book = January()
    ids = ["2.4", "2.6", "2.7"].map(it => book.weigh(it))
    (first, second) = (book.esi.open_tab(waiting), book.esi.open_tab(waiting))
    first.click(on_card(first, "2.7", "Approve"))
    wait(5s)
    expect book.per_kg() == "7.69" and button(second) == ["Approve the 2 that agree"]

    press_and_confirm(second)
    expect is_warned(second) and book.unapproved_ids() == ids[..2]
    press_and_confirm(second)
    expect book.unapproved_ids() == [] and book.per_kg() == "7.84"
  })
}

test "discarding one neither stops the button, nor cancels the warning that it was sent back" {
  play(() => {
    book = January()
    (kilograms, is_sent_back_later) = each(("9", false), ("2.6", true))
    (id, discarded_id) = (book.weigh("2.4"), book.weigh(kilograms))
    sending_back = Server.review.send_back(discarded_id, Seen.of(book.weighing(kilograms)), "No")
    if not is_sent_back_later { book.yaw.send(sending_back) }
    tab = book.esi.open_tab(waiting)
    if is_sent_back_later { book.yaw.send(sending_back) }
    wait(5s)
    tab.click("Discard")
    tab.click("Discard it")
    expect button(tab) == ["Approve the 1 that agrees"]
    expect is_stopped(book, tab, :button, id, "") == is_sent_back_later
    expect book.per_kg() == if is_sent_back_later { "8.00" } else { "8.16" }
  })
}

test "Send back, Discard and Withdraw are each stopped once if the figure has just changed" {
  play(() => {
    (book, label) = (January(), each("Send back", "Discard", "Withdraw"))
    id = book.weigh("9")
    if label == "Discard" {
      book.yaw.send(Server.review.send_back(id, Seen.of(book.weighing("9")), "No"))
    }

    tab = (if label == "Withdraw" { book.ama } else { book.esi }).open_tab(waiting)
    book.correct(id, "9", "8")
    if label == "Discard" {
      book.yaw.send(Server.review.send_back(id, Seen.of(book.weighing("8")), "Still no"))
    }

    listed = book.esi.send(Server.submissions.list())
    for is_first in [true, false] {
      wait(5s)
      if label != "Send back" {
        tab.click(label)
        tab.click("{label} it")
      } else if is_first {
        send_back(tab, "8")
      } else {
        tab.click("Send it back")
      }

      expect is_warned(tab) == is_first
      expect (book.esi.send(Server.submissions.list()) == listed) == is_first
    }
  })
}
