// The Waiting screen warns a supervisor before they approve what someone else has changed.
import calls { Edit }
import test_tabs { BrowserTab, css }
import server/scenarios { wait }
import ./agreeing { price, unapproved_ids, weigh, weighing }
import ./agreeing_screen { button, press_and_confirm }
import ./january { January }
import ./main { play }
import ./submissions

with scenarios, test_tabs

const waiting = "/measurements/waiting"

pub fn is_warned(tab: BrowserTab) -> Bool { tab.has_text(css("body"), "has changed since") }

// The button on the card of a weighing of a tin.
pub fn on_card(tab: BrowserTab, kilograms: Str, label: Str) -> Text {
  index = tab.texts(css(".submission h2")).find_where(it => it.ends_with(" {kilograms} kg"))
    else panic("there's no such card")
  row_count = button(tab).size  // That button's row comes before the cards.
  css(".submission:nth-of-type({row_count + index + 1}) button", text: label)
}

pub fn send_back(tab: BrowserTab, kilograms: Str) {
  tab.click(on_card(tab, kilograms, "Send back"))
  tab.type("Reason", "Was it dry?")
  tab.click("Send it back")
}

fn correct(book: January, id: Str, from: Str, to: Str) {
  change = Edit.of(weighing(book, from), weighing(book, to))
  _ = book.ama.send(Server.submissions.correct(id, change))
}

type News = correction | new_weighing | nothing
type Timing = minutes_before | hours_before | meanwhile

test "sending one back doesn't cancel the button's warning about another" {
  set_time_limit(2m)
  play(() => {
    book = January()
    ids = ["2.4", "2.6", "5"].map(it => weigh(book, it))
    (tab, news, timing) = (book.esi.open_tab(waiting), each(News.all), each(Timing.all))
    if timing is :meanwhile {
      tab.set_network(:late_request(1s))
      send_back(tab, "5")
    }

    match news {
      :correction => correct(book, ids[1], "2.6", "2.87")
      :new_weighing => _ = weigh(book, "2.87")
      :nothing => {}
    }

    if timing is not :meanwhile {
      wait(if timing is :minutes_before { 11m } else { 3h })
      send_back(tab, "5")
    }

    wait(15s)
    expect button(tab) == ["Approve the {if news is :new_weighing { 3 } else { 2 }} that agree"]
    if news is not :nothing {
      unapproved = unapproved_ids(book)
      press_and_confirm(tab)
      expect unapproved_ids(book) == unapproved and price(book) == "8.00" and is_warned(tab)
    }

    press_and_confirm(tab)
    expect unapproved_ids(book) == [ids[2]] and not is_warned(tab)
    expect price(book) == match news {
      :correction => "7.72"
      :new_weighing => "7.71"
      :nothing => "8.00"
    }
  })
}

test "approving one card doesn't cancel another's warning" {
  play(() => {
    book = January()
    ids = ["2.4", "2.6"].map(it => weigh(book, it))
    tab = book.esi.open_tab(waiting)
    correct(book, ids[1], "2.6", "26")
    wait(11m)
    tab.click(on_card(tab, "2.4", "Approve"))
    expect price(book) == "8.16" and not is_warned(tab)

    tab.click(on_card(tab, "26", "Approve"))
    expect price(book) == "8.16" and is_warned(tab)
    tab.click(on_card(tab, "26", "Approve"))
    expect price(book) == "1.94"
  })
}
