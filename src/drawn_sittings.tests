// A supervisor sits at one Waiting screen while others work, and takes drawn steps.
import calls { Edit, Seen }
import random
import test_tabs { BrowserTab, css }
import server/scenarios { wait }
import ../share/records { Observation, Thousandths }
import ./draws { one_of }
import ./january { January }
import ./main { play }
import ./review
import ./submissions { Unapproved }
import ./tab_helpers { is_warned, on_card, press_and_confirm, send_back, waiting }
import ./team { as_read }

with scenarios, test_tabs

// What the others have done that Esi hasn't been warned of. The sets hold ids.
data Unwarned {
  changed: Set<Text> = Set(),
  new_to_button: Set<Text> = Set(),  // Those that they changed, sent in, or made to agree.
  may_stop_button: Bool = false,
}

// Drawing the screens is slow, so this tries a fixed number of sittings.
test "nothing that someone else has changed is approved before a warning, and one is enough" {
  set_time_limit(2m)
  seed = u64(each(0..16))
  play(() => {
    book = January()
    for kilograms in ["2.401", "2.602", "2.803", "2.904", "5.005"] { _ = book.weigh(kilograms) }

    tab = book.esi.open_tab(waiting)
    var dice = random.new(seed), unwarned = Unwarned {}
    for serial in 10..34 {
      open = listed(book).filter(it => not it.is_sent_back)
      match dice.below(10) {
        0 => wait(11m)
        1 | 2 if not open.is_empty() => approve(book, tab, one_of(edit dice, open), edit unwarned)
        3 | 4 if open.any(it => it.agrees) => approve_agreeing(book, tab, edit unwarned)
        5 if not open.is_empty() => {
          // Someone else acts while this is on its way.
          card = one_of(edit dice, open)
          tab.set_network(:late_request(1s))
          send_back(tab, kilograms_of(card))
          if is_warned(tab) { tab.click("Send it back") }
          interfere(book, edit dice, serial, edit unwarned, spared_id: card.id)
        }
        else => interfere(book, edit dice, serial, edit unwarned)
      }

      wait(5s)
    }
  })
}

fn listed(book: January) -> List<Unapproved> { book.esi.send(Server.submissions.list()) }
fn is_listed(book: January, id: Str) -> Bool { listed(book).any(it => it.id == id) }

fn agreeing_ids(book: January) -> List<Text> {
  listed(book).filter(it => it.agrees).map(it => it.id)
}

fn kilograms_of(card: Unapproved) -> Text { card.finding.split(' ').list()[3] }

fn approve(book: January, tab: BrowserTab, card: Unapproved, edit unwarned: Unwarned) {
  target = on_card(tab, kilograms_of(card), "Approve")
  tab.click(target)
  if unwarned.changed.has(card.id) {
    expect is_listed(book, card.id) and is_warned(tab)
    wait(1s)
    tab.click(target)
  }

  expect not is_listed(book, card.id)
}

fn approve_agreeing(book: January, tab: BrowserTab, edit unwarned: Unwarned) {
  (ids, before) = (agreeing_ids(book), listed(book))
  press_and_confirm(tab)
  is_stopped = listed(book) == before
  if ids.any(id => unwarned.new_to_button.has(id)) { expect is_stopped }
  if is_stopped {
    expect is_warned(tab) and unwarned.may_stop_button
    wait(1s)
    press_and_confirm(tab)
  }

  expect ids.all(id => not is_listed(book, id))
  unwarned.may_stop_button = listed(book).any(it => unwarned.new_to_button.has(it.id))
}

// Ama or Yaw does something. Each measurement keeps its last two digits, which tell the cards
// apart.
fn interfere(
  book: January,
  edit dice: random.Rng,
  serial: Int,
  edit unwarned: Unwarned,
  spared_id: Str = "",
) {
  (cards, agreed) = (listed(book).filter(it => it.id != spared_id), agreeing_ids(book))
  grams = one_of(edit dice, [2_200, 2_400, 2_600, 2_800, 2_900, 5_000])
  unwarned.may_stop_button = true
  if cards.is_empty() or dice.below(3) == 0 {
    unwarned.new_to_button.add(book.weigh("{Thousandths.units(grams + serial)}"))
    return
  }

  Unapproved { id, observation, remarks, is_sent_back, .. } = one_of(edit dice, cards)
  match dice.below(6) {
    0 => book.ama.send(Server.submissions.withdraw(id, Seen.of(observation)))
    1 if not is_sent_back =>
      book.yaw.send(Server.review.approve(id, as_read(observation, remarks.size)))
    2 if not is_sent_back => book.yaw.send(Server.review.send_back(id, Seen.of(observation), "No"))
    else => {
      amount = Thousandths.units(grams + observation.amount.units % 100)
      change = Edit.of(observation, Observation { ..observation, amount })
      _ = book.ama.send(Server.submissions.correct(id, change))
      if is_sent_back or amount != observation.amount {
        unwarned.changed.add(id)
        unwarned.new_to_button.add(id)
      }
    }
  }

  unwarned.new_to_button.extend(agreeing_ids(book).filter(it => not agreed.has(it)))
}
