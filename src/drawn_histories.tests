// Takes drawn steps on the real server and on the model, and compares what each then shows.
import calls { Edit, Seen }
import random
import test_tabs { css }
import extra/data_table { Query }
import server/scenarios { TestClient, kill, start }
import ../share/records { Observation, Quote, Reason, Unit }
import ./book
import ./borrowing
import ./draws { drawn_finding, drawn_repeat, drawn_sale, drawn_season, one_of }
import ./gaps
import ./main { play }
import ./model { Answer, Crop, Finding, Market, Model, Sale, Status }
import ./model_checks
import ./price_list
import ./prices
import ./review
import ./submissions
import ./team { Team, as_read, reader }
import ./workings

with scenarios

test "every reply agrees, whatever is approved, retired or borrowed" (seed: u64) {
  set_time_limit(2m)
  play(() => {
    (team, abena) = (Team(), reader())
    var dice = random.new(seed), model = first_prices(team, edit dice)
    for _ in 0..4 {
      for _ in 0..8 { take_step(team, edit model, edit dice) }

      expect_replies(team, team.supervisor, model)
      expect_replies(team, abena, model.published())
    }
  })
}

test "the remarks agree, however often a measurement goes back and forth" (seed: u64) {
  set_time_limit(2m)
  play(() => {
    team = Team()
    var dice = random.new(seed), model = Model {}
    submit(team, edit model, drawn_finding(edit dice, ""))
    for _ in 0..16 {
      deed = one_of(edit dice, [Deed.send_back, :correct])
      attempt(team, edit model, edit dice, 0, deed)
      model_checks.expect_remarks(model, team.collector.send(Server.submissions.list()))
    }
  })
}

test "each press approves just those that agreed before it" (seed: u64) {
  set_time_limit(2m)
  play(() => {
    team = Team()
    var dice = random.new(seed), model = first_prices(team, edit dice)
    for _ in 0..3 {
      for _ in 0..5 {
        take_step(team, edit model, edit dice)
        measure_again(team, edit model, edit dice)
      }

      count = team.supervisor.send(Server.review.approve_agreeing(team.shown()))
      expect count == model.findings.count(it => model.agrees(it))
      model = model.with_agreeing_approved()
      model_checks.expect_comparisons(model, team.supervisor.send(Server.submissions.list()))
    }

    expect_replies(team, team.supervisor, model)
  })
}

// Drawing the screens is slow, so this tries fewer histories.
test "every screen agrees, whatever is approved, retired or borrowed" with test_tabs {
  set_time_limit(2m)
  seed: u64 = each(1, 2, 3, 4, 5, 6, 7, 8)
  play(() => {
    team = Team()
    var dice = random.new(seed), model = first_prices(team, edit dice)
    for _ in 0..50 { take_step(team, edit model, edit dice) }

    expect_screens(team, reader(), model)
  })
}

// ## The steps

fn first_prices(team: Team, edit dice: random.Rng) -> Model {
  var model = Model {}
  for _ in 0..8 { record_price(team, edit model, edit dice) }

  model
}

fn take_step(team: Team, edit model: Model, edit dice: random.Rng) {
  match dice.below(23) {
    0 => {
      kill()
      start([])
    }
    1 => correct_price(team, edit model, edit dice)
    2 => {
      delete_price(team, edit model, edit dice)
      record_price(team, edit model, edit dice)
    }
    3..=6 => switch_borrowing(team, edit model, edit dice)
    7..=12 if not model.findings.is_empty() => {
      (index, deed) = (dice.below(model.findings.size), one_of(edit dice, Deed.all))
      attempt(team, edit model, edit dice, index, deed)
    }
    20..=22 => switch_season(team, edit model, edit dice)
    else => {
      submit(team, edit model, drawn_finding(edit dice, ""))
      (index, deed) = (model.findings.size - 1, one_of(edit dice, first_deeds))
      attempt(team, edit model, edit dice, index, deed)
    }
  }
}

// Sends in a measurement that's much like an earlier one. It may then go back and forth.
fn measure_again(team: Team, edit model: Model, edit dice: random.Rng) {
  if model.findings.is_empty() { return }
  submit(team, edit model, drawn_repeat(edit dice, one_of(edit dice, model.findings), ""))
  if dice.below(4) > 0 { return }
  for deed in [Deed.send_back, :correct] {
    attempt(team, edit model, edit dice, model.findings.size - 1, deed)
  }
}

fn submit(team: Team, edit model: Model, finding: Finding) {
  id = team.collector.send(Server.submissions.submit(observation_of(team, finding)))
  model.findings.push(Finding { ..finding, id, status: :waiting })
}

type Deed = approve | send_back | retire | discard | correct | withdraw
type Outcome = becomes(Status) | goes | refused

const first_deeds: [Deed] = [:approve, :approve, :approve, :approve, :send_back, :correct]

table outcome_of(deed: Deed, status: Status) -> Outcome {
  :approve   | :waiting               => :becomes(:approved)
  :send_back | :waiting               => :becomes(:sent_back)
  :retire    | :approved              => :becomes(:retired)
  :discard   | :sent_back             => :goes
  :correct   | :waiting or :sent_back => :becomes(:waiting)
  :withdraw  | :waiting or :sent_back => :goes
  _          | _                      => :refused
}

// Tries a deed on a measurement, whether or not it should be allowed.
fn attempt(team: Team, edit model: Model, edit dice: random.Rng, index: Int, deed: Deed) {
  was = copy model.findings[index]
  (id, sent) = (was.id, observation_of(team, was))
  wanted = if deed is :correct and dice.below(3) > 0 {
    drawn_finding(edit dice, id)
  } else {
    copy was
  }

  reason: Reason = "Remark {was.remarks.size + 1}"
  reply = match deed {
    :approve => team.supervisor.post_call(
      Server.review.approve(id, as_read(sent, remark_count: was.remarks.size))
    )
    :send_back => team.supervisor.post_call(Server.review.send_back(id, Seen.of(sent), reason))
    :retire => team.supervisor.post_call(Server.review.retire(id, "Wrong"))
    :discard => team.supervisor.post_call(Server.review.discard(id, Seen.of(sent)))
    :withdraw => team.collector.post_call(Server.submissions.withdraw(id, Seen.of(sent)))
    :correct => team.collector.post_call(
      Server.submissions.correct(id, Edit.of(sent, observation_of(team, wanted)))
    )
  }

  outcome = outcome_of(deed, was.status)
  expect if outcome is :refused { 400 <= reply.status() < 500 } else { reply.status() == 200 }
  match outcome {
    :becomes(status) => {
      model.findings[index] = Finding { ..wanted, status, remarks: was.remarks }
      if deed is :send_back { model.findings[index].remarks.push(was.remark(reason)) }
    }
    :goes => _ = model.findings.remove(index)
    :refused => {}
  }
}

fn switch_borrowing(team: Team, edit model: Model, edit dice: random.Rng) {
  borrower = one_of(edit dice, Market.all)
  lender = one_of(edit dice, Market.all.filter(market => market != borrower))
  if model.borrowing.has((borrower, lender)) {
    team.supervisor.send(Server.borrowing.stop(team.id(borrower.title), team.id(lender.title)))
    model.borrowing.retain(pair => pair != (borrower, lender))
  } else {
    team.let_borrow(borrower.title, lender.title)
    model.borrowing.push((borrower, lender))
  }
}

fn switch_season(team: Team, edit model: Model, edit dice: random.Rng) {
  (key, good_days) = drawn_season(edit dice)
  words: Text = "{key.0.title} {key.1.name}"
  match model.seasons.swap_remove(key) {
    none => team.make_seasonal(words, good_days)
    some(was) if dice.below(2) == 0 => return team.end_season(words, was)
    some(was) => team.change_season(words, was, good_days)
  }

  model.seasons[key] = good_days
}

fn record_price(team: Team, edit model: Model, edit dice: random.Rng) {
  sale = drawn_sale(edit dice, "")
  id = team.collector.send(Server.prices.record(quote_of(team, sale)))
  model.sales.push(Sale { ..sale, id })
}

fn correct_price(team: Team, edit model: Model, edit dice: random.Rng) {
  edit sale = model.sales[dice.below(model.sales.size)]
  wanted = drawn_sale(edit dice, sale.id)
  change = Edit.of(quote_of(team, sale), quote_of(team, wanted))
  _ = team.collector.send(Server.prices.correct(sale.id, change))
  sale = wanted
}

fn delete_price(team: Team, edit model: Model, edit dice: random.Rng) {
  sale = model.sales.remove(dice.below(model.sales.size))
  team.supervisor.send(Server.prices.delete(sale.id, Seen.of(quote_of(team, sale))))
}

fn quote_of(team: Team, sale: Sale) -> Quote {
  Quote { subject: team.subject(sale.goods.words()), cost: sale.cost, day: sale.day }
}

fn observation_of(team: Team, finding: Finding) -> Observation {
  Observation {
    subject: team.subject(finding.goods.words()),
    amount: finding.amount,
    unit: finding.unit.map(it => Unit.measure(team.id(it.name))) else :kilogram,
    day: finding.day,
  }
}

// ## The comparisons

fn expect_replies(team: Team, asker: TestClient, model: Model) {
  for sale in model.sales {
    model_checks.expect_working(model, sale, asker.send(Server.workings.of_price(sale.id)))
  }

  model_checks.expect_table(model, asker.send(Server.price_list.page(Query {})).rows)
  model_checks.expect_sheet(model, asker.send(Server.price_list.sheet(Query {})))
  model_checks.expect_remarks(model, asker.send(Server.submissions.list()))
  model_checks.expect_needs(model, asker.send(Server.gaps.list()))
  charts = Crop.all.map(crop => asker.send(Server.book.of_crop(team.id(crop.title), :year)))
  model_checks.expect_charts(model, :year, charts, asker.send(Server.book.overview(:year)))
}

fn expect_screens(team: Team, asker: TestClient, model: Model) {
  (table, tab) = (asker.open_tab("/prices"), asker.open_tab("/"))
  figures = table.texts(css("tbody tr > :nth-child(5)"))
  marks = table.texts(css("tbody tr > :nth-child(6)"))
  for row, sale in model_checks.newest_first(model) {
    answer = model.answer(sale)
    expect figures[row] == (answer.map(in_cedis) else "–") and marks[row] == model.label(sale)
    tab.visit("/prices/{sale.id}")
    expect tab.texts(css(".answer :is(strong, .badge)")).join(" ")
      == (answer.map(it => Text("{in_cedis(it)} {model.label(sale)}")) else "Not known")
  }

  tab.visit("/crops/{team.id("Maize")}?period=ever")
  histories = Market.all.map(market => {
    sales = model.sales.filter(it => it.goods.crop is :maize and it.goods.market == market)
    model.history(sales).map(point => point.1)
  })

  bars =
    histories.filter_map(history => history.last().map(it => copy it)).sorted_by(it => it.per_kg)
  expect tab.texts(css(".bars strong")) == bars.map(in_cedis)
  expect tab.count(css(".bars .borrowed")) == bars.count(it => it.is_borrowed)
  expect tab.count(css(".series circle")) == histories.sum(history => history.size)
  expect tab.count(css(".hollow")) == histories.sum(history => history.count(it => it.is_borrowed))
}

fn in_cedis(answer: Answer) -> Text {
  pesewas = answer.per_kg.units
  "GH₵{(pesewas / 100).with_commas()}.{(pesewas % 100).zero_pad(2)}"
}
