// Checks each of the server's replies against the model.
import ../share/period { Period }
import ./book { CropPrices, MarketPrices, Source }
import ./comparison { Comparison }
import ./gaps { Gap, Need, Window }
import ./model { Answer, Crop, Leg, Market, Measure, Model, Sale, kilograms, today }
import ./price_list { PriceRow }
import ./rates { Rate }
import ./submissions { Unapproved }
import ./wording { Names }
import ./workings { Chain, Working }

fn answer_in(rate: Rate?) -> Answer? {
  rate.map(it => Answer { per_kg: it.per_kg, is_borrowed: it.is_borrowed })
}

fn words(names: Names) -> Text { "{names.market} {names.crop} {names.measure}" }

// `model` has just the measurements that whoever asked may see.
pub fn expect_working(model: Model, sale: Sale, working: Working) {
  expect words(working.names) == sale.goods.words()
  expect answer_in(working.rate) == model.answer(sale)
  best = model.chain(sale)
  expect (working.basis is :missing(_)) == (best is none)
  match working.basis {
    :chain(shown) => expect_chain(model, best else never, sale, shown)
    :missing(gap) => expect_advice(model, sale, gap)
  }
}

fn expect_chain(model: Model, best: [Leg], sale: Sale, shown: Chain) {
  expect shown.links.map(link => link.measurements.map(it => it.id))
    == best.map(leg => leg.findings.map(it => it.id))
  expect ends_with_quantity(shown.weight, kilograms(best), "kg")
  for index, leg in best {
    (link, first) = (shown.links[index], leg.findings[0])
    expect link.lender
      == if leg.source == sale.goods.market { none } else { some(Text(leg.source.title)) }
    expect link.days_after
      == if model.settings_on(first).is_empty() { none } else { some(first.days_after(sale.day)) }
    expect link.finding.starts_with("1 {first.goods.measure.name} ")
    expect ends_with_quantity(link.finding, leg.amount(), first.unit?.name else "kg")
  }
}

// A quantity such as "2.5 tins" has to be right to three places, and to three digits.
fn ends_with_quantity(text: Str, amount: F64, unit: Str) -> Bool {
  [shown_unit, number, ..] = text.split(' ').list().reversed() else return false
  error = ((number.to_float() else return false) - amount).abs()
  float_error = amount * 1e-15
  shown_unit.starts_with(unit) and error <= min(0.0005, amount / 199.0) + float_error
}

fn expect_advice(model: Model, sale: Sale, gap: Gap) {
  expect words(gap.names) == sale.goods.words()
  expect gap.linked_measures.map(it => Text(it.name))
    == model.other_measures_to_weigh(sale).map(it => Text(it.name))
  expect gap.possible_lenders.map(it => Text(it.name))
    == model.markets_to_borrow_from(sale).map(it => Text(it.title))
  expect gap.awaits_approval == model.would_approving_do(sale)

  to_weigh = [sale.goods.measure] + model.other_measures_to_weigh(sale)
  seasonal = to_weigh.filter(measure => model.seasons.has((sale.goods.crop, measure)))
  expect gap.windows.map(it => it.measure) == seasonal.map(it => Text(it.name))
  for index, measure in seasonal { expect_window(model, sale, measure, gap.windows[index]) }
}

// A weighing at either end would do, and one a day further out wouldn't.
fn expect_window(model: Model, sale: Sale, measure: Measure, window: Window) {
  for (end, outward) in [(window.first_day, -1), (window.last_day, 1)] {
    expect model.would_weighing_do(sale, measure, end)
    expect not model.would_weighing_do(sale, measure, end.plus_days(outward) else never)
  }

  expect window.has_passed == (window.last_day < today)
}

pub fn expect_needs(model: Model, needs: [Need]) {
  held_up = model.sales.filter(sale => model.chain(sale) is none).group_by(sale => sale.goods)
  expect needs.size == held_up.size
  for goods, sales in held_up {
    need = needs.first_where(it => words(it.gap.names) == goods.words()) else panic("not listed")
    days = sales.map(it => it.day).sorted()
    expect (need.price_count, need.first_day, need.last_day)
      == (days.size, days[0], days[days.size - 1])
    expect_advice(model, sales.max_by(it => it.day) else never, need.gap)
  }

  order = needs.map(need => (need.gap.names.market, -need.price_count))
  expect order == order.sorted()
}

// Each unapproved measurement is set beside the figures that prices are worked out from.
pub fn expect_comparisons(model: Model, listed: [Unapproved]) {
  unapproved = model.findings.filter(it => it.status is :waiting | :sent_back)
  expect listed.map(it => it.id) == unapproved.map(it => it.id)
  for index, sent in unapproved {
    Comparison { figures, chain_weight, flag, is_seasonal } = listed[index].comparison
    legs = Market.all.filter_map(market => model.figure(sent, market))
    expect figures.map(it => it.market) == legs.map(leg => Text(leg.source.title))
    for i, leg in legs {
      expect ends_with_quantity(figures[i].quantity, kilograms([leg]), sent.unit?.name else "kg")
    }

    expect match (chain_weight, model.chain_beside(sent)) {
      (some(shown), some(chain)) => ends_with_quantity(shown, kilograms(chain), "kg")
      (none, none) => true
      else => false
    }

    expect flag.map(it => (it.percent, it.is_above)) == model.flag(sent)
    expect listed[index].agrees == model.agrees(sent)
    expect is_seasonal != model.settings_on(sent).is_empty()
  }
}

pub fn expect_remarks(model: Model, listed: [Unapproved]) {
  unapproved = model.findings.filter(it => it.status is :waiting | :sent_back)
  expect listed.map(it => (it.id, it.is_sent_back, it.is_sent_again_unchanged))
    == unapproved.map(it => (it.id, it.status is :sent_back, it.is_sent_again_unchanged()))
  for index, sent in unapproved {
    shown = listed[index].remarks
    expect shown.map(it => (it.remark.reason, words(it.names), it.day))
      == sent.remarks.map(it => (it.reason, it.goods.words(), it.day))
    for i, it in sent.remarks {
      expect ends_with_quantity(
        shown[i].finding,
        F64(it.amount.units) / 1_000.0,
        it.unit?.name else "kg",
      )
    }
  }
}

// ## The table and the download

pub fn newest_first(model: Model) -> List<Sale> {
  model.sales.sorted_by(sale => sale.day).reversed()
}

pub fn expect_table(model: Model, rows: [PriceRow]) {
  expect rows.map(it => (it.id, it.day, words(it.names), it.cost.units, answer_in(it.rate)))
    == newest_first(model)
      .map(it => (it.id, it.day, it.goods.words(), it.cost.units, model.answer(it)))
  expect rows.map(it => Text(it.mark.label)) == newest_first(model).map(it => Text(model.label(it)))
}

pub fn expect_sheet(model: Model, sheet: Str) {
  expect sheet.lines()[1..].map(line => Text(line)) == newest_first(model).map(sale => {
    per_kg = model.answer(sale).map(answer => "{answer.per_kg}") else ""
    figure: Text = "{per_kg},{model.label(sale).lower_ascii()}"
    Text("{sale.day},{sale.goods.words().replace(" ", ",")},{sale.cost},{figure},ama,")
  })
}

// ## The charts

table days_in(period: Period) -> Int {
  :month   => 30
  :quarter => 90
  :year    => 365
  :ever    => Int.max_value()
}

fn sales_in(model: Model, crop: Crop, market: Market, period: Period) -> List<Sale> {
  model.sales.filter(sale => {
    age = today.day_number() - sale.day.day_number()
    sale.goods.crop == crop and sale.goods.market == market and age < days_in(period)
  })
}

// `charts` has each crop's own screen, in order, and `overview` is the first screen.
pub fn expect_charts(model: Model, period: Period, charts: [CropPrices], overview: [CropPrices]) {
  for crop in Crop.all { expect_chart(model, crop, period, charts[Int(crop)]) }

  expect overview == charts.filter(chart => not chart.markets.is_empty()).map(chart => {
    CropPrices { ..chart, markets: chart.markets.map(it => MarketPrices { ..it, history: [] }) }
  })
}

fn expect_chart(model: Model, crop: Crop, period: Period, chart: CropPrices) {
  markets = Market.all.filter(market => not sales_in(model, crop, market, period).is_empty())
  expect chart.crop.name == crop.title and chart.markets.size == markets.size
  for market in markets {
    shown = chart.markets.first_where(it => it.name == market.title) else panic("not charted")
    expect_market(model, sales_in(model, crop, market, period), shown)
  }

  order = chart.markets.map(it => (it.latest?.rate.per_kg.units else Int.max_value(), it.name))
  expect order == order.sorted()
}

fn expect_market(model: Model, sales: [Sale], shown: MarketPrices) {
  expect shown.history.map(point => (point.day, answer_in(point.rate) else never))
    == model.history(sales)
  expect shown.latest == shown.history.last()

  behind_bar = sales.filter(it => it.day == shown.latest?.day and model.answer(it) is not none)
  expect shown.sources == behind_bar.map(as_source)

  expect shown.unweighed.sorted_by(it => it.measure)
    == newest(sales).filter(it => model.label(it) == "Missing").map(as_source)
  expect shown.to_check.sorted_by(it => it.measure)
    == newest(sales.filter(it => model.label(it) == "Check weight")).map(as_source)
}

// The newest price by each measure.
fn newest(sales: [Sale]) -> List<Sale> {
  by_day = sales.sorted_by(it => it.day)
  Measure.all.filter_map(
    measure => by_day.last_where(it => it.goods.measure == measure).map(it => copy it)
  )
}

fn as_source(sale: Sale) -> Source {
  Source { price_id: sale.id, cost: sale.cost, measure: sale.goods.measure.name }
}
