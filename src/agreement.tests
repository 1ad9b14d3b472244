// What it takes for each of the server's replies to agree with the model.
import ./gaps { Gap }
import ./model { Answer, Goods, Leg, Model, Sale, kilograms }
import ./rates { Rate }
import ./wording { Names }
import ./workings { Chain, Working }

fn answer_in(rate: Rate?) -> Answer? {
  rate.map(it => Answer { per_kg: it.per_kg, is_borrowed: it.is_borrowed })
}

fn words(names: Names) -> Text { "{names.market} {names.crop} {names.measure}" }

// `model` has just the measurements that whoever asked may see.
pub fn expect_working(model: Model, sale: Sale, working: Working) {
  expect words(working.names) == sale.goods.words()
  expect answer_in(working.rate) == model.answer(sale)
  best = model.chain(sale.goods)
  expect (working.basis is :missing(_)) == (best is none)
  match working.basis {
    :chain(shown) => expect_chain(best else never, sale.goods, shown)
    :missing(gap) => expect_advice(model, sale.goods, gap)
  }
}

fn expect_chain(best: [Leg], goods: Goods, shown: Chain) {
  expect shown.links.map(link => link.measurements.map(it => it.id))
    == best.map(leg => leg.findings.map(it => it.id))
  expect ends_with_quantity(shown.weight, kilograms(best), "kg")
  for index, leg in best {
    (link, first) = (shown.links[index], leg.findings[0])
    expect link.lender == if leg.source == goods.market { none } else { some(Text(leg.source.title)) }
    expect link.finding.starts_with("1 {first.goods.measure.name} ")
    expect ends_with_quantity(link.finding, leg.amount(), first.unit?.name else "kg")
  }
}

// A quantity such as "2.5 tins" has to be right to three places, and to three digits.
fn ends_with_quantity(text: Str, amount: F64, unit: Str) -> Bool {
  [shown_unit, number, ..] = text.split(' ').list().reversed() else return false
  error = ((number.to_float() else return false) - amount).abs()
  float_error = amount * 1e-15
  shown_unit.starts_with(unit) and error <= min(0.0005, amount / 199.0) + float_error
}

fn expect_advice(model: Model, goods: Goods, gap: Gap) {
  expect words(gap.names) == goods.words()
  expect gap.linked_measures.map(it => Text(it.name))
    == model.other_measures_to_weigh(goods).map(it => Text(it.name))
  expect gap.possible_lenders.map(it => Text(it.name))
    == model.markets_to_borrow_from(goods).map(it => Text(it.title))
  expect gap.awaits_approval == model.would_approving_do(goods)
}
