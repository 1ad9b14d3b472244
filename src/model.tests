// A slow, plain price book, written from NOTES.md, for drawn tests to compare the real one with.
// It lists every chain and ranks them, and it shares no code with the server, not even fractions.
import big { Integer }
import time
import ../share/records { Amount, Cedis, Cost, GoodDays }

// This is also a scene's first day.
pub const today = time.Date { year: 2027, month: 3, day: 1 }

// There are few of each, so that drawn records often meet. Each is in alphabetical order.
pub table Market | title: Str {
  ho             | "Ho"
  tamale         | "Tamale"
  wa             | "Wa"
}

pub table Crop | title: Str {
  gari         | "Gari"
  maize        | "Maize"
}

pub type Measure = bowl | cup | sack | tin

// What's being sold, and where.
pub data Goods { market: Market, crop: Crop, measure: Measure }

pub fn Goods.words(self) -> Text { "{@market.title} {@crop.title} {@measure.name}" }

pub type Status = waiting | sent_back | approved | retired

// A measurement. Here a unit of none is the kilogram.
pub data Finding {
  id: Text,
  goods: Goods,
  amount: Amount,
  unit: Measure?,
  day: time.Date,
  status: Status,
  remarks: List<Remark> = [],  // Oldest first.
}

// Why a measurement was sent back, and what it said then.
pub data Remark { reason: Text, goods: Goods, amount: Amount, unit: Measure?, day: time.Date }

pub fn Finding.remark(self, reason: Str) -> Remark {
  Remark { reason, goods: @goods, amount: @amount, unit: @unit, day: @day }
}

pub fn Finding.is_sent_again_unchanged(self) -> Bool {
  @status is :waiting and @remarks.last() is some(last) and last == @remark(last.reason)
}

pub data Sale { id: Text, goods: Goods, cost: Cost, day: time.Date }

// Findings and sales are in the order that they were recorded.
pub data Model {
  findings: List<Finding> = [],
  sales: List<Sale> = [],
  borrowing: List<(Market, Market)> = [],  // The borrower, and then the lender.
  seasons: Map<(Crop, Measure), GoodDays> = Map(),
}

// The book as it looks to someone who can't see the unapproved measurements.
pub fn Model.published(self) -> Model {
  Model { ..self, findings: @findings.filter(it => it.status is :approved | :retired) }
}

// ## Which findings count

// The settings of both of a finding's measures. It's seasonal if there's any.
pub fn Model.settings_on(self, finding: Finding) -> List<GoodDays> {
  @seasons.keys()
    .filter(((crop, measure)) => {
      crop == finding.goods.crop and (measure == finding.goods.measure or measure == finding.unit)
    })
    .map(key => @seasons.get(key) else never)
}

pub fn Finding.days_after(self, day: time.Date) -> Int { @day.day_number() - day.day_number() }

pub fn Model.is_good(self, finding: Finding, day: time.Date) -> Bool {
  @settings_on(finding).all(days => -days <= finding.days_after(day) <= days)
}

fn Model.counting(self, day: time.Date) -> List<Finding> {
  good = @findings.filter(it => it.status is :approved and @is_good(it, day))
  good.filter(it => {
    alike = good.filter(other => {
      (other.goods.market, other.goods.crop) == (it.goods.market, it.goods.crop)
        and other.joins(it.goods.measure, it.unit)
    })

    least = alike.map(other => other.days_after(day).abs()).min()
    nearest_days =
      alike.filter(other => other.days_after(day).abs() == least).map(other => other.day)
    @settings_on(it).is_empty() or it.day == nearest_days.min()
  })
}

// ## Chains

// A step, with all that one market has found about it.
pub data Leg { to: Measure?, source: Market, findings: List<Finding> }

pub fn Model.chain(self, sale: Sale) -> List<Leg>? {
  goods = sale.goods
  ranked = all_chains(@pool(goods, sale.day), goods.measure, none, [goods.measure])
    .sorted_by(chain => {
      borrowed = chain.count(leg => leg.source != goods.market)
      (borrowed > 0, chain.size, borrowed, chain.map(leg => @standing(leg)))
    })

  copy try ranked.first()
}

// The most measurements come first, then the latest, and then what was recorded first.
fn Model.standing(self, leg: Leg) -> (Int, Int, Int) {
  latest = leg.findings.map(it => Int(it.day.day_number())).max() else never
  (-leg.findings.size, -latest, @findings.find(leg.findings[0]) else never)
}

fn Model.pool(self, goods: Goods, day: time.Date) -> List<Finding> {
  @counting(day).filter(it => {
    is_near = it.goods.market == goods.market or @borrowing.has((goods.market, it.goods.market))
    it.goods.crop == goods.crop and is_near
  })
}

fn all_chains(
  pool: [Finding],
  from: Measure?,
  goal: Measure?,
  seen: [Measure?],
) -> List<List<Leg>> {
  if from == goal { return [[]] }
  var found = List<List<Leg>>()
  for to in Measure.all.map(it => some(it)) + [none] {
    for source in Market.all {
      findings = pool.filter(it => it.goods.market == source and it.joins(from, to))
      if findings.is_empty() or seen.has(to) { continue }
      for rest in all_chains(pool, to, goal, seen + [to]) {
        found.push([Leg { to, source, findings }] + rest)
      }
    }
  }

  found
}

fn Finding.joins(self, one: Measure?, other: Measure?) -> Bool {
  (one == @goods.measure and other == @unit) or (other == @goods.measure and one == @unit)
}

// ## Sums

// A fraction that's never reduced.
data Ratio { top: Integer, bottom: Integer }

fn ratio(top: Int, bottom: Int) -> Ratio {
  Ratio { top: Integer.from_int(top), bottom: Integer.from_int(bottom) }
}

fn Ratio.times(self, other: Ratio) -> Ratio {
  Ratio { top: @top.mul(other.top), bottom: @bottom.mul(other.bottom) }
}

fn Ratio.plus(self, other: Ratio) -> Ratio {
  top = @top.mul(other.bottom).add(other.top.mul(@bottom))
  Ratio { top, bottom: @bottom.mul(other.bottom) }
}

fn Ratio.flipped_if(self, is_flipped: Bool) -> Ratio {
  if is_flipped { Ratio { top: @bottom, bottom: @top } } else { self }
}

// Adds a half, and drops what's after the point.
fn Ratio.nearest(self) -> Integer {
  (@top.mul_int(2).add(@bottom).div_rem_floor(@bottom.mul_int(2)) else never).quotient
}

fn Ratio.roughly(self) -> F64 { @top.divide_to_float(@bottom) else never }

// The mean of a leg's findings, the way round that the first was written.
fn Leg.mean(self) -> Ratio {
  var sum = ratio(0, 1)
  for it in @findings {
    sum = sum.plus(ratio(it.amount.units, 1_000).flipped_if(it.unit != @findings[0].unit))
  }

  sum.times(ratio(1, @findings.size))
}

pub fn Leg.amount(self) -> F64 { @mean().roughly() }

pub fn kilograms(chain: [Leg]) -> F64 { carried(ratio(1, 1), chain).flipped_if(true).roughly() }

// Carries a price along the chain: from a sack's to a tin's, and from that to a kilogram's.
fn carried(take price: Ratio, chain: [Leg]) -> Ratio {
  for leg in chain {
    price = price.times(leg.mean().flipped_if(leg.findings[0].unit == leg.to))
  }

  price
}

pub data Answer { per_kg: Cedis, is_borrowed: Bool }

pub fn Model.answer(self, sale: Sale) -> Answer? {
  chain = try @chain(sale)
  pesewas = try carried(ratio(sale.cost.units, 1), chain).nearest().to_int()
  if pesewas > 100 * 1_000_000_000 { return none }
  Answer {
    per_kg: Cedis.units(pesewas),
    is_borrowed: chain.any(leg => leg.source != sale.goods.market),
  }
}

// What the table calls a price.
pub fn Model.label(self, sale: Sale) -> Str {
  if @chain(sale) is none { return "Missing" }
  known = @answer(sale) else return "Check weight"
  if known.is_borrowed { "Borrowed" } else { "Local" }
}

// A market's price on each day that has one, oldest first.
pub fn Model.history(self, sales: [Sale]) -> List<(time.Date, Answer)> {
  var points = List<(time.Date, Answer)>()
  for day in sales.map(sale => sale.day).sorted() {
    answers = sales.filter(sale => sale.day == day).filter_map(sale => @answer(sale))
    if answers.is_empty() or points.any(point => point.0 == day) { continue }
    mean = ratio(answers.sum(it => it.per_kg.units), answers.size).nearest().to_int() else never
    is_borrowed = answers.any(it => it.is_borrowed)
    points.push((day, Answer { per_kg: Cedis.units(mean), is_borrowed }))
  }

  points
}

// ## Beside the approved ones

// The step that a market's findings make on `sent`'s day, from its measure to its unit.
pub fn Model.figure(self, sent: Finding, market: Market) -> Leg? {
  findings = @pool(Goods { ..sent.goods, market }, sent.day)
    .filter(it => it.goods.market == market and it.joins(sent.goods.measure, sent.unit))
  if findings.is_empty() { none } else { Leg { to: sent.unit, source: market, findings } }
}

// For a weighing whose market has no step for it, the local chain that a price would have.
pub fn Model.chain_beside(self, sent: Finding) -> List<Leg>? {
  if sent.unit is not none or @figure(sent, sent.goods.market) is not none { return none }
  chain = try @chain(Sale { id: "", goods: sent.goods, cost: 1, day: sent.day })
  if chain.all(leg => leg.source == sent.goods.market) { chain } else { none }
}

// By what percentage it's off its own market's step or chain, if that's 15 or more, and whether
// it's above.
pub fn Model.flag(self, sent: Finding) -> (Text, Bool)? {
  legs: List<Leg> = @chain_beside(sent) else [try @figure(sent, sent.goods.market)]
  percent = carried(ratio(sent.amount.units, 10), legs)
  is_near = percent.top.compare(percent.bottom.mul_int(85)) > 0
    and percent.top.compare(percent.bottom.mul_int(115)) < 0
  if is_near { return none }
  excess = percent.nearest().sub_int(100)
  if excess.sign() > 0 { ("{excess}", true) } else { ("{excess.neg()}", false) }
}

pub fn Model.agrees(self, sent: Finding) -> Bool {
  sent.status is :waiting
    and @figure(sent, sent.goods.market) is not none
    and @flag(sent) is none
    and not sent.is_sent_again_unchanged()
}

pub fn Model.with_agreeing_approved(self) -> Model {
  findings = @findings.map(it => if @agrees(it) { Finding { ..it, status: :approved } } else { it })
  Model { ..self, findings }
}

// ## Advice
// Each piece of advice is found by taking it, and seeing whether there's then a chain.

pub fn Model.would_weighing_do(self, sale: Sale, measure: Measure, day: time.Date) -> Bool {
  goods = Goods { ..sale.goods, measure }
  weighing = Finding { id: "new", goods, amount: 1, unit: none, day, status: :approved }
  Model { ..self, findings: @findings + [weighing] }.chain(sale) is not none
}

pub fn Model.other_measures_to_weigh(self, sale: Sale) -> List<Measure> {
  Measure.all.filter(it => it != sale.goods.measure and @would_weighing_do(sale, it, sale.day))
}

pub fn Model.markets_to_borrow_from(self, sale: Sale) -> List<Market> {
  Market.all.filter(lender => {
    allowed = Model { ..self, borrowing: @borrowing + [(sale.goods.market, lender)] }
    allowed.chain(sale) is not none
  })
}

pub fn Model.would_approving_do(self, sale: Sale) -> Bool {
  findings = @findings.map(it => if it.status is :waiting {
    Finding { ..it, status: :approved }
  } else {
    it
  })

  Model { ..self, findings }.chain(sale) is not none
}
