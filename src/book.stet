// The price book, which compares each crop's price per kilogram across the markets.
part book_proofs

import calls
import time
import server/backend { Now, User }
import ../share/catalog { Entry }
import ../share/marks { Mark }
import ../share/period { Period }
import ../share/records { Cedis, Quote }
import ./lists
import ./rates { Rate, Scale }
import ./state { State }
import ./wording

// The average of one market's prices per kilogram on one day.
pub data DayPrice { day: time.Date, rate: Rate }

// A price as it was quoted, whose id leads to its working.
pub data Source { key price_id: Text, cost: Cedis, measure: Text }

pub data MarketPrices {
  key name: Text,
  latest: DayPrice?,
  sources: List<Source>,    // The prices behind `latest`.
  unweighed: List<Source>,  // Each measure's newest price, if that has no weight.
  to_check: List<Source>,   // Each one's newest whose weight was too small to give a figure.
  history: List<DayPrice>,  // Oldest first.
}

// The cheapest market is first, and those with no price per kilogram are last.
pub data CropPrices { crop: Entry, markets: List<MarketPrices> }

data Priced { id: Text, quote: Quote, rate: Rate?, mark: Mark }

// The crops that have a price in the period. Their histories are left out, to keep the reply small.
export query overview(_user: User, db: State, now: Now, period: Period) -> List<CropPrices> {
  claim succeeds and every prices in result { is_faithful(db, prices, first_day(period, now)) }

  lists.entries(db, :crop)
    .map(crop => bars_of(db, crop, first_day(period, now)))
    .filter(prices => not prices.markets.is_empty())
}

fn bars_of(db: State, crop: Entry, since: time.Date) -> CropPrices {
  claim is_faithful(db, result, since)

  markets = compare(db, crop, since).markets
  CropPrices { crop, markets: markets.map(market => MarketPrices { ..market, history: [] }) }
}

export query of_crop(_user: User, db: State, now: Now, id: Text, period: Period) -> CropPrices {
  claim if succeeds {
    result.crop.id == id and is_faithful(db, result, first_day(period, now))
  }

  crop = lists.entries(db, :crop).first_where(it => it.id == id)
    else fail calls.not_found("That crop isn't on the list.")
  compare(db, crop, first_day(period, now))
}

fn first_day(period: Period, now: Moment) -> time.Date {
  days = period.days else return time.date(Moment.epoch())
  time.date(now - 24h * (days - 1))
}

fn compare(db: State, crop: Entry, since: time.Date) -> CropPrices {
  claim result.crop == crop and is_faithful(db, result, since)

  by_market = prices_since(db, crop.id, since).group_by(price => price.quote.subject.market_id)
  var markets = by_market.map((market_id, prices) => summarize(db, market_id, prices))
  markets.sort_by(it => (it.latest is none, it.latest?.rate.per_kg else 0, it.name[..]))
  CropPrices { crop, markets }
}

// A crop's prices, in order of day. That these are just the ones from `since` on is only tested,
// since the prover doesn't know how an index orders dates.
fn prices_since(db: State, crop_id: Str, since: time.Date) -> List<Priced> {
  claim every price in result { is_price_of(db, crop_id, price) }

  rows = db.prices.all_by(it => it.crop_and_day).under(crop_id).from((crop_id, since)).to_list()
  prove every it in rows {
    db.prices.row(it.0) == it.1 and it.1.quote.subject.crop_id == crop_id
  }

  var scale = Scale(), prices = List<Priced>()
  for (id, saved) in rows {
    invariant scale.is_true_to(db) and every price in prices { is_price_of(db, crop_id, price) }

    (rate, mark) = scale.rate_and_mark(db, saved.quote)
    prices.push(Priced { id, quote: saved.quote, rate, mark })
  }

  prices
}

// `prices` is in order of day.
fn summarize(db: State, market_id: Str, prices: [Priced]) -> MarketPrices {
  claim summarizes(db, result, market_id, prices)

  history = daily_averages(prices)
  latest = history.last()
  var sources = List<Source>(), unweighed = Map<Text, Source>(), to_check = Map<Text, Source>()
  for price in prices {
    measure_id = price.quote.subject.measure_id
    if price.mark is not :missing { _ = unweighed.swap_remove(measure_id) }
    match price.mark {
      :missing => unweighed[measure_id] = source(db, price)
      :check_weight => to_check[measure_id] = source(db, price)
      :local | :borrowed => if price.quote.day == latest?.day { sources.push(source(db, price)) }
    }
  }

  name = wording.name_of(db, market_id)
  MarketPrices {
    name,
    latest,
    sources,
    unweighed: unweighed.values(),
    to_check: to_check.values(),
    history,
  }
}

fn daily_averages(prices: [Priced]) -> List<DayPrice> {
  claim every point in result { is_average_of(point, prices) }

  var by_day = Map<time.Date, List<Rate>>()
  for done, price in prices {
    invariant every day: time.Date {
      match by_day.get(day) {
        some(on_day) => not on_day.is_empty() and on_day == rates_on(day, prices[..done])
        none => rates_on(day, prices[..done]).is_empty()
      }
    }

    if price.rate is some(rate) { by_day.get_or_insert(price.quote.day, []).push(rate) }
  }

  by_day.map((day, on_day) => DayPrice { day, rate: rates.average(on_day) })
}

fn source(db: State, price: Priced) -> Source {
  measure = wording.name_of(db, price.quote.subject.measure_id)
  Source { price_id: price.id, cost: price.quote.cost, measure }
}
