// The price book, which compares each crop's price per kilogram across the markets.
import calls
import time
import server/backend { Now, User }
import ../share/catalog { Entry }
import ../share/period { Period }
import ../share/records { Cedis, Quote }
import ./lists
import ./rates { Rate, Scale }
import ./state { State }
import ./wording

// The average of one market's prices per kilogram on one day.
pub data DayPrice { day: time.Date, rate: Rate }

// A price as it was quoted, whose id leads to its working.
pub data Source { key price_id: Text, cost: Cedis, measure: Text }

pub data MarketPrices {
  key name: Text,
  latest: DayPrice?,
  sources: List<Source>,    // The prices behind `latest`.
  unweighed: List<Source>,  // The newest price by each measure that has no weight.
  history: List<DayPrice>,  // Oldest first.
}

// The cheapest market is first, and those with no price per kilogram are last.
pub data CropPrices { crop: Entry, markets: List<MarketPrices> }

data Priced { id: Text, quote: Quote, rate: Rate? }

// The crops that have a price in the period. Their histories are left out, to keep the reply small.
export query overview(_user: User, db: State, now: Now, period: Period) -> List<CropPrices> {
  var crops = lists.entries(db, :crop).map(crop => compare(db, crop, first_day(period, now)))
  crops.retain(prices => not prices.markets.is_empty())
  for edit prices in crops {
    for edit market in prices.markets { market.history.clear() }
  }

  crops
}

export query of_crop(_user: User, db: State, now: Now, id: Text, period: Period) -> CropPrices {
  crop = lists.entries(db, :crop).first_where(it => it.id == id)
    else fail calls.not_found("That crop isn't on the list.")
  compare(db, crop, first_day(period, now))
}

fn first_day(period: Period, now: Moment) -> time.Date {
  days = period.days else return time.date(Moment.epoch())
  time.date(now - 24h * (days - 1))
}

fn compare(db: State, crop: Entry, since: time.Date) -> CropPrices {
  var scale = Scale(db), by_market = Map<Text, List<Priced>>()
  for stored in db.prices.all_by(it => it.crop_and_day).under(crop.id).from((crop.id, since)) {
    quote = stored.value().quote
    priced = Priced { id: stored.key(), quote, rate: scale.rate(quote) }
    by_market.get_or_insert(quote.subject.market_id, []).push(priced)
  }

  var markets = by_market.map((market_id, prices) => summarize(db, market_id, prices))
  markets.sort_by(it => (it.latest is none, it.latest?.rate.per_kg else 0, it.name[..]))
  CropPrices { crop, markets }
}

// `prices` is in order of day.
fn summarize(db: State, market_id: Str, prices: [Priced]) -> MarketPrices {
  history = daily_averages(prices)
  latest = history.last()
  var sources = List<Source>(), unweighed = Map<Text, Source>()
  for price in prices {
    if price.rate is none {
      unweighed[price.quote.subject.measure_id] = source(db, price)
    } else if price.quote.day == latest?.day {
      sources.push(source(db, price))
    }
  }

  name = wording.name_of(db, market_id)
  MarketPrices { name, latest, sources, unweighed: unweighed.values(), history }
}

fn daily_averages(prices: [Priced]) -> List<DayPrice> {
  var by_day = Map<time.Date, List<Rate>>()
  for price in prices {
    if price.rate is some(rate) { by_day.get_or_insert(price.quote.day, []).push(rate) }
  }

  by_day.map((day, on_day) => DayPrice { day, rate: rates.average(on_day) })
}

fn source(db: State, price: Priced) -> Source {
  measure = wording.name_of(db, price.quote.subject.measure_id)
  Source { price_id: price.id, cost: price.quote.cost, measure }
}
