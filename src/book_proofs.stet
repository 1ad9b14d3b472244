// What the claims in book.stet mean.
part of book

// Whether each market's bar and points come from that market's prices of that crop.
spec fn is_faithful(db: State, shown: CropPrices, since: time.Date) -> Bool {
  prices = prices_since(db, shown.crop.id, since)
  every market in shown.markets {
    any market_id: Text {
      summarizes(
        db,
        market,
        market_id,
        prices.filter(it => it.quote.subject.market_id == market_id),
      )
    }
  }
}

// Whether it's a saved price of the crop, with its own price per kilogram.
spec fn is_price_of(db: State, crop_id: Str, price: Priced) -> Bool {
  db.prices.row(price.id)?.quote == price.quote
    and price.quote.subject.crop_id == crop_id
    and price.rate == rates.rate_of(db, price.quote)
}

spec fn summarizes(db: State, market: MarketPrices, market_id: Str, prices: [Priced]) -> Bool {
  db.listings.row(market_id)?.name == market.name
    and (if market.latest is some(bar) { is_average_of(bar, prices) })
    and every point in market.history { is_average_of(point, prices) }
}

spec fn is_average_of(point: DayPrice, prices: [Priced]) -> Bool {
  rates.is_average(point.rate, rates_on(point.day, prices))
}

spec fn rates_on(day: time.Date, prices: [Priced]) -> [Rate] {
  prices.filter_map(price => if price.quote.day == day { price.rate } else { none })
}
