// A bar for each market's latest price per kilogram. They start from zero, and the dearest is full.
import locale
import ../../src/book { DayPrice, MarketPrices }
import ./parts { cedis, short_day }

pub view MarketBars(markets: [MarketPrices], shows_sources: Bool = false) {
  live highest = markets.filter_map(market => market.latest?.rate.per_kg.units).max() else 0

  <ul class="bars" class.detailed={shows_sources}>
    for market in markets {
      <li>
        <span class="market">{market.name}</span>
        if market.latest is some(latest) {
          <Bar price={latest} highest={@highest}/>
        } else {
          <Lacks market={market}/>
        }
        if shows_sources { <Sources market={market}/> }
      </li>
    }
  </ul>
}

view Bar(price: DayPrice, highest: Int) {
  live percent = 100.0 * F64(price.rate.per_kg.units) / F64(max(highest, 1))

  <span class="track">
    <span class="bar" class.borrowed={price.rate.is_borrowed} style.width="{@percent}%">
      if price.rate.is_borrowed { <span class="sr-only">"Borrowed"</span> }
    </span>
  </span>
  <strong class="number">{cedis(price.rate.per_kg)}</strong>
  <small class="day">{short_day(price.day)}</small>
}

view Lacks(market: MarketPrices) {
  if not market.unweighed.is_empty() {
    measures = market.unweighed.map(source => source.measure)
    <span class="lack">"No weight for the {locale.list(measures, :disjunction)}"</span>
  }
  if not market.to_check.is_empty() {
    measures = market.to_check.map(source => source.measure)
    <span class="lack">"Check weight of the {locale.list(measures)}"</span>
  }
}

view Sources(market: MarketPrices) {
  <small class="sources">
    for source in market.sources {
      <a href="/prices/{source.price_id}">"{cedis(source.cost)} per {source.measure}"</a>
    }
    for source in market.unweighed {
      <a class="danger" href="/prices/{source.price_id}">
        "{cedis(source.cost)} per {source.measure}, not weighed"
      </a>
    }
    for source in market.to_check {
      <a class="danger" href="/prices/{source.price_id}">
        "{cedis(source.cost)} per {source.measure} · Check weight"
      </a>
    }
  </small>
}

pub view BarKey() {
  <p class="key">
    <span><i class="bar"></i>"Measured in that market"</span>
    <span><i class="bar borrowed"></i>"Uses a borrowed figure"</span>
  </p>
}
