// The price book: every crop across the markets, and then one crop in detail.
import icons { Icon }
import ../../share/period { Period }
import ../../src/account
import ../../src/book { CropPrices, DayPrice, MarketPrices }
import ./layout { Shell }
import ./market_bars { BarKey, MarketBars }
import ./parts { MarkBadge, cedis, short_day }
import ./trend_chart { TrendChart }

view BookScreen(edit period: Period = :quarter) at "/" in Shell {
  live me = await Server.account.me()
  live crops = await Server.book.overview(@period)

  <title>"Price book"</title>
  <header>
    <hgroup><h1>"Price book"</h1><p>"The latest price of a kilogram in each market"</p></hgroup>
    <PeriodPicker period={edit @period}/>
  </header>
  if @crops.is_empty() { <EmptyBook me={@me}/> } else { <BarKey/> }
  <div class="crops">
    for prices in @crops key prices.crop.id { <CropCard prices={prices} period={@period}/> }
  </div>
}

view EmptyBook(me: account.Profile) {
  <div class="empty">
    <Icon name={icons.wheat}/>
    <p>"There are no prices in this period."</p>
    <div class="row">
      if me.may_supervise {
        <a class="button" href="/lists">"Set up markets and crops"</a>
      }
      if me.may_record {
        <a class="button primary" href="/record">"Record a price"</a>
      }
    </div>
  </div>
}

view CropCard(prices: CropPrices, period: Period) {
  <article class="card stack crop">
    <h2>
      <a href="/crops/{prices.crop.id}?period={period.name}">
        {prices.crop.name}<Icon name={icons.chevron_right}/>
      </a>
    </h2>
    <MarketBars markets={prices.markets}/>
  </article>
}

view CropScreen(id: Text, edit period: Period = :quarter) at "/crops/{id}" in Shell {
  live prices = await Server.book.of_crop(id, @period)

  <title>{@prices.crop.name}</title>
  <header>
    <hgroup>
      <h1>{@prices.crop.name}</h1><p>"The price of a kilogram, across the markets"</p>
    </hgroup>
    <PeriodPicker period={edit @period}/>
  </header>
  if @prices.markets.is_empty() {
    <p class="empty">"There are no prices in this period."</p>
  } else {
    <Extremes markets={@prices.markets}/>
    <div class="card stack">
      <h2>"Latest in each market"</h2>
      <MarketBars markets={@prices.markets} shows_sources={true}/>
      <BarKey/>
    </div>
    <TrendChart markets={@prices.markets}/>
  }
  <p><a href="/prices?filter=crop:{id}">"Every price of {@prices.crop.name}"</a></p>
}

// It takes two markets with a price to have a cheapest and a dearest.
view Extremes(markets: [MarketPrices]) {
  live priced = markets.filter_map(market => market.latest.map(it => (market.name, it)))

  if @priced.size >= 2 {
    ((cheapest, low), (dearest, high)) = (@priced[0], @priced[@priced.size - 1])
    <dl class="stats">
      <Extreme title="Cheapest" market={cheapest} price={low}/>
      <Extreme title="Dearest" market={dearest} price={high}/>
      <div>
        <dt>"Difference"</dt>
        <dd>{cedis(high.rate.per_kg - low.rate.per_kg)}</dd>
        <dd>
          "Across {@priced.size} markets"
          if low.day != high.day { ", on different days" }
        </dd>
      </div>
    </dl>
  }
}

view Extreme(title: Str, market: Str, price: DayPrice) {
  <div>
    <dt>{title}</dt>
    <dd>{cedis(price.rate.per_kg)}</dd>
    <dd>{market}</dd>
    <dd>{short_day(price.day)}</dd>
    if price.rate.is_borrowed { <dd><MarkBadge mark={:borrowed}/></dd> }
  </div>
}

view PeriodPicker(edit period: Period) {
  <div class="segmented" role="group" aria-label="Period">
    for choice in Period.all {
      <button aria-pressed={choice == @period} on.click={@period = choice}>{choice.label}</button>
    }
  </div>
}
