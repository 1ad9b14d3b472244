// A line for each market's price per kilogram, day by day.
import time
import ../../share/records { Cedis }
import ../../src/book { DayPrice, MarketPrices }
import ./axis { Axis }
import ./history_table { HistoryTable }
import ./parts { cedis, short_day }

// Positions are percentages, so the chart fits any width and its text stays the same size.
data Plot { days: Axis, prices: Axis }

fn Plot.of(points: [DayPrice]) -> Plot? {
  days = points.map(point => Int(point.day.day_number()))
  pesewas = points.map(point => point.rate.per_kg.units)
  Plot {
    days: axis.exact(try days.min(), try days.max()),
    prices: axis.rounded(try pesewas.min(), try pesewas.max()),
  }
}

fn Plot.x(self, point: DayPrice) -> F64 { @days.percent(point.day.day_number()) }
fn Plot.y(self, point: DayPrice) -> F64 { 100.0 - @prices.percent(point.rate.per_kg.units) }

const color_count = 8

pub view TrendChart(markets: [MarketPrices]) {
  // In this order a market keeps its color as prices move.
  live charted = markets.filter(it => not it.history.is_empty()).sorted_by(it => it.name)
  var picked: Text? = none
  live highlighted = @charted.first_where(it => it.name == @picked)

  plot = Plot.of(@charted.flat_map(it => it.history)) else return

  <div class="card stack">
    <h2>"Over time"</h2>
    <svg class="trend" role="img" aria-label="The price of a kilogram in each market, over time">
      <Scales plot={plot}/>
      for i, market in @charted {
        <g
          class="series color-{i % color_count}"
          class.faded={@highlighted is some(other) and other.name != market.name}
        >
          <Series market={market} plot={plot}/>
        </g>
      }
    </svg>
    <div class="row legend" role="group" aria-label="Pick out a market">
      for i, market in @charted {
        <button
          class="ghost small color-{i % color_count}"
          aria-pressed={@highlighted?.name == market.name}
          on.click={@picked = if @picked == market.name { none } else { market.name }}
        >
          {market.name}
        </button>
      }
      <small class="muted end">
        "Pick a market for its figures. A hollow point uses a borrowed figure."
      </small>
    </div>
    if @highlighted is some(market) { <HistoryTable key={market.name} market={market}/> }
  </div>
}

view Scales(plot: Plot) {
  for pesewas in plot.prices.ticks {
    y = 100.0 - plot.prices.percent(pesewas)
    <line class="rule" x1="0" x2="100%" y1="{y}%" y2="{y}%"/>
    <text class="price-label" x="-10" y="{y}%">{cedis(Cedis.units(pesewas))}</text>
  }
  for number in plot.days.ticks {
    <text class="day-label" x="{plot.days.percent(number)}%" y="100%" dy="24">
      {short_day(time.Date.from_day_number(number))}
    </text>
  }
}

view Series(market: MarketPrices, plot: Plot) {
  for i in 1..market.history.size {
    (from, to) = (market.history[i - 1], market.history[i])
    <line x1="{plot.x(from)}%" y1="{plot.y(from)}%" x2="{plot.x(to)}%" y2="{plot.y(to)}%"/>
  }
  for i, point in market.history key i {
    <circle
      class.hollow={point.rate.is_borrowed}
      cx="{plot.x(point)}%"
      cy="{plot.y(point)}%"
      r="3.5"
      data-tip="{market.name}, {short_day(point.day)}: {cedis(point.rate.per_kg)}"
    />
  }
}
