// One market's points on the chart, for someone who can't hover over them.
import fields
import extra/data_table
import ../../share/marks { Mark }
import ../../src/book { DayPrice, MarketPrices }
import ./parts { MarkBadge, cedis, short_day }

data Point { price: DayPrice }

Point is fields.Fields

pub view HistoryTable(market: MarketPrices) {
  live points = market.history.reversed().map(price => Point { price })
  live columns = [
    data_table.column("day", "Day", sortable: false, has_data: false),
    data_table.column("per_kg", "Per kg", sortable: false, numeric: true, has_data: false),
    data_table.column("chain", "Chain", sortable: false, has_data: false),
  ]
  live table = data_table.table(@points, point => "{point.price.day}", @columns)

  <h3>"{market.name}, day by day"</h3>
  <data_table.Table table={@table} label="{market.name}, day by day" cards={false}>
    view cell(point, field) {
      match field {
        "day" => "{short_day(point.price.day)}"
        "per_kg" => "{cedis(point.price.rate.per_kg)}"
        else => <MarkBadge mark={Mark.of_figure(point.price.rate.is_borrowed)}/>
      }
    }
  </data_table.Table>
  <data_table.Footer table={@table}/>
}
