// Every price that has been recorded. The server does the paging.
import browser
import icons { Icon }
import locale
import extra/data_table { Column, FilterOption, Query }
import ../../share/catalog { Catalog }
import ../../share/marks { Mark }
import ../../src/lists
import ../../src/price_list { PriceRow }
import ./layout { Shell }
import ./parts { MarkBadge, cedis, filter_options, query_of }

fn columns_for(catalog: Catalog) -> List<Column> {
  chain_kinds = Mark.all.map(mark => FilterOption { value: mark.name, label: mark.label })
  [
    data_table.column("crop", "Crop", options: filter_options(catalog.crops)),
    data_table.column("market", "Market", options: filter_options(catalog.markets)),
    data_table.column("day", "Day"),
    data_table.column("cost", "As quoted", sortable: false),
    data_table.column("per_kg", "Per kg", numeric: true),
    data_table.column(
      "chain",
      "Chain",
      sortable: false,
      options: chain_kinds,
      cell_class: "card-top",
    ),
    data_table.column("collector", "Collector", sortable: false, cell_class: "wide-only"),
  ]
}

view PriceListScreen(
  edit search: Text = "",
  edit filter: Text = "",
  edit sort: Text = "",
  edit page: Int = 1,
  edit page_size: Int = 25,
) at "/prices" in Shell {
  live catalog = await Server.lists.all()

  // An awaited call can only use the screen's parameters, so it can't be given `@query`.
  live query = query_of(@search, @filter, @sort, @page, @page_size)
  live found = await Server.price_list.page(query_of(@search, @filter, @sort, @page, @page_size))

  live columns = columns_for(@catalog)
  live table = data_table.table(
    @found.rows,
    row => row.id,
    @columns,
    @query,
    default_sort: "-day",
    server_total: @found.total,
    is_loading: @found.query != @query,
    on.query: (@search, @filter, @sort, @page, @page_size) = value.parts(),
  )

  <title>"Prices"</title>
  <header>
    <hgroup><h1>"Prices"</h1><p>"Open one to see the weighings behind it."</p></hgroup>
    <button on.click={await download(@query)}><Icon name={icons.download}/>"Download"</button>
  </header>
  <data_table.DataTable table={@table} label="Prices" empty="No prices have been recorded yet.">
    view cell(row, field) { <PriceCell row={row} field={field}/> }
  </data_table.DataTable>
}

view PriceCell(row: PriceRow, field: Str) {
  match field {
    "crop" => <a class="row-link" href="/prices/{row.id}">{row.names.crop}</a>
    "market" => "{row.names.market}"
    "day" => "{locale.date(row.day)}"
    "cost" => "{cedis(row.cost)} per {row.names.measure}"
    "per_kg" => if row.rate is some(rate) { <strong>{cedis(rate.per_kg)}</strong> } else { "–" }
    "chain" => <MarkBadge mark={row.mark}/>
    else => "{row.collector}"
  }
}

// The byte-order mark lets a spreadsheet show letters such as ɛ and ɔ.
fn download(query: Query) {
  sheet = await Server.price_list.sheet(query)
  Files.download(File(["\u{feff}{sheet}"], "prices.csv"))
}
