// Every measurement that has been approved. The server does the paging.
import locale
import extra/data_table { Column, FilterOption }
import ../../share/catalog { Catalog }
import ../../src/lists
import ../../src/measurements { MeasurementRow }
import ./layout { Measuring }
import ./parts { filter_options, query_of }

fn columns_for(catalog: Catalog) -> List<Column> {
  statuses = [
    FilterOption { value: "in_force", label: "In force" },
    FilterOption { value: "retired", label: "Retired" },
  ]

  [
    data_table.column("finding", "Measurement", sortable: false),
    data_table.column("crop", "Crop", options: filter_options(catalog.crops)),
    data_table.column("market", "Market", options: filter_options(catalog.markets)),
    data_table.column("day", "Day"),
    data_table.column("collector", "Collector", sortable: false, cell_class: "wide-only"),
    data_table.column(
      "status",
      "Status",
      sortable: false,
      options: statuses,
      cell_class: "card-top",
    ),
  ]
}

view MeasurementsScreen(
  edit search: Text = "",
  edit filter: Text = "",
  edit sort: Text = "",
  edit page: Int = 1,
  edit page_size: Int = 25,
) at "/measurements" in Measuring {
  live catalog = await Server.lists.all()

  // An awaited call can only use the screen's parameters, so it can't be given `@query`.
  live query = query_of(@search, @filter, @sort, @page, @page_size)
  live found = await Server.measurements.page(query_of(@search, @filter, @sort, @page, @page_size))

  live columns = columns_for(@catalog)
  live table = data_table.table(
    @found.rows,
    row => row.id,
    @columns,
    @query,
    default_sort: "-day",
    server_total: @found.total,
    is_loading: @found.query != @query,
    on.query: (@search, @filter, @sort, @page, @page_size) = value.parts(),
  )

  <title>"Approved measurements"</title>
  <data_table.DataTable table={@table} label="Measurements" empty="Nothing has been approved yet.">
    view cell(row, field) { <MeasurementCell row={row} field={field}/> }
  </data_table.DataTable>
}

view MeasurementCell(row: MeasurementRow, field: Str) {
  match field {
    "finding" => <a class="row-link" href="/measurements/{row.id}">{row.finding}</a>
    "crop" => "{row.names.crop}"
    "market" => "{row.names.market}"
    "day" => "{locale.date(row.day)}"
    "collector" => "{row.collector}"
    else => if row.is_retired {
      <span class="status">"Retired"</span>
    } else {
      <span class="status success">"In force"</span>
    }
  }
}
