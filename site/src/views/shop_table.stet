// Every shop's figures, in a table to sort and filter.
import fields
import extra/data_table { DataTable, FilterOption, column }
import ../rules/calendar { Calendar }
import ../rules/cycle { Frequency }
import ../state
import ./parts { Place }
import ./shop_form { ShopLink }
import ./words

pub data Row {
  id: Int,
  name: Text,
  neighborhood: Text,
  weekly_sales: Int,
  shelf: Int,
  shelf_days: Int?,
  closed: Text,
  frequency: Frequency,
  days: Text,
  lost_units: Int,
}

pub Row is fields.Fields

fn rows_of(calendar: Calendar) -> List<Row> {
  List.filled_by(calendar.shops.size, at => {
    shop = calendar.shops[at]
    Row {
      id: shop.id,
      name: shop.name,
      neighborhood: shop.neighborhood,
      weekly_sales: shop.weekly_sales,
      shelf: shop.shelf,
      shelf_days: shop.shelf_days(),
      closed: shop.closed.map(day => day.short).join(", "),
      frequency: shop.frequency,
      days: words.visit_days(shop.frequency, calendar.first_days[at]),
      lost_units: calendar.lost_units_at(at),
    }
  })
}

pub view ShopTable() {
  live rows = rows_of(state.calendar)
  live columns = [
    column("name", "Shop"),
    column("neighborhood", "Neighborhood", filter: true),
    column("weekly_sales", "Sold a week"),
    column("shelf", "Shelf"),
    column("shelf_days", "Days it lasts"),
    column("closed", "Closed", sortable: false),
    column("frequency", "Frequency", options: Frequency.all.map(it => FilterOption {
      value: it.name,
      label: it.label,
    })),
    column("days", "Visits", sortable: false),
    column("lost_units", "Lost", searchable: false),
  ]
  live table = data_table.table(@rows, row => "{row.id}", @columns, default_sort: "-lost_units")

  <section class="shop-table">
    <DataTable table={@table} label="Shops">
      view cell(row, field) {
        match field {
          "name" => if state.territory.shops.first_where(it => it.id == row.id) is some(shop) {
            <ShopLink shop={shop}/>
          }
          "neighborhood" => <Place name={row.neighborhood}/>
          "frequency" => "{row.frequency.label}"
          "lost_units" => <span class.loss={row.lost_units > 0}>
            {words.money(row.lost_units, state.settings)}
          </span>
          else => "{@table.cell_text(row, field)}"
        }
      }
    </DataTable>
  </section>
}
