// Every shop's figures, in a table to sort and filter.
import fields
import extra/data_table { DataTable, FilterOption, column }
import ../rules/card { Card }
import ../rules/cycle { Frequency }
import ../state
import ./parts { PinMark, Place }
import ./shop_form { ShopLink }
import ./words

pub data Row {
  id: Int,
  name: Text,
  neighborhood: Text,
  weekly_sales: Int,
  shelf: Int,
  shelf_days: Int?,
  closed: Text,
  frequency: Frequency,
  days: Text,
  is_pinned: Bool,
  lost_units: Int,
}

pub Row is fields.Fields

fn row_of(card: Card) -> Row {
  shop = card.shop
  Row {
    id: shop.id,
    name: shop.name,
    neighborhood: shop.neighborhood,
    weekly_sales: shop.weekly_sales,
    shelf: shop.shelf,
    shelf_days: shop.shelf_days(),
    closed: shop.closed.map(day => day.short).join(", "),
    frequency: shop.frequency,
    days: card.days,
    is_pinned: shop.is_pinned(),
    lost_units: card.lost_units,
  }
}

pub view ShopTable() {
  live rows = state.cards.map(row_of)
  live columns = [
    column("name", "Shop"),
    column("neighborhood", "Neighborhood", filter: true),
    column("weekly_sales", "Sold a week"),
    column("shelf", "Shelf"),
    column("shelf_days", "Days it lasts"),
    column("closed", "Closed", sortable: false),
    column("frequency", "Frequency", options: Frequency.all.map(it => FilterOption {
      value: it.name,
      label: it.label,
    })),
    column("days", "Visits", sortable: false),
    column("lost_units", "Lost", searchable: false),
  ]
  live table = data_table.table(@rows, row => "{row.id}", @columns, default_sort: "-lost_units")

  <section class="shop-table">
    <DataTable table={@table} label="Shops">
      view cell(row, field) {
        match field {
          "name" => if state.territory.shops.first_where(it => it.id == row.id) is some(shop) {
            <ShopLink shop={shop}/>
          }
          "neighborhood" => <Place name={row.neighborhood}/>
          "frequency" => "{row.frequency.label}"
          "days" => <span>"{row.days} " <PinMark is_pinned={row.is_pinned}/></span>
          "lost_units" => <span class.loss={row.lost_units > 0}>
            {words.money(row.lost_units, state.settings)}
          </span>
          else => "{@table.cell_text(row, field)}"
        }
      }
    </DataTable>
  </section>
}
