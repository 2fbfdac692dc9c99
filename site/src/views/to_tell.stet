// The count of the shops whose days have changed, and the dialog that lists them.
import fields
import icons { Icon }
import extra/data_table { column }
import widgets/dialog
import widgets/toasts
import ../rules/told { ShopToTell, as_csv, days_text }
import ../state
import ./download { download_csv }
import ./parts { Place }

pub data Row { id: Int, neighborhood: Text, name: Text, old_days: Text, new_days: Text }

pub Row is fields.Fields

fn row_of(listed: ShopToTell) -> Row {
  Row {
    id: listed.shop.id,
    neighborhood: listed.shop.neighborhood,
    name: listed.shop.name,
    old_days: days_text(listed.was),
    new_days: days_text(listed.now),
  }
}

fn title_for(count: Int) -> Text {
  if count == 0 { "Nobody to tell" } else { "{count.with_noun("shop", "shops")} to tell" }
}

pub view ToTell() {
  var is_open = false
  live shops = state.territory.shops_to_tell()

  <button class="to-tell" class.ghost={@shops.is_empty()} on.click={@is_open = true}>
    <Icon name={icons.megaphone}/>{title_for(@shops.size)}
  </button>
  if @is_open {
    <ToTellDialog shops={@shops} on.close={@is_open = false}/>
  }
}

view ToTellDialog(shops: [ShopToTell], on.close) {
  live rows = shops.map(row_of)
  live columns = [
    column("neighborhood", "Neighborhood", sortable: false),
    column("name", "Shop", sortable: false),
    column("old_days", "Old days", sortable: false),
    column("new_days", "New days", sortable: false),
  ]
  live table = data_table.table(@rows, row => "{row.id}", @columns, is_paged: false)

  fn download() { download_csv("shops-to-tell.csv", as_csv(shops)) }

  fn mark_all() {
    if not state.change(it => it.mark_all_as_told()) { return }
    toasts.show("Marked them all as told. Undo brings the list back.", kind: :success)
    on.close()
  }

  <dialog.Dialog class="shops-to-tell" aria-label="Shops to tell" on.close={on.close()}>
    <h2>{title_for(shops.size)}</h2>
    if shops.is_empty() {
      <p class="muted">"Every shop is on the days that it was last told."</p>
    } else {
      <data_table.Table table={@table} label="Shops to tell" style.max-height="60dvh">
        view cell(row, field) {
          match field {
            "neighborhood" => <Place name={row.neighborhood}/>
            else => "{@table.cell_text(row, field)}"
          }
        }
      </data_table.Table>
    }
    <footer>
      <button type="button" class="ghost" on.click={on.close()}>"Close"</button>
      <button type="button" disabled={shops.is_empty()} on.click={download()}>
        <Icon name={icons.download}/>"Download as CSV"
      </button>
      <button type="button" class="primary" disabled={shops.is_empty()} on.click={mark_all()}>
        "Mark all as told"
      </button>
    </footer>
  </dialog.Dialog>
}
