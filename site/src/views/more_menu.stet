// The ⋯ menu, which takes the shops in and out of the page.
import browser
import icons { Icon }
import widgets/menus { Menu, MenuItem }
import ../rules/backup
import ../rules/spreadsheet
import ../state
import ./download { download_csv }
import ./import_form { import_shops }
import ./restore_form { restore_backup }
import ./start

fn download_shops() {
  download_csv("shops.csv", spreadsheet.write(state.territory.shops))
}

fn download_backup() {
  Files.download(File([backup.write(state.territory)], "shop-rounds-backup-{state.today}.json"))
}

pub view MoreMenu() {
  is_empty = state.territory.shops.is_empty()

  <Menu class="ghost icon" aria-label="More">
    view label() { <Icon name={icons.ellipsis}/> }
    <MenuItem on.click={import_shops()}>"Import shops…"</MenuItem>
    <MenuItem disabled={is_empty} on.click={download_shops()}>"Download shops as CSV"</MenuItem>
    <MenuItem disabled={is_empty} on.click={download_backup()}>"Download a backup"</MenuItem>
    <MenuItem on.click={restore_backup()}>"Restore a backup…"</MenuItem>
    <MenuItem disabled={is_empty} on.click={start.clear_board()}>"Remove all shops…"</MenuItem>
  </Menu>
}
