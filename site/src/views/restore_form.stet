// The dialog in which the whole board is replaced by a backup.
import icons { Icon }
import uploads
import widgets/dialog
import widgets/toasts
import ../rules/backup
import ../rules/territory { Territory }
import ../state

var is_open = false

pub fn restore_backup() { @is_open = true }

pub view RestoreDialog() {
  if @is_open {
    <dialog.AlertDialog class="restore" aria-label="Restore a backup" on.close={@is_open = false}>
      <RestoreForm on.close={@is_open = false}/>
    </dialog.AlertDialog>
  }
}

type Choice = no_file | refused(reason: Text) | ready(Territory)

fn choice_for(contents: Text?) -> Choice {
  text = contents else return :refused("That file can't be read as text, so it isn't a backup.")
  :ready(backup.read(text) catch refusal { return :refused(refusal.reason) })
}

view RestoreForm(on.close) {
  var choice = Choice.no_file

  action open_file(file: File) {
    restart if running

    @choice = :no_file
    contents = await Files.read_text(file)
    @choice = choice_for(contents)
  }

  fn restore() {
    :ready(restored) = copy @choice else return
    if not state.change(it => it = restored) { return }
    toasts.show("Restored {restored.shops.size.with_noun("shop", "shops")}.", kind: :success)
    on.close()
  }

  <form on.submit={restore()}>
    <h2>"Restore a backup"</h2>
    <uploads.DropZone class="source" on.files={if value.first() is some(file) { open_file(file) }}>
      <p class="muted">"Choose a backup that this page downloaded, or drop it here."</p>
      <uploads.FileButton
        accept=".json"
        multiple={false}
        autofocus
        on.files={if value.first() is some(file) { open_file(file) }}
      >
        <Icon name={icons.file_up}/>"Choose a file"
      </uploads.FileButton>
    </uploads.DropZone>
    <div class="verdict" role="status">
      match @choice {
        :no_file => {}
        :refused(reason) => <p class="field-error">{reason}</p>
        :ready(found) => {
          count = state.territory.shops.size.with_noun("shop", "shops")
          <p><strong>"Replace {count} with {found.shops.size} from the backup?"</strong></p>
          <p class="muted">"The days and the settings are replaced too. Undo takes it all back."</p>
        }
      }
    </div>
    <footer>
      <button type="button" class="ghost" on.click={on.close()}>"Cancel"</button>
      <button class="primary" disabled={@choice is not :ready(_)}>"Restore"</button>
    </footer>
  </form>
}
