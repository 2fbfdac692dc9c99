// The page's frame: its header, and the screen that's chosen.
import icons { Icon }
import widgets/dialog { ConfirmDialog }
import widgets/shortcuts { Command }
import widgets/tabs
import widgets/toasts { ToastList }
import widgets/tooltips { Tooltips }
import ./state
import ./views/board { Board }
import ./views/import_form { ImportDialog }
import ./views/more_menu { MoreMenu }
import ./views/restore_form { RestoreDialog }
import ./views/settings_form { SettingsDialog }
import ./views/shop_form { ShopDialog }
import ./views/shop_table { ShopTable }
import ./views/start { Banner, Welcome }
import ./views/suggestions { Suggestions }
import ./views/summary { LeftOut, Summary }
import ./views/weeks { Weeks }

table Screen | label: Str {
  board      | "Board"
  calendar   | "Calendar"
  shops      | "Shops"
}

type Shortcut = undo | redo

const commands: List<Command<Shortcut>> = [
  Command { id: Shortcut.undo, label: "Undo", keys: "mod+z" },
  Command { id: Shortcut.redo, label: "Redo", keys: "mod+shift+z" },
]

view Page() {
  var screen = Screen.board
  var listener = shortcuts.Listener()

  <div
    class="app"
    on.keydown={match @listener.press(event, commands) else return {
      :undo => state.undo()
      :redo => state.redo()
    }}
  >
    <header class="top">
      <h1><Icon name={icons.store}/>"Shop Rounds"</h1>
      if not state.territory.shops.is_empty() {
        <tabs.Tabs
          id="screens"
          aria-label="Screens"
          items={Screen.all}
          selected={@screen}
          on.select={@screen = value}
        >
          view label(screen) { {screen.label} }
        </tabs.Tabs>
      }
      <div class="actions">
        <UndoButtons/>
        <SettingsButton/>
        <MoreMenu/>
        <button class="primary" aria-label="Add shop" on.click={shop_form.add_shop()}>
          <Icon name={icons.plus}/><span class="wide-only">"Add shop"</span>
        </button>
      </div>
    </header>
    <Banner/>
    <main>
      if state.territory.shops.is_empty() { <Welcome/> } else { <Screens screen={@screen}/> }
    </main>
    <ImportDialog/>
    <RestoreDialog/>
    <ConfirmDialog/>
    <ShopDialog/>
    <ToastList/>
    <Tooltips/>
  </div>
}

view Screens(screen: Screen) {
  <Summary/>
  <LeftOut/>
  <tabs.Panel id="screens" class="screen">
    match screen {
      :board => <div class="beside"><Board/><Suggestions/></div>
      :calendar => <Weeks/>
      :shops => <ShopTable/>
    }
  </tabs.Panel>
}

view UndoButtons() {
  <button
    class="ghost icon"
    aria-label="Undo"
    data-tip="Undo"
    disabled={not state.can_undo}
    on.click={state.undo()}
  >
    <Icon name={icons.undo_2}/>
  </button>
  <button
    class="ghost icon"
    aria-label="Redo"
    data-tip="Redo"
    disabled={not state.can_redo}
    on.click={state.redo()}
  >
    <Icon name={icons.redo_2}/>
  </button>
}

view SettingsButton() {
  var is_open = false

  <button class="ghost" aria-label="Hours and prices" on.click={@is_open = true}>
    <Icon name={icons.clock}/><span class="wide-only">"Hours and prices"</span>
  </button>
  if @is_open {
    <SettingsDialog saved={state.settings} on.close={@is_open = false}/>
  }
}
