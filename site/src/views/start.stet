// The ways to begin: with the sample, with an import or with an empty board.
import icons { Icon }
import widgets/dialog
import ../rules/territory { Territory }
import ../state
import ./import_form { import_shops }
import ./shop_form { add_shop }

pub action clear_board() {
  skip if running

  count = state.territory.shops.size.with_noun("shop", "shops")
  detail = "Undo brings them back until you leave the page."
  if await dialog.confirm(
    "Remove {count} from the board?",
    detail: detail,
    accept: "Remove them",
    is_destructive: true,
  ) {
    state.change(it => it.clear())
  }
}

fn show_sample() { state.change(it => it = Territory.sample(it.settings)) }

// It runs across the top of the page while the sample is shown.
pub view Banner() {
  if state.is_unreadable {
    <p class="banner" role="alert">
      "What was saved in this browser can't be read, so this is the sample."
    </p>
  } else if state.territory.is_only_a_sample() {
    <p class="banner">
      <span>
        "These shops are a sample. Drag one to another column, and the calendar and the losses follow."
      </span>
      <button class="link" on.click={import_shops()}>"Import your own"</button>
      <button class="link" on.click={clear_board()}>"Start empty"</button>
    </p>
  }
}

pub view Welcome() {
  <section class="welcome">
    <Icon name={icons.store}/>
    <h2>"Which shops are on the route?"</h2>
    <p>
      "Enter each shop's neighborhood, sales and shelf space. Then rank it for weekly, fortnightly or monthly visits, and a four-week calendar is planned for you. Everything stays in this browser."
    </p>
    <div class="row">
      <button class="primary" on.click={add_shop()}>"Add the first shop"</button>
      <button on.click={import_shops()}>"Import a spreadsheet"</button>
      <button class="ghost" on.click={show_sample()}>"Try the sample"</button>
    </div>
  </section>
}
