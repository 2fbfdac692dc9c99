// The panel of promotions and demotions beside the board.
import icons { Icon }
import widgets/dialog
import widgets/toasts
import ../rules/suggestion { Move, Suggestion }
import ../rules/trades
import ../state
import ./shop_form { ShopLink }
import ./words

fn accept(found: Suggestion) {
  outcome = "{saving_of(found)} {time_of(found)}"
  if not state.change(it => it.apply(found)) { return }
  toasts.show("Applied. {outcome}.", kind: :success)
}

fn saving_of(found: Suggestion) -> Text {
  if found.saved_units == 0 {
    "Loses no sales"
  } else {
    "Saves {words.money(found.saved_units, state.settings)}"
  }
}

fn time_of(found: Suggestion) -> Text {
  time = words.duration(found.extra_minutes.abs())
  if found.extra_minutes == 0 { return "in the same hours" }
  if found.extra_minutes < 0 { "and frees {time}" } else { "using {time} of spare time" }
}

fn change_of(move: Move) -> Text {
  saved = move.lost_before - move.lost_after
  amount = words.money(saved.abs(), state.settings)
  if saved == 0 { "no loss" } else if saved < 0 { "−{amount}" } else { "+{amount}" }
}

fn key_of(found: Suggestion) -> Text {
  found.moves.map(move => "{move.shop.id} {move.to.name}").join(",")
}

pub view Suggestions() {
  var is_reviewing = false
  live found = trades.suggest(state.calendar)

  <aside class="suggestions" aria-label="Suggestions" tabindex="-1">
    <header>
      <h2>"Suggestions"</h2>
      if @found.any(it => it.kind == :trade) {
        <button class="small" on.click={@is_reviewing = true}>"See all trades"</button>
      }
    </header>
    if @found.is_empty() {
      <p class="nothing">
        <Icon name={icons.circle_check}/>
        "The planner can't find a promotion or demotion that would help."
      </p>
    }
    <ul class="cards">
      for it in @found key key_of(it) {
        names = it.moves.map(move => move.shop.name).join(", ")
        <li class="suggestion">
          <p class="outcome"><strong>{saving_of(it)}</strong> " " <span>{time_of(it)}</span></p>
          <button class="small" aria-label="Apply: {names}" on.click={accept(it)}>"Apply"</button>
          <Moves moves={it.moves}/>
        </li>
      }
    </ul>
    if @is_reviewing { <AllTrades on.close={@is_reviewing = false}/> }
  </aside>
}

view Moves(moves: [Move]) {
  <ul class="moves">
    for move in moves key move.shop.id {
      from = if move.was_left_out { "Left out" } else { move.shop.frequency.label }
      <li class.down={move.is_demotion()}>
        <Icon name={if move.is_demotion() { icons.arrow_down } else { icons.arrow_up }}/>
        <ShopLink shop={move.shop}/>
        <small>"{from} → {move.to.label}"</small>
        <span class="change" class.loss={move.lost_after > move.lost_before}>
          {change_of(move)}
        </span>
      </li>
    }
  </ul>
}

view AllTrades(on.close) {
  live best = trades.trade_all(state.calendar)

  fn apply() {
    if @best is some(found) { accept(found) }
    on.close()
  }

  <dialog.Dialog class="all-trades" aria-label="All trades" on.close={on.close()}>
    if @best is some(found) {
      promoted = found.moves.filter(move => not move.is_demotion())
      demoted = found.moves.filter(move => move.is_demotion())
      <h2>"{saving_of(found)} every four weeks, {time_of(found)}"</h2>
      <div class="sides" tabindex="-1" autofocus>
        <section><h3>"Visit {promoted.size} more often"</h3><Moves moves={promoted}/></section>
        <section><h3>"Visit {demoted.size} less often"</h3><Moves moves={demoted}/></section>
      </div>
    } else {
      <p>"No trades are left to make."</p>
    }
    <footer>
      <button type="button" class="ghost" on.click={on.close()}>"Cancel"</button>
      <button type="button" class="primary" disabled={@best is none} on.click={apply()}>
        "Apply them all"
      </button>
    </footer>
  </dialog.Dialog>
}
