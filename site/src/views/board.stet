// The board, with a column for each frequency and a card for each shop.
import icons { Icon }
import extra/sortable
import ../rules/card { Card, cards_in }
import ../rules/cycle { Frequency }
import ../state
import ./parts { PinMark, Place, SearchField, ShelfChart }
import ./shop_form { ShopLink }
import ./words

fn matches(card: Card, search: Str) -> Bool {
  search.is_blank() or words.is_found(card.shop, search)
}

fn drop_card(move: sortable.Move<Int>) {
  state.change_shops(it => it.move_shop(move.id, Frequency.all[move.to.list], move.before))
}

pub view Board() {
  var search = ""
  live columns = Frequency.all.map(frequency => cards_in(state.cards, frequency))
  live shown = @columns.map(cards => cards.filter(card => matches(card, @search)))
  live board =
    sortable.board(@shown, card => card.shop.id, card => card.shop.name, on.move: drop_card(value))

  <section class="board" aria-label="Board">
    <div class="toolbar">
      <SearchField text={edit @search}/>
      <button class="ghost" on.click={state.change(it => it.sort_by_loss())}>
        <Icon name={icons.arrow_down_wide_narrow}/>"Biggest losses first"
      </button>
      <p class="key">
        <span class="stock">"Stock over four weeks"</span><span class="bare">"Empty shelf"</span>
      </p>
    </div>
    <div class="lanes">
      for at, frequency in Frequency.all key frequency {
        <section class="lane lane-{frequency.name}">
          <ColumnHeader frequency={frequency} cards={@columns[at]}/>
          <sortable.Column board={@board} index={at} label={frequency.label}>
            view row(card) { <ShopCard card={card}/> }
          </sortable.Column>
          if @shown[at].is_empty() {
            <p class="lane-empty">
              if @columns[at].is_empty() { "Drag shops here." } else { "No shop here matches." }
            </p>
          }
        </section>
      }
    </div>
  </section>
}

view ColumnHeader(frequency: Frequency, cards: [Card]) {
  lost = cards.sum(card => card.lost_units)

  <header>
    <h2>{frequency.label} " " <span class="count">"{cards.size}"</span></h2>
    <p>
      <span>
        if frequency == :unranked {
          "No visits"
        } else {
          {frequency.visits.with_noun("visit", "visits")} " each"
        }
      </span>
      <span class.loss={lost > 0}>"{words.money(lost, state.settings)} lost"</span>
    </p>
    if frequency == :unranked and cards.any(card => not card.shop.is_locked) {
      <button class="small" on.click={state.change(it => it.rank_the_rest())}>
        <Icon name={icons.sparkles}/>"Rank them for me"
      </button>
    }
  </header>
}

view ShopCard(card: Card) {
  shop = card.shop

  <article class="shop-card" class.left-out={card.is_left_out} data-shop={shop.id}>
    <div class="title">
      <ShopLink shop={shop}/>
      <PinMark is_pinned={shop.is_pinned()}/>
      if shop.is_locked {
        <span role="img" aria-label="Never suggested" data-tip="Never suggested">
          <Icon name={icons.lock}/>
        </span>
      }
    </div>
    if card.lost_units > 0 {
      <span class="loss">"−{words.money(card.lost_units, state.settings)}"</span>
    }
    <p>
      <Place name={shop.neighborhood}/>
      if shop.frequency != :unranked {
        <span class="when">{card.days}</span>
      }
    </p>
    <ShelfChart shop={shop} frequency={if card.is_left_out { :unranked } else { shop.frequency }}/>
  </article>
}
