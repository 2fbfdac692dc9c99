// The dialog in which a shop is added or changed.
import icons { Icon }
import text_search
import widgets/combobox { Combobox }
import widgets/dialog
import widgets/toasts
import ../rules/cycle { Frequency, weekday_of }
import ../rules/entry { Entry, Field }
import ../rules/shop { Shop, new_id }
import ../rules/slot { Slot, slots_in }
import ../rules/spelling { single_spaced }
import ../state
import ./parts { DayPicker, Place, ShelfChart }
import ./words

var opened: (Int, Entry)? = none

pub fn add_shop() { @opened = (new_id, Entry {}) }

pub fn edit_shop(shop: Shop) { @opened = (shop.id, Entry.of(shop)) }

pub view ShopLink(shop: Shop) {
  <button
    type="button"
    class="plain shop-name"
    title="{shop.name}, {shop.neighborhood}"
    on.click={edit_shop(shop)}
  >
    {shop.name}
  </button>
}

pub view ShopDialog() {
  if @opened is some((id, entry)) {
    <dialog.AlertDialog class="shop-dialog" aria-labelledby="shop-title" on.close={@opened = none}>
      <ShopForm id={id} initial={entry} on.close={@opened = none}/>
    </dialog.AlertDialog>
  }
}

view ShopForm(id: Int, initial: Entry, on.close) {
  var entry = initial
  var last_saved = initial
  var shows_problems = false
  var refused: (Entry, Text)? = none
  live saved = state.territory.shops.first_where(it => it.id == id).map(it => Entry.of(it))
  live shop = @entry.to_shop(id)
  live is_duplicate =
    @shop is some(typed) and state.territory.namesake(typed) is some(other) and other.id != id

  task follow_other_tabs {
    restart on @saved

    theirs = copy (@saved else return)
    @entry = @entry.merged_with(@last_saved, theirs)
    @last_saved = theirs
  }

  fn problem(field: Field) -> Text? {
    if not @shows_problems { return none }
    if field == :name and @is_duplicate {
      return "That neighborhood already has a shop of this name."
    }

    @entry.problem(field)
  }

  fn save() -> Bool {
    @shows_problems = true
    if Field.all.first_where(field => problem(field) is not none) is some(field) {
      Window.focus("shop-{field.name}")
      return false
    }

    valid = copy (@shop else panic("no field has a problem"))
    is_saved = state.change_shops(it => it.save_shop(valid)) catch refusal {
      @refused = (@entry, refusal.reason)
      Window.focus("shop-pin")
      return false
    }

    if not is_saved { return false }
    if id == new_id { toasts.show("Added {valid.name}.", kind: :success) }
    true
  }

  // The next shop is likely to be a neighbor.
  fn save_and_add_another() {
    if not save() { return }
    @entry = Entry { neighborhood: @entry.neighborhood, call_minutes: @entry.call_minutes }
    @shows_problems = false
    Window.focus("shop-name")
  }

  fn delete() {
    if not state.change(it => it.remove_shop(id)) { return }
    toasts.show("Deleted {@last_saved.name}. Undo brings it back.")
    on.close()
  }

  <form on.submit={if save() { on.close() }}>
    <h2 id="shop-title">
      if id == new_id { "Add a shop" } else { {@last_saved.name} }
    </h2>
    <div class="pair">
      <TextField
        field={:name}
        label="Name"
        text={edit @entry.name}
        problem={problem(:name)}
        autofocus
      />
      <NeighborhoodField text={edit @entry.neighborhood} problem={problem(:neighborhood)}/>
    </div>
    <div class="trio">
      <TextField
        field={:weekly_sales}
        label="Units sold a week"
        text={edit @entry.weekly_sales}
        problem={problem(:weekly_sales)}
        inputmode="numeric"
      />
      <TextField
        field={:shelf}
        label="Units the shelf holds"
        text={edit @entry.shelf}
        problem={problem(:shelf)}
        inputmode="numeric"
      />
      <TextField
        field={:call_minutes}
        label="Minutes a visit"
        text={edit @entry.call_minutes}
        problem={problem(:call_minutes)}
        inputmode="numeric"
      />
    </div>
    <DayPicker legend="Closed on" days={edit @entry.closed}/>
    <FrequencyPicker
      frequency={edit @entry.frequency}
      shop={Entry { ..@entry, name: "Any", neighborhood: "Any" }.to_shop(id)}
    />
    <PinPicker entry={edit @entry} saved_pin={@last_saved.pin}/>
    if @refused is some((tried, reason)) and tried == @entry {
      <p class="field-error" role="alert">{reason}</p>
    }
    <label>
      <input type="checkbox" checked={edit @entry.is_locked}/>"Never suggest moving this shop"
    </label>
    <footer>
      if id != new_id {
        <button type="button" class="ghost danger delete" on.click={delete()}>
          <Icon name={icons.trash_2}/>"Delete"
        </button>
      }
      <button type="button" class="ghost" on.click={on.close()}>"Cancel"</button>
      if id == new_id {
        <button type="button" on.click={save_and_add_another()}>"Save and add another"</button>
      }
      <button class="primary">"Save"</button>
    </footer>
  </form>
}

view TextField(field: Field, label: Str, edit text: Text, problem: Text?, ...input) {
  <div class="field">
    <label>
      {label}
      <input
        id="shop-{field.name}"
        autocomplete="off"
        aria-invalid={problem is not none}
        value={edit @text}
        ...
      />
    </label>
    if problem is some(message) { <small class="field-error" role="alert">{message}</small> }
  </div>
}

view NeighborhoodField(edit text: Text, problem: Text?) {
  live matches: List<Text> = state.neighborhoods
    .filter(name => text_search.contains(name, single_spaced(@text)))
    .map(name => Text(name))

  <div class="field">
    <label>
      "Neighborhood"
      <Combobox
        id="shop-neighborhood"
        text={@text}
        options={@matches}
        no_options=""
        aria-invalid={problem is not none}
        on.input={@text = value}
        on.pick={@text = value}
      >
        view row(name) { <Place name={name}/> }
      </Combobox>
    </label>
    if problem is some(message) { <small class="field-error" role="alert">{message}</small> }
  </div>
}

// `shop` is none until its numbers have been typed.
view FrequencyPicker(edit frequency: Frequency, shop: Shop?) {
  <fieldset>
    <legend>"How often to visit"</legend>
    <div class="frequencies">
      for choice in Frequency.all key choice {
        <label class="frequency">
          <input
            type="radio"
            name="frequency"
            aria-label={choice.label}
            checked={choice == @frequency}
            on.change={@frequency = choice}
          />
          <strong>{choice.label}</strong>
          if shop is some(typed) {
            lost = typed.lost_units(choice)
            <ShelfChart shop={typed} frequency={choice}/>
            <span class="outcome" class.loss={lost > 0}>
              "{words.money(lost, state.settings)} lost"
            </span>
          }
        </label>
      }
    </div>
    <p class="advice muted">{advice(shop)}</p>
  </fieldset>
}

view PinPicker(edit entry: Entry, saved_pin: Slot?) {
  live chosen = @entry.pinned_days()

  // The chosen days stay on offer, so that closing on them is refused, and doesn't just unpin it.
  live offered = slots_in(@entry.frequency).filter(slot => {
    weekday = weekday_of(slot.first)
    slot == @chosen or state.settings.work.days.has(weekday) and not @entry.closed.has(weekday)
  })

  if @entry.frequency != :unranked {
    <label>
      "Pinned to"
      <select
        id="shop-pin"
        value={@chosen?.label() else ""}
        on.change={@entry.pin = @offered.first_where(slot => slot.label() == value)}
      >
        <option value="">"Any day"</option>
        for slot in @offered key slot.label() {
          <option value={slot.label()}>{slot.label()}</option>
        }
      </select>
    </label>
  }
  if saved_pin is some(was) and was.frequency != @entry.frequency and @chosen is none {
    <p class="advice unpins muted" role="status">"A new column unpins it from “{was.label()}”."</p>
  }
}

fn advice(typed: Shop?) -> Text {
  shop = typed else return "Enter its sales and shelf space to see what each choice would lose."
  days = shop.shelf_days() else return "It sells nothing, so its shelf never empties."
  lasts = if days == 0 { "less than a day" } else { days.with_noun("day", "days") }
  if days < 7 {
    return "A full shelf lasts {lasts}, so even weekly visits lose sales. It needs more shelf space."
  }

  "A full shelf lasts {lasts}. {shop.needed_frequency().label} visits keep it stocked."
}
