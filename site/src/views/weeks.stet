// The calendar's four weeks, beside the run sheet for the day that's chosen.
import icons { Icon }
import ../rules/cycle { Cycle, Day, Weekday, day_at, day_title }
import ../rules/itinerary { Leg, legs_of }
import ../state
import ./parts { Place, SearchField, tint_of }
import ./pin_drag { HeldShop, pin_drag }
import ./replanning { replan }
import ./run_sheet { RunSheet, date_text }
import ./to_tell { ToTell }
import ./words

pub view Weeks() {
  var search = ""
  var shown = Cycle.this
  var picked: Day? = none
  live weekdays = Weekday.all.filter(day => state.settings.work.days.has(day))
  live chosen = if @picked is some(day) and @weekdays.has(cycle.weekday_of(day)) {
    day
  } else {
    state.settings.next_working_day(state.today)
  }

  live pinning = pin_drag()

  fn choose(day: Day) {
    @picked = day
    Window.scroll_into_view("day-top")
  }

  <div class="beside screen-only">
    <section class="calendar" aria-label="Calendar">
      <div class="toolbar">
        <SearchField text={edit @search}/>
        <div class="segmented" role="group" aria-label="Dates">
          for choice in Cycle.all key choice {
            <button aria-pressed={choice == @shown} on.click={@shown = choice}>
              {choice.label}
            </button>
          }
        </div>
        <span class="end"><ToTell/></span>
        <button
          class="ghost"
          data-tip="Search for a better plan. Many shops may change their day."
          on.click={replan()}
        >
          <Icon name={icons.shuffle}/>"Replan"
        </button>
        <button class="ghost" on.click={Window.print()}><Icon name={icons.printer}/>"Print"</button>
      </div>
      <div class="weeks" style.--days="{@weekdays.size}">
        for week in 1..=cycle.weeks {
          <h2>"Week {week}"</h2>
          for weekday in @weekdays key weekday {
            day = day_at(week, weekday)
            <DayTile
              day={day}
              shown={@shown}
              search={@search}
              is_chosen={day == @chosen}
              is_target={@pinning.days is some(slot) and slot.has(day)}
              on.choose={choose(day)}
            />
          }
        }
      </div>
    </section>
    <aside
      class="day"
      aria-label="The chosen day"
      on.touchmove={if @pinning.drag.is_lifted { event.prevent_default() }}
    >
      <div id="day-top"></div>
      <small class="hint muted">"Drag a shop to a day to pin it there."</small>
      <RunSheet
        day={@chosen}
        shown={@shown}
        search={@search}
        on.press={@pinning.drag.begin(value.0, value.1)}
      />
    </aside>
    <HeldShop pinning={@pinning}/>
  </div>
  <div class="print-only sheets">
    for day in state.calendar.work.cycle_days() { <RunSheet day={day} shown={@shown}/> }
  </div>
}

view DayTile(day: Day, shown: Cycle, search: Str, is_chosen: Bool, is_target: Bool, on.choose) {
  live legs = legs_of(state.calendar, day, state.settings.lunch_due())
  live found = @legs
    .flat_map(leg => leg.calls.map(call => call.shop))
    .filter(shop => words.is_found(shop, search))
  is_today = state.settings.date_of(day, shown, state.today) == state.today

  <button
    class="plain tile"
    class.dimmed={not search.is_blank() and @found.is_empty()}
    class.target={is_target}
    data-day={day}
    aria-pressed={is_chosen}
    on.click={on.choose()}
  >
    <span class="heading">
      <span class="date" class.today={is_today} title={day_title(day)}>
        <b>{cycle.weekday_of(day).short}</b> " "
        if is_today { "Today" } else { {date_text(day, shown)} }
      </span> " "
      <span class="length">{words.duration(state.calendar.rounds[day].minutes)}</span>
    </span>
    <DayBar legs={@legs}/>
    <span class="places">
      if not @found.is_empty() {
        <span class="found">
          if @found.size == 1 { {@found[0].name} } else { "{@found.size} shops match" }
        </span>
      }
      for leg in @legs {
        <span class="leg">
          <Place name={leg.neighborhood}/> " " <span>"{leg.calls.size}"</span>
        </span>
      }
    </span>
  </button>
}

// The bar's whole width is the working day.
view DayBar(legs: [Leg]) {
  work = state.calendar.work

  <svg class="bar" viewBox="0 0 {work.day_minutes} 1" preserveAspectRatio="none" aria-hidden="true">
    for leg in legs {
      <g class="tinted" style.--n="{tint_of(leg.neighborhood)}">
        <rect
          class="drive"
          x={leg.calls[0].arrives - work.drive_minutes}
          width={work.drive_minutes}
          y="0.4"
          height="0.2"
        />
        for call in leg.calls key call.shop.id {
          if call.lunch is some(begins) {
            <rect class="lunch" x={begins} width={work.lunch_minutes()} y="0.25" height="0.5"/>
          }
          <rect class="call" x={call.arrives} width={call.shop.call_minutes} height="1"/>
        }
      </g>
    }
  </svg>
}
