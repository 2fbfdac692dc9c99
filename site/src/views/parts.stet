// Small pieces that several screens draw.
import icons { Icon }
import ../rules/cycle { Frequency, Weekday }
import ../rules/shop { Shop }
import ../state

// The style sheet turns this number into the neighborhood's color.
pub fn tint_of(neighborhood: Str) -> Int {
  state.neighborhoods.find_where(name => name == neighborhood) else 0
}

pub view Place(name: Str) {
  <span class="place tinted" style.--n="{tint_of(name)}">{name}</span>
}

pub view PinMark(is_pinned: Bool) {
  if is_pinned {
    <span class="pin" role="img" aria-label="Pinned" data-tip="Pinned">
      <Icon name={icons.pin}/>
    </span>
  }
}

// A shelf over the 28 days, which is filled at each visit and runs down. It's red while it's empty.
pub view ShelfChart(shop: Shop, frequency: Frequency) {
  gap = F64(frequency.gap())
  lasts = if shop.weekly_sales == 0 { 1.0e9 } else { F64(shop.shelf * 7) / F64(shop.weekly_sales) }
  stocked = min(lasts, gap)
  left = if shop.shelf == 0 { 0.0 } else { 1.0 - stocked / lasts }

  <svg class="shelf-chart" viewBox="0 0 28 1" preserveAspectRatio="none" aria-hidden="true">
    if frequency == :unranked and shop.weekly_sales > 0 {
      <rect class="bare" x="0" width="28" y="0.75" height="0.25"/>
    }
    for visit in 0..frequency.visits {
      start = F64(visit) * gap
      <polygon
        class="stock"
        points="{start},1 {start},0 {start + stocked},{1.0 - left} {start + stocked},1"
      />
      if stocked < gap {
        <rect class="bare" x={start + stocked} width={gap - stocked} y="0.75" height="0.25"/>
      }
    }
  </svg>
}

pub view DayPicker(legend: Str, edit days: List<Weekday>) {
  fn tick(day: Weekday, is_on: Bool) {
    @days = Weekday.all.filter(other => if other == day { is_on } else { @days.has(other) })
  }

  <fieldset>
    <legend>{legend}</legend>
    <div class="day-picker">
      for day in Weekday.all key day {
        <label>
          <input
            type="checkbox"
            aria-label={day.label}
            checked={@days.has(day)}
            on.change={tick(day, checked)}
          />
          {day.short}
        </label>
      }
    </div>
  </fieldset>
}

pub view SearchField(edit text: Text) {
  label = "Find a shop or neighborhood"

  <input class="search" type="search" aria-label={label} placeholder={label} value={edit @text}/>
}
