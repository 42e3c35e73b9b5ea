// A field for a time, which is passed on as soon as it's entered, if it's within its range.
import widgets/toasts
import ../rules/ticks { Seconds }

pub view SecondsField(time: Int, least: Int, most: Int, on.enter: Int, ...input) {
  live seconds = Seconds.units(time)

  fn enter(typed: Seconds) {
    if least <= typed.units <= most { return on.enter(typed.units) }
    toasts.show("That has to be from {ticks.label(least)} to {ticks.label(most)}.", kind: :warning)
  }

  <span class="input seconds" class.long={most >= 100 * ticks.per_second}>
    <input inputmode="decimal" value={@seconds} on.change={enter(value)} .../>
    <span aria-hidden="true">"s"</span>
  </span>
}
