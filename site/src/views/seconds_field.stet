// A field for a time, which is passed on as soon as it's entered, if it's within its range.
import widgets/toasts
import ../rules/ticks { Seconds }

pub view SecondsField(time: Int, least: Int, most: Int, on.enter: Int, ...input) {
  live seconds = Seconds.units(time)

  // This is none while the field's text doesn't read as a time, as 0.72 doesn't.
  var typed: Seconds? = Seconds.units(time)
  var entries = 0

  // Whether an entry was taken or refused, the field goes back to showing the design's time.
  task show_time {
    restart on @seconds, @entries

    @typed = @seconds
  }

  fn enter() {
    @entries += 1
    entered = @typed else return toasts.show(
      "Times are in tenths of a second, such as 0.7 or 1.5.",
      kind: :warning,
    )
    if least <= entered.units <= most { return on.enter(entered.units) }
    toasts.show("That has to be from {ticks.label(least)} to {ticks.label(most)}.", kind: :warning)
  }

  <span class="input seconds" class.long={most >= 100 * ticks.per_second}>
    <input inputmode="decimal" value={edit @typed} on.change={enter()} .../>
    <span aria-hidden="true">"s"</span>
  </span>
}
