// Fields for a number, which is passed on as soon as it's entered, if it's within its range.
import widgets/toasts
import ../rules/ticks { Seconds }

pub view SecondsField(time: Int, least: Int, most: Int, on.enter: Int, ...input) {
  // This is none while the field's text doesn't read as a time, as 0.72 doesn't.
  var typed: Seconds? = Seconds.units(time)
  live entry = entry_of(time, on.reset: @typed = Seconds.units(time))

  fn enter() {
    @entry.end()
    entered = @typed else return refuse("Times are in tenths of a second, such as 0.7 or 1.5.")
    if least <= entered.units <= most { return on.enter(entered.units) }
    refuse("That has to be from {ticks.label(least)} to {ticks.label(most)}.")
  }

  <span class="input seconds" class.long={most >= 100 * ticks.per_second}>
    <input inputmode="decimal" value={edit @typed} on.change={enter()} .../>
    <span aria-hidden="true">"s"</span>
  </span>
}

// Text that isn't a whole number is refused here if the field `asks_for_whole`. Otherwise it never
// reaches `enter`, and Stet gives a notice of its own.
pub view WholeField(number: Int, least: Int, most: Int, asks_for_whole: Bool, on.enter: Int) {
  var typed: Int? = number
  live entry = entry_of(number, on.reset: @typed = number)

  fn enter(entered: Int?) {
    @entry.end()
    if entered is some(whole) and least <= whole <= most { return on.enter(whole) }
    range = "from {least} to {most}"
    refuse("That has to be {if asks_for_whole { "a whole number {range}" } else { range }}.")
  }

  if asks_for_whole {
    <input class="whole" inputmode="numeric" value={edit @typed} on.change={enter(@typed)}/>
  } else {
    <input class="whole" inputmode="numeric" value={number} on.change={enter(value)}/>
  }
}

// Whether an entry was taken or refused, the field goes back to showing the design's number.
helper entry_of(number: Int, on.reset) {
  var entries = 0

  task show_number {
    restart on number, @entries

    on.reset()
  }

  pub fn end() { @entries += 1 }
}

fn refuse(reason: Str) { toasts.show(reason, kind: :warning) }
