// The limits on the search, and the settings of the scan.
import widgets/tabs
import widgets/toasts
import ../rules/design { longest_name, tidy_name }
import ../rules/edits
import ../rules/limits { Limits, Range, longest_streak }
import ../rules/run { shortest_run }
import ../rules/signals { longest_interval, most_discarded, shortest_interval }
import ../rules/ticks
import ../rules/trial { longest_wait }
import ../rules/wording
import ../state/shown
import ../state/studio
import ./number_fields { SecondsField, WholeField }

table Page | label: Str {
  limits   | "Search limits"
  scan     | "Scan"
}

pub view Settings() {
  var page = Page.limits

  <section class="panel" aria-label="Settings">
    <tabs.Tabs
      id="settings"
      aria-label="Settings"
      items={Page.all}
      selected={@page}
      on.select={@page = value}
    >
      view label(tab) { {tab.label} }
    </tabs.Tabs>
    <tabs.Panel id="settings" class="fields">
      match @page {
        :limits => <LimitFields/>
        :scan => <ScanFields/>
      }
    </tabs.Panel>
  </section>
}

fn change_limits(make: fn(edit Limits)) { studio.attempt(design => make(edit design.limits)) }

view LimitFields() {
  live limits = studio.design.limits
  live broken = studio.design.broken_limits(shown.run)
  live subject = if studio.has_several_runs {
    "Run {studio.run_position + 1}"
  } else {
    "This arrangement"
  }

  <div class="setting">
    "Between trials"
    <RangeFields what="gap" range={@limits.gaps} on.enter={change_limits(it => it.gaps = value)}/>
  </div>
  <div class="setting">
    <label>
      <input
        type="checkbox"
        aria-label="Vary the waits inside trials"
        checked={@limits.varies_waits}
        on.change={change_limits(it => it.varies_waits = checked)}
      />
      "Vary waits"
    </label>
    <fieldset disabled={not @limits.varies_waits}>
      <RangeFields
        what="wait"
        range={@limits.waits}
        on.enter={change_limits(it => it.waits = value)}
      />
    </fieldset>
  </div>
  <label class="setting">
    "Most of a kind in a row"
    <WholeField
      number={@limits.most_in_a_row}
      least={1}
      most={longest_streak}
      asks_for_whole={false}
      on.enter={change_limits(it => it.most_in_a_row = value)}
    />
  </label>
  <label class="setting">
    "Blank ending"
    <SecondsField
      aria-label="Blank ending"
      time={@limits.ending}
      least={0}
      most={longest_wait}
      on.enter={change_limits(it => it.ending = value)}
    />
  </label>
  if not @broken.is_empty() {
    <small class="broken warning" role="status">
      "{@subject} is outside your limits on {wording.listed(@broken.map(it => Text(it.label)))}. Untangle tries to meet them, but never at the cost of your score."
    </small>
  }
}

// An end that's entered past the other takes that one along.
view RangeFields(what: Str, range: Range, on.enter: Range) {
  <span class="range">
    <SecondsField
      aria-label="Shortest {what}"
      time={range.low}
      least={0}
      most={longest_wait}
      on.enter={on.enter(Range { low: value, high: max(value, range.high) })}
    />
    "to"
    <SecondsField
      aria-label="Longest {what}"
      time={range.high}
      least={0}
      most={longest_wait}
      on.enter={on.enter(Range { low: min(value, range.low), high: value })}
    />
  </span>
}

view ScanFields() {
  live scanner = studio.design.scanner
  live length = studio.run.length
  live length_label = if studio.has_several_runs {
    "Length of run {studio.run_position + 1}"
  } else {
    "Length of the scan"
  }

  live images = if @scanner.discarded == 0 {
    "{@scanner.image_count(@length)} images"
  } else {
    "{@scanner.kept_count(@length)} of {@scanner.image_count(@length)} images kept,"
  }

  fn set_title(typed: Str) {
    title =
      tidy_name(typed) else return toasts.show("Give the experiment a short name.", kind: :warning)
    studio.attempt(it => it.title = title)
  }

  <label class="setting">
    "Name"
    <input
      class="title"
      aria-label="Experiment's name"
      maxlength={longest_name}
      value={Text(studio.design.title)}
      on.change={set_title(value)}
    />
  </label>
  <label class="setting">
    {@length_label}
    <SecondsField
      aria-label={@length_label}
      time={@length}
      least={shortest_run}
      most={ticks.most}
      on.enter={studio.attempt_on_run(it => edits.set_length(edit it, value))}
    />
  </label>
  <label class="setting">
    "Time per image (TR)"
    <SecondsField
      aria-label="Time per image"
      time={@scanner.interval}
      least={shortest_interval}
      most={longest_interval}
      on.enter={studio.attempt(it => it.scanner.interval = value)}
    />
  </label>
  <label class="setting">
    "Images to discard"
    <WholeField
      number={@scanner.discarded}
      least={0}
      most={most_discarded}
      asks_for_whole={true}
      on.enter={studio.attempt(it => it.scanner.discarded = value)}
    />
  </label>
  <label>
    <input
      type="checkbox"
      checked={@scanner.has_drift}
      on.change={studio.attempt(it => it.scanner.has_drift = checked)}
    />
    "Allow for drift slower than {ticks.label(signals.drift_period)}"
  </label>
  <small class="muted">"{@images} in {ticks.clock(@length)}"</small>
}
