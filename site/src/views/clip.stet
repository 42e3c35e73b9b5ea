// One trial on its track, with a block for each of its steps.
import icons { Icon }
import ../rules/ticks
import ../rules/trial { Trial }
import ../state/selection
import ../state/shown
import ../state/studio
import ./colors { tone }

pub view Clip(trial: Trial, ...button) {
  live lane = studio.design.conditions.find_where(it => it.id == trial.condition) else 0

  <button
    class="clip plain"
    class.locked={trial.is_locked}
    class.glides={not selection.is_selected(trial.id)}
    aria-label={describe(trial)}
    aria-pressed={selection.is_selected(trial.id)}
    style.--tone={tone(studio.design, trial.condition)}
    style.--lane="{@lane}"
    style.left="{percent(trial.start, shown.run.length)}%"
    style.width="{percent(trial.length(), shown.run.length)}%"
    ...
  >
    for i, event in trial.events() key i {
      <span
        class="step {event.kind.name}"
        style.left="{percent(event.start - trial.start, trial.length())}%"
        style.width="{percent(event.length, trial.length())}%"
      ></span>
    }
    if trial.is_locked { <span class="lock"><Icon name={icons.lock}/></span> }
  </button>
}

fn percent(part: Int, whole: Int) -> F64 { 100.0 * F64(part) / F64(whole) }

fn describe(trial: Trial) -> Text {
  name = studio.design.step_name(trial.condition, :picture)
  "{name} at {ticks.label(trial.start)}{if trial.is_locked { ", locked" } else { "" }}"
}
