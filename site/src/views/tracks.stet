// A track for each condition, with its trials as clips.
import icons { Icon }
import ../rules/ticks
import ../rules/trial { Trial }
import ../state/camera
import ../state/shown
import ../state/studio
import ./colors { tone }

pub view Names() {
  <ul class="names">
    for condition in studio.design.conditions {
      <li style.--tone={tone(studio.design, condition.id)}>
        <span class="name">{condition.name}</span>
        <span class="count">"{shown.run.count_of(condition.id)}"</span>
      </li>
    }
  </ul>
}

pub view Lanes() {
  live length = F64(shown.run.length)

  <div class="lanes">
    for condition in studio.design.conditions { <div class="lane"></div> }
    // The strip is as long as the whole scan, so scrolling moves it and not each clip.
    <div
      class="strip"
      style.left="{camera.viewport.percent(0.0)}%"
      style.width="{100.0 * @length / F64(camera.viewport.span)}%"
    >
      for trial in shown.run.trials { <Clip trial={trial}/> }
    </div>
  </div>
}

view Clip(trial: Trial) {
  live length = F64(shown.run.length)
  live lane = studio.design.conditions.find_where(it => it.id == trial.condition) else 0

  <button
    class="clip plain"
    aria-label={describe(trial)}
    style.--tone={tone(studio.design, trial.condition)}
    style.--lane="{@lane}"
    style.left="{100.0 * F64(trial.start) / @length}%"
    style.width="{100.0 * F64(trial.length()) / @length}%"
  >
    for i, event in trial.events() key i {
      <span
        class="step {event.kind.name}"
        style.left="{100.0 * F64(event.start - trial.start) / F64(trial.length())}%"
        style.width="{100.0 * F64(event.length) / F64(trial.length())}%"
      ></span>
    }
    if trial.is_locked { <span class="lock"><Icon name={icons.lock}/></span> }
  </button>
}

fn describe(trial: Trial) -> Text {
  name = studio.design.step_name(trial.condition, :picture)
  "{name} at {ticks.label(trial.start)}{if trial.is_locked { ", locked" } else { "" }}"
}
