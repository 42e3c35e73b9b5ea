// The predicted responses. Across, the drawing's units are ticks, and upward they're hundredths of
// the peak response to one second.
import ../rules/pile { Layer }
import ../rules/signals
import ../rules/trial { Event }
import ../state/camera
import ../state/selection
import ../state/shown
import ../state/studio
import ./colors { tone }

table Mode | label: Str {
  piled    | "Piled up"
  apart    | "By condition"
}

var mode = Mode.piled

// The scale fits the whole scan, so that it holds still while the timeline scrolls.
live top = 108.0 * max(0.25, pile.reach(shown.events, shown.run.length, 1.0))
live bottom = 108.0 * max(0.03, pile.reach(shown.events, shown.run.length, -1.0))

live times = pile.times_across(
  camera.viewport.start,
  camera.viewport.end(),
  max(2, camera.viewport.span / 400),
)

live felt = pile.felt_between(shown.events, camera.viewport.start, camera.viewport.end())

pub view ModeSwitch() {
  <div class="segmented" role="group" aria-label="How to draw the responses">
    for choice in Mode.all {
      <button class="small" aria-pressed={@mode == choice} on.click={@mode = choice}>
        {choice.label}
      </button>
    }
  </div>
}

pub view Legend() {
  <ul class="legend">
    <li class="title">"Predicted responses"</li>
    match @mode {
      :piled => {
        <li><i class="key-layer"></i>"One event's"</li>
        <li><i class="key-total"></i>"Their sum"</li>
        <li><i class="key-image"></i>"A brain image"</li>
      }
      :apart => {
        <li><i class="key-total"></i>"To pictures"</li>
        <li><i class="key-total dashed"></i>"To cues"</li>
      }
    }
  </ul>
}

pub view Plot() {
  <svg
    class="plot"
    viewBox="{camera.viewport.start} {-@top} {camera.viewport.span} {@top + @bottom}"
    preserveAspectRatio="none"
    role="img"
    aria-label="The predicted responses"
  >
    <path
      class="grid"
      d={camera.viewport.marks().map(time => "M{time},{-@top}V{@bottom}").join("")}
    />
    match @mode {
      :piled => <Pile/>
      :apart => <Curves/>
    }
    <path class="zero" d="M0,0H{shown.run.length}"/>
  </svg>
}

view Pile() {
  live image_times = pile.times_across(
    camera.viewport.start,
    camera.viewport.end(),
    studio.design.scanner.interval,
  ).filter(time => time < shown.run.length)

  <Layers sign={-1.0}/>
  <Layers sign={1.0}/>
  <path class="total" d={curve(@felt, @times)}/>

  // Past a couple of hundred, the dots would only thicken the line.
  if @image_times.size <= 200 {
    <path
      class="images"
      d={@image_times.map(time => "M{point(time, pile.total(@felt, time))}h0").join("")}
    />
  }
}

view Layers(sign: F64) {
  for i, layer in pile.layers(@felt, @times, sign) key i {
    <path
      class="layer {layer.event.kind.name}"
      class.dimmed={selection.selected is some(it) and it.id != layer.event.trial}
      class.undershoot={sign < 0.0}
      style.--tone={tone(studio.design, layer.event.condition)}
      d={outline(layer)}
    />
  }
}

view Curves() {
  for signal in studio.design.signals() key signal {
    own = @felt.filter(event => signals.signal_of(event) == signal)
    <path
      class="curve {signal.kind.name}"
      style.--tone={tone(studio.design, signal.condition)}
      d={curve(own, @times)}
    />
  }
}

fn point(time: Int, level: F64) -> Text { "{time},{(-1000.0 * level).round() / 10.0}" }

fn curve(events: [Event], at: [Int]) -> Text {
  "M" + at.map(time => point(time, pile.total(events, time))).join(" ")
}

fn outline(layer: Layer) -> Text {
  there = layer.slices.map(slice => point(slice.time, slice.base + slice.level))
  back = layer.slices.reversed().map(slice => point(slice.time, slice.base))
  "M{(there + back).join(" ")}Z"
}
