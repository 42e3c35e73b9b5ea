// The moment at the playhead: what the volunteer sees, and what her brain is still answering.
import icons { Icon }
import ../rules/pile
import ../rules/ticks
import ../rules/trial { Event }
import ../state/playback
import ../state/shown
import ../state/studio
import ./colors { tone }
import ./subjects

const most_echoes = 5

pub view Stage() {
  <div class="stage"><Screen/><Brain/><Echoes/></div>
}

view Screen() {
  live showing = shown.run.event_at(playback.time)

  <figure class="volunteer">
    <figcaption>"The volunteer sees " <strong>{caption(@showing)}</strong></figcaption>
    <div class="screen">
      if @showing is some(event) and studio.design.condition(event.condition) is some(condition) {
        match event.kind {
          :picture => <Icon
            name={subjects.drawing(condition.subject, event.trial)}
            class="picture"
          />
          :cue => <span class="cue" style.--tone={tone(studio.design, event.condition)}></span>
          :rest => <span class="rest">"Rest"</span>
        }
      } else {
        <span class="cross"></span>
      }
    </div>
  </figure>
}

fn caption(showing: Event?) -> Text {
  event = showing else return "a blank screen"
  studio.design.step_name(event.condition, event.kind)
}

view Brain() {
  live total = pile.total(shown.events, playback.time)
  live glow = (@total / 2.5).clamp(0.0, 1.0).sqrt()

  <figure class="brain">
    <figcaption>"The scanner sees " <strong>{signed(@total)}</strong></figcaption>
    <svg
      viewBox="0 0 200 150"
      role="img"
      aria-label="A brain, with one patch that glows as its signal rises"
    >
      <defs>
        <radialGradient id="glow">
          <stop offset="0" stop-color="#fffbe0"/>
          <stop offset="0.3" stop-color="#ffd24d"/>
          <stop offset="0.65" stop-color="#ff5a2e" stop-opacity="0.6"/>
          <stop offset="1" stop-color="#ff2e2e" stop-opacity="0"/>
        </radialGradient>
      </defs>
      <path class="tissue" d="M108 104c3 14 9 26 12 40l14-3c-2-12-3-24-1-36z"/>
      <path class="tissue" d="M122 106c4 17 22 25 39 19 13-5 20-14 17-26z"/>
      <path class="folds" d="M131 114c14 3 30 0 44-7M139 121c10 1 20-1 30-6"/>
      <path
        class="tissue"
        d="M47 91C24 94 8 80 12 60c0-12 7-23 18-28 7-13 23-20 38-19 13-8 31-8 44-4 16-2 32 5 41 16 15 6 25 19 28 33 11 11 12 30 1 41-10 9-25 9-38 7-12 3-23 2-33 4-14 8-34 11-48 6-11-4-17-14-16-25z"
      />
      <path
        class="folds"
        d="M47 91c8-14 26-17 42-19 14-2 27-5 35-16M103 10c-7 11 2 19-5 29s-1 18-8 26M68 14c8 9-1 17 6 26 4 6 1 13-3 18M30 33c10 1 16 9 26 7M20 62c10-9 20-1 29-6 5-3 10-2 13 2M31 79c6-6 13-4 19-9M63 102c12-11 27-7 40-13 12-5 26-4 35-14M126 18c-6 9 0 16-8 25M153 26c-3 11-14 12-17 22M146 58c8-8 18-2 25-10M181 64c-9 3-10 12-19 14"
      />
      <circle
        cx="146"
        cy="88"
        r={16.0 + 26.0 * @glow}
        fill="url(#glow)"
        opacity={min(1.0, 1.3 * @glow)}
      />
      <circle class="patch" cx="146" cy="88" r="6"/>
    </svg>
  </figure>
}

view Echoes() {
  live echoes = pile.strongest(shown.events, playback.time, most_echoes)

  <figure class="echoes">
    <figcaption>"Mostly made of"</figcaption>
    if @echoes.is_empty() {
      <p class="muted">"Nothing. No response is under way."</p>
    }
    <ol>
      for event in @echoes key event.start {
        level = pile.level(event, playback.time)
        <li style.--tone={tone(studio.design, event.condition)}>
          <span class="what">{studio.design.step_name(event.condition, event.kind)}</span>
          " "
          <span class="when">"{ticks.decimal(playback.time - event.start)} s ago"</span>
          " "
          <span class="bar">
            <i class.below={level < 0.0} style.width="{min(100.0, 50.0 * level.abs())}%"></i>
          </span>
          <span class="level">{signed(level)}</span>
        </li>
      }
    </ol>
  </figure>
}

fn signed(level: F64) -> Text {
  "{if level <= -0.005 { "−" } else { "+" }}{level.abs().to_fixed(2)}"
}
