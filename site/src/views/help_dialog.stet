// Explains the idea, the score and its assumptions, and lists the keys.
import widgets/dialog
import widgets/shortcuts
import ../rules/design { most_runs }
import ../rules/pile
import ../rules/scoring
import ../rules/signals { most_discarded }
import ../rules/trial { Event }
import ../state/commands

pub view HelpDialog(on.close) {
  <dialog.Dialog class="roomy" aria-label="How it works" on.close={on.close()}>
    <div class="help">
      <header>
        <h2>"How it works"</h2>
        <button autofocus={true} on.click={on.close()}>"Close"</button>
      </header>
      <OneResponse/>
      <p>
        "A scanner measures blood flow, which peaks about five seconds after a picture, and then dips before it settles. "
        "The responses to nearby trials add up. If the trials come at a steady beat, the sum hardly moves, and says little about any one of them. "
        "Uneven gaps and a mixed order give each condition a pattern of its own."
      </p>
      <h3>"The score"</h3>
      <p>
        "The analysis fits one response to each condition's pictures and one to its cues, by least squares. "
        "A comparison's score is one over the variance of its estimate, and the overall score is their harmonic mean. "
        "If overlap multiplies a variance by more than {scoring.most_inflation.to_fixed(0)}, the comparison is called tangled, and gets no score."
      </p>
      <h3>"Untangling"</h3>
      <p>
        "The search swaps unlocked trials, and varies their gaps and waits. "
        "It keeps the number of trials in each condition, the order within each trial, and the length of the scan. "
        "The overall score never falls, though one comparison may lose some precision so that another gains more."
      </p>
      <h3>"Several runs"</h3>
      <p>
        "An experiment can have up to {most_runs} runs, each with its own trials, locks and length. "
        "A new run is a copy of the one that's showing. "
        "They share the conditions, comparisons, TR, drift and search limits, so a change to a condition's steps applies to them all."
      </p>
      <p>
        "Each run is scored alone, and its tab shows its overall score. "
        "A comparison's score for the experiment is the sum over the runs that can estimate it, and the headline is the harmonic mean of those sums. "
        "Untangle searches every run, and no trial changes run. "
        "Any run may be lost to head movement, so none ever scores worse, and nor does the experiment."
      </p>
      <p>
        "Volunteers learn an order that comes twice, so the page names runs that have the same sequence of two or more conditions. "
        "Untangle tries to part them, and never makes a new repeat. "
        "Add your runs before you untangle, since another order may not match the score of a run that's been untangled already."
      </p>
      <p>
        "Export gives every run at once, each timed by itself: a BIDS file for each run, one CSV with a column for the run, or an FSL file for each run and signal."
      </p>
      <h3>"Discarded images"</h3>
      <p>
        "A scanner's first images are too bright to use. "
        "“Images to discard”, on the Scan tab, drops up to {most_discarded} from the start of every run, and the scores and drift use only the rest. "
        "It moves no trial. "
        "The timeline shades the time before the first kept image. Untangle, Space evenly and a track's + button try to keep it blank, as they do the ending. "
        "Set the number before you untangle, since clearing that time may not match the score of a run that's been untangled already."
      </p>
      <p>
        "The analysis never sees those images, so the BIDS and FSL files count time from the first image kept, and a step that starts earlier has a negative time. "
        "Run your stimuli from the CSV, which counts from the first image taken, as the timeline and the table of start times do."
      </p>
      <h3>"What it assumes"</h3>
      <p>
        "Every response has SPM's canonical shape, responses simply add, and the noise in one image is independent of that in the next. "
        "Real brains and scanners differ, so use the score to compare timings, and not as a power analysis. "
        "The drawings give every response the same strength."
      </p>
      <h3>"Keys"</h3>
      <shortcuts.Sheet commands={commands.all}/>
    </div>
  </dialog.Dialog>
}

view OneResponse() {
  live picture = Event { trial: 0, condition: 0, kind: :picture, start: 0, length: 10 }
  live points = pile.times_across(0, 280, 2)
    .map(time => "{time},{(-55.0 * pile.level(@picture, time)).to_fixed(1)}")

  <svg viewBox="-8 -62 296 86" role="img" aria-label="The response to one second of picture">
    <path class="response" d="M{@points.join(" ")}V0Z"/>
    <rect class="shown" x="0" y="8" width="10" height="5" rx="1"/>
    <text x="0" y="21">"One second of picture"</text>
    <text x="72" y="-52">"Peak at 5.5 s"</text>
    <text x="140" y="15">"Dip at 16 s"</text>
  </svg>
}
