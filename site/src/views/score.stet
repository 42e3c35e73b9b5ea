// The score of the whole experiment.
import ../rules/repeats
import ../rules/scoring { Report }
import ../rules/wording
import ../state/shown
import ../state/studio
import ../state/suggestion
import ./untangler

pub view Score() {
  <section class="panel score" aria-labelledby="score-title">
    <header>
      <h2 id="score-title">"Precision score"</h2>
      if suggestion.has_improved { <untangler.Switch/> }
    </header>
    <p class="figures">
      if shown.baseline is some(own) { <span class="own">"{wording.overall(own)} → "</span> }
      <strong>{wording.overall(shown.report)}</strong>
      if studio.has_several_runs {
        <span class="scope">"for {studio.design.runs.size} runs together"</span>
      }
    </p>
    <p class="meaning">{gain(shown.baseline, shown.report) else meaning(shown.report)}</p>
    <untangler.Untangler/>
    for group in repeats.groups(shown.design.runs) key group[0] {
      <small class="repeat warning" role="status">
        "{wording.runs_at(group)} have one order, which a volunteer may learn."
      </small>
    }
  </section>
}

fn gain(baseline: Report?, suggested: Report) -> Text? {
  own = try baseline
  now = try suggested.overall()
  was = own.overall() else return "Every comparison can now be estimated."
  if now < 1.1 * was {
    return "That's {(100.0 * (now / was - 1.0)).to_fixed(1)}% more precise than yours."
  }

  "It would take {(now / was).to_fixed(1)} times as much scanning with your timing to be this precise."
}

fn meaning(report: Report) -> Text {
  count = report.verdicts.size
  missing = count - report.scored_count()
  if count == 0 { return "Add a comparison to say what you want to measure." }
  if missing == 0 {
    return "Higher is better. Twice the score is worth twice the time in the scanner."
  }

  if count == 1 {
    return "Your comparison can't be estimated, so any number would mislead."
  }

  if missing == count {
    return "None of your comparisons can be estimated, so any number would mislead."
  }

  "{missing} of your {count} comparisons can't be estimated, so any number would mislead."
}
