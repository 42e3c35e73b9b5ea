// The score of the whole design.
import ../rules/scoring { Report }
import ../rules/wording
import ../state/shown

pub view Score() {
  <section class="panel score" aria-labelledby="score-title">
    <h2 id="score-title">"Precision score"</h2>
    <p class="figures"><strong>{overall(shown.report)}</strong></p>
    <p class="meaning">{meaning(shown.report)}</p>
  </section>
}

fn overall(report: Report) -> Text { wording.figure(report.overall() else return "No score") }

fn meaning(report: Report) -> Text {
  count = report.verdicts.size
  missing = count - report.scored_count()
  if count == 0 { return "Add a comparison to say what you want to measure." }
  if missing == 0 {
    return "Higher is better. Twice the score is worth twice the time in the scanner."
  }

  if count == 1 {
    return "Your comparison can't be estimated, so any number would mislead."
  }

  "{missing} of your {count} comparisons can't be estimated, so any number would mislead."
}
