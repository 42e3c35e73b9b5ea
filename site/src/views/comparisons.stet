// The researcher's comparisons, each with its score or the reason that it has none.
import ../rules/scoring { Comparison, Verdict }
import ../rules/wording
import ../state/shown
import ../state/studio

pub view Comparisons() {
  live own_verdicts: List<Verdict> = shown.baseline?.verdicts else []
  live highest = (shown.report.verdicts + @own_verdicts).filter_map(it => it.score()).max() else 1.0

  <section class="panel" aria-labelledby="comparisons-title">
    <h2 id="comparisons-title">"Comparisons"</h2>
    <ul class="comparisons">
      for i, comparison in studio.design.comparisons key i {
        verdict = shown.report.verdicts.get(i) else continue
        <Row
          comparison={comparison}
          verdict={verdict}
          own={@own_verdicts.get(i)}
          highest={@highest}
        />
      }
    </ul>
  </section>
}

// `own` is the verdict on her own arrangement, if a suggestion is being shown.
view Row(comparison: Comparison, verdict: Verdict, own: Verdict?, highest: F64) {
  <li>
    <span class="question">{studio.design.comparison_name(comparison)}</span>
    if verdict.score() is some(score) {
      <span class="answer">
        if own is some(before) { <span class="muted">"{wording.headline(before)} → "</span> }
        <strong>{wording.headline(verdict)}</strong>
      </span>
      <span class="meter">
        <i style.width="{100.0 * score / highest}%"></i>
        if own?.score() is some(before) { <b style.left="{100.0 * before / highest}%"></b> }
      </span>
    } else {
      <span class="answer badge warning">{wording.headline(verdict)}</span>
    }
    <small>{wording.explain(studio.design, shown.run, comparison, verdict)}</small>
  </li>
}
