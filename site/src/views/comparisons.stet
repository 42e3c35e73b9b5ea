// The researcher's comparisons, each with its score or the reason that it has none.
import icons { Icon }
import ../rules/design { most_comparisons }
import ../rules/experiment
import ../rules/scoring { Comparison, Verdict }
import ../rules/wording
import ../state/shown
import ../state/studio
import ./comparison_dialog { ComparisonDialog }

type Form = closed | adding | editing(Comparison)

pub view Comparisons() {
  var form = Form.closed
  live can_add =
    studio.design.comparisons.size < most_comparisons and not studio.design.signals().is_empty()
  live own_verdicts: List<Verdict> = shown.baseline?.verdicts else []
  live highest = (shown.report.verdicts + @own_verdicts).filter_map(it => it.score()).max() else 1.0

  <section class="panel" aria-labelledby="comparisons-title">
    <header>
      <h2 id="comparisons-title">"Comparisons"</h2>
      <button
        class="ghost small"
        aria-label="Add a comparison"
        disabled={not @can_add}
        on.click={@form = :adding}
      >
        <Icon name={icons.plus}/>"Add"
      </button>
    </header>
    if studio.design.comparisons.is_empty() {
      <small>
        "None yet. A comparison is a question, such as whether faces stir the brain more than houses."
      </small>
    }
    <ul class="comparisons">
      for i, comparison in studio.design.comparisons key i {
        verdict = shown.report.verdicts.get(i) else continue
        <Row
          position={i}
          comparison={comparison}
          verdict={verdict}
          own={@own_verdicts.get(i)}
          highest={@highest}
          on.open={@form = :editing(comparison)}
        />
      }
    </ul>
  </section>
  match @form {
    :closed => {}
    :adding => <ComparisonDialog existing={none} on.close={@form = :closed}/>
    :editing(comparison) => <ComparisonDialog existing={comparison} on.close={@form = :closed}/>
  }
}

// `own` is the verdict on her own arrangement, if a suggestion is being shown.
view Row(
  position: Int,
  comparison: Comparison,
  verdict: Verdict,
  own: Verdict?,
  highest: F64,
  on.open,
) {
  live name = studio.design.comparison_name(comparison)

  <li>
    <button class="question plain" aria-label="Edit {@name}" on.click={on.open()}>
      {@name}<Icon name={icons.pencil}/>
    </button>
    if verdict.score() is some(score) {
      <span class="answer">
        if own is some(before) { <span class="muted">"{wording.headline(before)} → "</span> }
        <strong>{wording.headline(verdict)}</strong>
      </span>
      <span class="meter">
        <i style.width="{100.0 * score / highest}%"></i>
        if own?.score() is some(before) { <b style.left="{100.0 * before / highest}%"></b> }
      </span>
    } else {
      <span class="answer badge warning">{wording.headline(verdict)}</span>
    }
    if studio.has_several_runs {
      <small>
        {wording.explain_total(verdict, experiment.verdicts_on(position, shown.reports))}
      </small>
      <InRun position={position} comparison={comparison}/>
    } else {
      <small>{wording.explain(studio.design, shown.run, comparison, verdict)}</small>
    }
  </li>
}

// The comparison's score in the run that's showing, or the reason that it has none there.
view InRun(position: Int, comparison: Comparison) {
  live verdict = shown.reports[studio.run_position].verdicts[position]
  live own = shown.baselines.map(all => all[studio.run_position].verdicts[position])

  <small class="in-run">
    "Run {studio.run_position + 1}: "
    if @own is some(before) and @verdict is :scored(_) { "{wording.headline(before)} → " }
    <b>{wording.headline(@verdict)}</b>
    if @verdict is not :scored(_) {
      ". {wording.explain(studio.design, shown.run, comparison, @verdict)}"
    }
  </small>
}
