// The arrangement that the page is showing, and its scores.
import ../rules/experiment { together }
import ../rules/scoring { Report }
import ./selection
import ./studio
import ./suggestion

live suggested = if suggestion.is_showing { suggestion.search } else { none }

// Its runs are all hers or all suggested.
pub live design = @suggested?.suggestion() else studio.design

pub live run = selection.preview else @design.runs[studio.run_position]
pub live events = @run.events()

live own_reports = studio.design.assess_runs()

// There's one for each run. A drag scores only its own run again.
pub live reports: List<Report> = {
  var all = @suggested?.reports else @own_reports
  if selection.preview is some(dragged) { all[studio.run_position] = studio.design.assess(dragged) }
  all
}

pub live report = together(@reports)

// The scores of her own arrangement, while a suggestion is shown in its place.
pub live baselines = @suggested?.baselines
pub live baseline = @suggested?.baseline
