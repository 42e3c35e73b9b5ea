// Shows the start times of the arrangement on the timeline, and offers every run's as files.
import icons { Icon }
import extra/data_table
import widgets/dialog
import widgets/menus
import ../rules/exports { Export }
import ../rules/schedule
import ../rules/ticks
import ../rules/wording
import ../state/files
import ../state/shown
import ../state/studio
import ../state/suggestion
import ./untangler

pub view ExportDialog(on.close) {
  <dialog.Dialog class="roomy" aria-label="Start times" on.close={on.close()}>
    <div class="export">
      <header>
        <h2>"Start times"</h2>
        if suggestion.has_improved { <untangler.Switch/> }
      </header>
      <Summary/>
      if suggestion.is_showing {
        <p class="alert">"This suggestion isn't kept until you use it or save the design."</p>
      }
      <ScoreWarning/>
      <CsvNameWarning/>
      <BidsNameWarning/>
      <Times/>
      if studio.has_several_runs {
        <small class="muted">
          "Each button gives every run. If the browser asks, allow several downloads, and keep this page open until they've all come."
        </small>
      }
      <footer>
        <button class="ghost" on.click={on.close()}>"Close"</button>
        <FslFiles/>
        <button on.click={download([exports.csv_file(shown.design)])}>"CSV"</button>
        <button
          class="primary"
          autofocus={true}
          on.click={download(exports.bids_files(shown.design))}
        >
          <Icon name={icons.download}/>"BIDS events.tsv"
        </button>
      </footer>
    </div>
  </dialog.Dialog>
}

view Summary() {
  if studio.design.scanner.discarded == 0 {
    <p class="summary">"{arrangement()} {one_clock()}"</p>
  } else {
    <p class="summary">{arrangement()}</p>
    <p class="summary">{two_clocks()}</p>
  }
}

fn arrangement() -> Text {
  whose = if suggestion.is_showing { "The suggested arrangement" } else { "Your arrangement" }
  score = shown.report.overall().map(it => "a score of {wording.figure(it)}") else "no score"
  trials = "{shown.run.trials.size.with_noun("trial", "trials")} in {ticks.clock(shown.run.length)}"
  if not studio.has_several_runs { return "{whose} has {trials}, and {score}." }

  "{whose} has {shown.design.runs.size} runs, and {score}. The table shows run {studio.run_position + 1}, which has {trials}."
}

fn one_clock() -> Text {
  origin = if studio.has_several_runs { "each run's first image" } else { "the first image" }
  "Times are in seconds from {origin}."
}

fn two_clocks() -> Text {
  blank_start = studio.design.scanner.blank_start()
  both = "The CSV and this table count seconds from the first image taken. The BIDS and FSL files count from the first image kept, which is {ticks.label(blank_start)} later."
  is_any_early = shown.design.runs.any(run => run.trials.any(trial => trial.start < blank_start))
  if is_any_early { "{both} A step that starts before it has a negative time." } else { both }
}

view ScoreWarning() {
  live lacking = List
    .filled_by(shown.reports.size, i => i)
    .filter(i => shown.reports[i].scored_count() < shown.reports[i].verdicts.size)

  if not @lacking.is_empty() {
    <p class="alert warning">
      if studio.has_several_runs {
        "{wording.runs_at(@lacking)} can't estimate every comparison with these times."
      } else {
        "With these times, not every comparison can be estimated."
      }
    </p>
  }
}

view CsvNameWarning() {
  live changed = schedule.names_changed_in_csv(studio.design)

  if not @changed.is_empty() {
    <p class="alert warning">
      <span>
        "The CSV has "
        for name in @changed { "“" <code>{name}</code> "”, " }
        "so that a spreadsheet won't run a name as a formula. A script won't find a name that's changed, so consider renaming it."
      </span>
    </p>
  }
}

view BidsNameWarning() {
  live has_missing = schedule.has_name_missing_in_bids(studio.design)

  if @has_missing {
    <p class="alert warning">
      "BIDS reads “{schedule.missing_in_bids}” as a missing value, so consider renaming that condition."
    </p>
  }
}

fn download(all: [Export]) {
  for it in all { files.download(it.name, it.text) }
}

view Times() {
  live columns = [
    data_table.column("trial", "Trial", sortable: false, width: 52, numeric: true),
    data_table.column("trial_type", "Shows", sortable: false),
    data_table.column("onset", "Starts", sortable: false, width: 80, numeric: true),
    data_table.column("duration", "Lasts", sortable: false, width: 60, numeric: true),
  ]
  live rows = schedule.rows(studio.design, shown.run)
  live table = data_table.table(@rows, row => "{row.onset}", @columns, is_paged: false)

  <data_table.Table
    table={@table}
    label="Start times"
    empty="There are no trials yet."
    cards={false}
    style.max-height={if studio.has_several_runs { "min(22rem, 35vh)" } else { "min(22rem, 45vh)" }}
  />
}

view FslFiles() {
  live signals = studio.design.signals()

  if studio.has_several_runs {
    <button disabled={@signals.is_empty()} on.click={download(exports.fsl_files(shown.design))}>
      "FSL, {studio.design.runs.size * @signals.size} files"
    </button>
  } else {
    <menus.Menu disabled={@signals.is_empty()}>
      view label() { "FSL" <Icon name={icons.chevron_down}/> }
      for signal in @signals key signal {
        <menus.MenuItem on.click={download([exports.fsl_file(shown.design, 0, signal)])}>
          {exports.fsl_name(studio.design, signal)}
        </menus.MenuItem>
      }
    </menus.Menu>
  }
}
