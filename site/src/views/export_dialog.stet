// Shows the start times of the arrangement on the timeline, and offers them as files.
import icons { Icon }
import extra/data_table
import widgets/dialog
import widgets/menus
import ../rules/schedule
import ../rules/ticks
import ../rules/wording
import ../state/files
import ../state/shown
import ../state/studio
import ../state/suggestion
import ./untangler

pub view ExportDialog(on.close) {
  <dialog.Dialog class="roomy" aria-label="Start times" on.close={on.close()}>
    <div class="export">
      <header>
        <h2>"Start times"</h2>
        if suggestion.has_improved { <untangler.Switch/> }
      </header>
      <p class="summary">{summary()}</p>
      if shown.report.scored_count() < shown.report.verdicts.size {
        <p class="alert warning">"With these times, not every comparison can be estimated."</p>
      }
      <Times/>
      <footer>
        <button class="ghost" on.click={on.close()}>"Close"</button>
        <FslFiles/>
        <button on.click={download("events.csv", schedule.spreadsheet(studio.design, shown.run))}>
          "CSV"
        </button>
        <button
          class="primary"
          autofocus={true}
          on.click={download("events.tsv", schedule.bids(studio.design, shown.run))}
        >
          <Icon name={icons.download}/>"BIDS events.tsv"
        </button>
      </footer>
    </div>
  </dialog.Dialog>
}

fn summary() -> Text {
  whose = if suggestion.is_showing { "The suggested arrangement" } else { "Your arrangement" }
  score = shown.report.overall().map(it => "a score of {wording.figure(it)}") else "no score"
  "{whose} has {shown.run.trials.size.with_noun("trial", "trials")} in {ticks.clock(shown.run.length)}, and {score}. Times are in seconds from the first image."
}

fn download(ending: Str, text: Str) {
  files.download("{studio.design.title} {ending}".replace(" ", "_"), text)
}

view Times() {
  live columns = [
    data_table.column("trial", "Trial", sortable: false, width: 52, numeric: true),
    data_table.column("trial_type", "Shows", sortable: false),
    data_table.column("onset", "Starts", sortable: false, width: 80, numeric: true),
    data_table.column("duration", "Lasts", sortable: false, width: 60, numeric: true),
  ]
  live rows = schedule.rows(studio.design, shown.run)
  live table = data_table.table(@rows, row => "{row.onset}", @columns, is_paged: false)

  <data_table.Table
    table={@table}
    label="Start times"
    empty="There are no trials yet."
    cards={false}
    style.max-height="min(22rem, 45vh)"
  />
}

view FslFiles() {
  <menus.Menu disabled={studio.design.signals().is_empty()}>
    view label() { "FSL" <Icon name={icons.chevron_down}/> }
    for signal in studio.design.signals() key signal {
      name = schedule.fsl_name(studio.design, signal)
      <menus.MenuItem on.click={download(name, schedule.fsl(shown.run, signal))}>
        {name}
      </menus.MenuItem>
    }
  </menus.Menu>
}
