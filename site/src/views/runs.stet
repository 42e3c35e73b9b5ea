// A tab for each run, with its overall score, above the run that's showing.
import icons { Icon }
import widgets/tabs
import ../rules/design { most_runs }
import ../rules/wording
import ../state/shown
import ../state/studio

pub view Runs(children: view()) {
  live count = studio.design.runs.size

  <div class="runs">
    <tabs.Tabs
      id="runs"
      aria-label="Runs"
      items={List.filled_by(@count, position => position)}
      selected={studio.run_position}
      on.select={studio.show_run(value)}
    >
      view label(position) {
        report = shown.reports.get(position) else return
        <span class="run-name">"Run {position + 1}"</span>
        " "
        <span class="run-score">{wording.overall(report)}</span>
      }
    </tabs.Tabs>
    <div class="buttons">
      <button
        class="ghost small"
        data-tip="Add a copy of run {studio.run_position + 1}"
        disabled={@count >= most_runs}
        on.click={studio.add_run()}
      >
        <Icon name={icons.plus}/>"Add a run"
      </button>
      <button class="ghost small" disabled={@count == 1} on.click={studio.remove_run()}>
        <Icon name={icons.trash_2}/>"Delete run {studio.run_position + 1}"
      </button>
    </div>
  </div>
  <tabs.Panel id="runs" class="run">children()</tabs.Panel>
}
