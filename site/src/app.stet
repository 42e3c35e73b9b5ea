import widgets/dialog
import widgets/toasts
import widgets/tooltips
import ./state/commands
import ./state/sheets
import ./views/comparisons { Comparisons }
import ./views/export_dialog { ExportDialog }
import ./views/help_dialog { HelpDialog }
import ./views/inspector { Inspector }
import ./views/runs { Runs }
import ./views/score { Score }
import ./views/settings { Settings }
import ./views/stage { Stage }
import ./views/timeline { Timeline }
import ./views/top_bar { TopBar }

view Page() {
  <div class="app" on.keydown={commands.press(event)}>
    <TopBar/>
    <main>
      <section class="console dark" aria-label="Timeline">
        <Runs><Stage/><Timeline/><Inspector/></Runs>
      </section>
      <div class="panels"><Score/><Comparisons/><Settings/></div>
    </main>
    if sheets.current == :start_times { <ExportDialog on.close={sheets.close()}/> }
    if sheets.current == :help { <HelpDialog on.close={sheets.close()}/> }
    <dialog.ConfirmDialog/>
    <toasts.ToastList/>
    <tooltips.Tooltips/>
  </div>
}
