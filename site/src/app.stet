import widgets/toasts
import widgets/tooltips
import ./state/sheets
import ./views/comparisons { Comparisons }
import ./views/export_dialog { ExportDialog }
import ./views/inspector { Inspector }
import ./views/score { Score }
import ./views/settings { Settings }
import ./views/stage { Stage }
import ./views/timeline { Timeline }
import ./views/top_bar { TopBar }

view Page() {
  <div class="app">
    <TopBar/>
    <main>
      <section class="console dark" aria-label="Timeline"><Stage/><Timeline/><Inspector/></section>
      <div class="panels"><Score/><Comparisons/><Settings/></div>
    </main>
    if sheets.current == :start_times { <ExportDialog on.close={sheets.close()}/> }
    <toasts.ToastList/>
    <tooltips.Tooltips/>
  </div>
}
