import widgets/toasts
import widgets/tooltips
import ./views/stage { Stage }
import ./views/timeline { Timeline }
import ./views/top_bar { TopBar }

view Page() {
  <div class="app">
    <TopBar/>
    <main>
      <section class="console dark" aria-label="Timeline"><Stage/><Timeline/></section>
    </main>
    <toasts.ToastList/>
    <tooltips.Tooltips/>
  </div>
}
