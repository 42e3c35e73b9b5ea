import icons { Icon }
import widgets/tooltips
import ./views/stage { Stage }
import ./views/timeline { Timeline }

view Page() {
  <div class="app">
    <header class="top">
      <Icon name={icons.brain} class="logo"/>
      <hgroup>
        <h1>"Untangling Brain Scan Trials"</h1>
        <p>"Brain responses are slow, so they pile up. Find the timing that tells them apart."</p>
      </hgroup>
    </header>
    <main>
      <section class="console dark" aria-label="Timeline"><Stage/><Timeline/></section>
    </main>
    <tooltips.Tooltips/>
  </div>
}
