// The page's name, and the commands that apply to the whole design.
import icons { Icon }
import uploads
import widgets/menus
import ../rules/examples { Example }
import ../state/files
import ../state/sheets
import ../state/studio

pub view TopBar() {
  <header class="top">
    <Icon name={icons.brain} class="logo"/>
    <hgroup>
      <h1>"Untangling Brain Scan Trials"</h1>
      <p>"Brain responses are slow, so they pile up. Find the timing that tells them apart."</p>
    </hgroup>
    <div class="commands">
      <button
        class="ghost icon"
        aria-label="Undo"
        data-tip="Undo"
        disabled={not studio.can_undo}
        on.click={studio.undo()}
      >
        <Icon name={icons.undo_2}/>
      </button>
      <button
        class="ghost icon"
        aria-label="Redo"
        data-tip="Redo"
        disabled={not studio.can_redo}
        on.click={studio.redo()}
      >
        <Icon name={icons.redo_2}/>
      </button>
      <Examples/>
      <uploads.FileButton
        class="ghost icon"
        aria-label="Open a design"
        data-tip="Open a design"
        accept=".json"
        multiple={false}
        on.files={for file in value { files.open_file(file) }}
      >
        <Icon name={icons.folder_open}/>
      </uploads.FileButton>
      <button
        class="ghost icon"
        aria-label="Save the design"
        data-tip="Save the design as a file"
        on.click={files.save()}
      >
        <Icon name={icons.save}/>
      </button>
      <button
        class="ghost icon"
        aria-label="How it works"
        data-tip="How it works"
        on.click={sheets.open(:help)}
      >
        <Icon name={icons.circle_help}/>
      </button>
      <button class="export" aria-label="Export" on.click={sheets.open(:start_times)}>
        <Icon name={icons.download}/><span class="wide-only">"Export"</span>
      </button>
    </div>
  </header>
  if studio.is_unreadable {
    <p class="alert warning" role="alert">
      "The design that this browser had saved can't be read, so this is an example."
    </p>
  }
}

view Examples() {
  <menus.Menu class="ghost">
    view label() { "Examples" <Icon name={icons.chevron_down}/> }
    for example in Example.all {
      <menus.MenuItem aria-label={example.title} on.click={files.open_example(example)}>
        <span class="example">{example.title}<small class="muted">{example.lesson}</small></span>
      </menus.MenuItem>
    }
  </menus.Menu>
}
