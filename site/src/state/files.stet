// Opening another design, and keeping this one in a file.
import browser
import json
import widgets/dialog
import widgets/toasts
import ../rules/design { Design }
import ../rules/examples { Example }
import ./playback
import ./selection
import ./shown
import ./studio
import ./suggestion

// A design with every run and trial that it may have is well under this.
const largest_file = design.most_runs * 1_000_000

// The last design to be opened or saved as a file, which she can therefore open again.
var filed: Design? = none

fn is_only_copy() -> Bool {
  @filed != studio.design and Example.all.all(example => example.design() != studio.design)
}

fn open(opened: Design) {
  if is_only_copy() and opened != studio.design {
    is_sure = await dialog.confirm(
      "Replace “{studio.design.title}”?",
      detail: "This browser keeps one design for all its tabs. To keep this one too, cancel and save it as a file first.",
      accept: "Replace",
      is_destructive: true,
    )

    if not is_sure { return }
  }

  @filed = opened
  studio.replace_with(opened)

  // If it's the design that was open already, a suggestion for it may still be on offer.
  suggestion.show(false)
  studio.show_run(0)
  selection.select(none)
  playback.seek(0)
  toasts.show("Opened “{opened.title}”. Undo brings back what you had.")
}

pub action open_example(example: Example) {
  queue if running

  await open(example.design())
}

pub action open_file(file: File) {
  queue if running

  text = if Files.size(file) <= largest_file { await Files.read_text(file) } else { none }
  if design.read(text else "") is some(opened) {
    await open(opened)
  } else {
    toasts.show("{Files.name(file)} isn't a design that this page saved.", kind: :error)
  }
}

// Saves the arrangement that's showing, which may be a suggestion that she hasn't taken.
pub fn save() {
  @filed = shown.design
  download("{shown.design.title}.json", json.pretty(json.encode(shown.design)))
  if suggestion.has_improved { toasts.show(what_was_saved()) }
}

fn what_was_saved() -> Str {
  if not suggestion.is_showing { return "Your own arrangement was saved." }
  if not suggestion.is_searching { return "The suggestion was saved." }
  "The suggestion was saved as it is now. The search is still going, and may change it."
}

pub fn download(name: Str, text: Str) { Files.download(File([text], name)) }
