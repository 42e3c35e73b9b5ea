// Opening another design, and keeping this one in a file.
import browser
import json
import widgets/toasts
import ../rules/design { Design }
import ./playback
import ./selection
import ./studio

// A design with every trial that it may have is well under this.
const largest_file = 1_000_000

pub fn open(opened: Design) {
  studio.replace_with(opened)
  selection.select(none)
  playback.seek(0)
  toasts.show("Opened “{opened.title}”. Undo brings back what you had.")
}

pub action open_file(file: File) {
  queue if running

  text = if Files.size(file) <= largest_file { await Files.read_text(file) } else { none }
  if design.read(text else "") is some(opened) {
    open(opened)
  } else {
    toasts.show("{Files.name(file)} isn't a design that this page saved.", kind: :error)
  }
}

pub fn save() {
  download("{studio.design.title}.json", json.pretty(json.encode(studio.design)))
}

pub fn download(name: Str, text: Str) { Files.download(File([text], name)) }
