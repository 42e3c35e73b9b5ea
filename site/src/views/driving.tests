// Steps and questions that the page tests share.
import json
import test_tabs { BrowserTab, TestFile, css, open_blank_tab, wait }
import ../rules/design { Design }

// The page notices its window's size and a touch screen as it loads, so they're set up first.
pub fn open_window(width: Int = 1280, height: Int = 800, is_touch: Bool = false) -> BrowserTab {
  tab = open_blank_tab()
  if is_touch { tab.add_touch_screen() }
  tab.resize(width, height)
  tab.visit("/")
  tab
}

// Reloads the page with this as its saved design.
pub fn load(tab: BrowserTab, design: Design) {
  tab.store(:local, "design", json.encode(design))
  tab.reload()
}

pub fn stored_design(tab: BrowserTab) -> Design {
  design.read(tab.stored(:local, "design") else "") else panic("it was saved")
}

pub fn save_file(tab: BrowserTab) -> TestFile {
  tab.click("Save the design")
  tab.downloads().last() else panic("nothing was saved")
}

// If the page asks before it replaces her work, this leaves the question open.
pub fn open_file(tab: BrowserTab, name: Str, body: [u8]) {
  tab.add_file(name, "application/json", body)
  tab.type(css("input[type=file]"), name)
  wait(1s)
}

pub fn open_example(tab: BrowserTab, title: Str) {
  tab.click("Examples")
  tab.click(title)
}

// Each track's name and number of trials.
pub fn tracks(tab: BrowserTab) -> List<Text> {
  counts = tab.texts(css(".names .count"))
  names = tab.texts(css(".names .name"))
  List.filled_by(names.size, i => "{names[i]} {counts[i]}")
}

pub fn add_runs(tab: BrowserTab, count: Int) {
  for _ in 0..count { tab.click("Add a run") }
}

pub fn show_run(tab: BrowserTab, number: Int) { tab.click(css(".run-name", text: "Run {number}")) }

pub fn run_showing(tab: BrowserTab) -> Text {
  tab.texts(css("[aria-selected=true] .run-name")).join("")
}

pub fn run_scores(tab: BrowserTab) -> List<Text> { tab.texts(css(".run-score")) }

// Gives a condition this many trials in the run that's showing, which is one of several.
pub fn set_count(tab: BrowserTab, condition: Str, count: Int) {
  tab.click("Edit {condition}")
  tab.type(css(".basics input[inputmode=numeric]"), "{count}")
  tab.click("Save")
}

pub fn score(tab: BrowserTab) -> Text { tab.texts(css(".figures strong")).join("") }

// What each toast says, without the button that dismisses it.
pub fn notices(tab: BrowserTab) -> List<Text> {
  tab.texts(css(".toast")).map(text => text.replace(" ×", ""))
}

// Each comparison's name, and its score or what's said in place of one.
pub fn answers(tab: BrowserTab) -> List<Text> {
  (names, figures) = (tab.texts(css(".question")), tab.texts(css(".answer")))
  List.filled_by(names.size, i => "{names[i]}: {figures[i]}")
}

// What each clip says of itself, such as "Faces at 4.1 s", in the order of their ids.
pub fn clips(tab: BrowserTab) -> List<Text> {
  List.filled_by(tab.count(css(".clip")), i => tab.name_of(css(".clip:nth-of-type({i + 1})")))
}

// The cells that are drawn in the export dialog's table, row by row.
pub fn table_cells(tab: BrowserTab) -> List<Text> {
  tab.texts(css("dialog td[data-label], dialog td[role=cell]"))
}

pub fn last_download(tab: BrowserTab) -> Text { tab.downloads().last()?.text() else "" }

// Searches for long enough to find something, which is a small part of a round.
pub fn search_briefly(tab: BrowserTab) {
  tab.click("Untangle")
  wait(55ms)
  tab.click("Stop")
}

// This leaves the Scan tab open.
pub fn discard(tab: BrowserTab, count: Int) {
  tab.click("Scan")
  enter(tab, "Images to discard", "{count}")
}

pub fn enter(tab: BrowserTab, field: Str, text: Str) {
  tab.type(field, text)
  tab.press("enter")
}
