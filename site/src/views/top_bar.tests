import json
import test_tabs { BrowserTab, TestFile, css, open_tab, wait }
import ../rules/design { Design }
import ../rules/examples { Example }
import ../rules/samples { cued, run_of }
import ./driving {
  add_runs, clips, enter, load, notices, open_example, open_file, run_scores, save_file, score,
  search_briefly, show_run, tracks,
}

with test_tabs

const first_tracks: List<Text> = ["Faces 12", "Houses 12", "Rest 1"]
const glued_tracks: List<Text> = ["Reward 12", "Neutral 12"]

test "opening an example can be undone and redone, and outlasts a reload" {
  tab = open_tab("/")
  expect tab.is_disabled("Undo")
  open_example(tab, "Cues glued to pictures")
  expect tracks(tab) == glued_tracks
  tab.click("Undo")
  expect tracks(tab) == first_tracks
  tab.click("Redo")
  tab.reload()
  expect tracks(tab) == glued_tracks
}

test "a saved file opens again, and any other file is refused" {
  tab = open_tab("/")
  saved = save_file(tab)
  expect saved.name == "Faces and houses.json" and notices(tab).is_empty()
  open_example(tab, "Cues glued to pictures")

  open_file(tab, "notes.json", `{"title": "Notes"}`.bytes)
  expect tab.is_visible("notes.json isn't a design that this page saved.")
    and tracks(tab) == glued_tracks

  open_file(tab, saved.name, saved.body)
  expect tracks(tab) == first_tracks
}

test "two tabs show the same design, and neither can undo the other's change" {
  (one, other) = (open_tab("/"), open_tab("/"))
  open_example(one, "Four kinds of picture")
  open_example(other, "Cues glued to pictures")
  wait(1s)
  expect tracks(one) == glued_tracks and one.is_disabled("Undo")
}

test "a saved design that's damaged is reported" {
  tab = open_tab("/")
  tab.store(:local, "design", "\{ damaged")
  tab.reload()
  expect tab.has_text(css(".alert"), "can't be read") and tracks(tab) == first_tracks
}

test "the page still works if the browser can't save" {
  tab = open_tab("/")
  tab.set_storage_full(true)
  open_example(tab, "Cues glued to pictures")
  expect tracks(tab) == glued_tracks
}

test "looking at an example in a second tab doesn't take her work without asking" {
  (tab, other) = (open_tab("/"), open_tab("/"))
  tab.click("Add a trial to Faces")
  wait(1s)
  open_example(other, "Cues glued to pictures")
  wait(1s)
  other.close()
  expect tracks(tab)[0] == "Faces 13"
}

const question = "Replace “Faces and houses”?"

fn open_glued_cues_each_way(tab: BrowserTab) {
  if each(false, true) { return open_example(tab, "Cues glued to pictures") }
  open_file(tab, "glued.json", json.encode(Example.glued_cues.design()).bytes)
}

test "work that's in no file is replaced only if she agrees" {
  tab = open_tab("/")
  tab.click("Save the design")
  tab.click("Add a trial to Faces")
  if each(false, true) { tab.reload() }
  (own, agrees) = (tracks(tab), each(false, true))
  open_glued_cues_each_way(tab)
  expect tracks(tab) == own and tab.is_visible(question)
  tab.click(if agrees { "Replace" } else { "Cancel" })
  tab.reload()
  expect tracks(tab) == if agrees { glued_tracks } else { own }
}

test "work that she has just saved as a file is replaced without a question" {
  tab = open_tab("/")
  tab.click("Add a trial to Faces")
  tab.click("Save the design")
  open_glued_cues_each_way(tab)
  expect tracks(tab) == glued_tracks and not tab.is_visible(question)
}

// Opens a file, and agrees to replace her work if the page asks.
fn open_and_agree(tab: BrowserTab, file: TestFile) {
  open_file(tab, file.name, file.body)
  if tab.is_visible("Replace") { tab.click("Replace") }
}

fn open_elsewhere(file: TestFile) -> BrowserTab {
  tab = open_tab("/", browser: "fresh")
  open_and_agree(tab, file)
  tab
}

fn exported_csv(tab: BrowserTab) -> List<u8> {
  for button in ["Export", "CSV", "Close"] { tab.click(button) }
  tab.downloads().last()?.body else panic("nothing was exported")
}

test "saving while the suggestion is showing writes it, and neither takes nor discards it" {
  set_time_limit(120s)
  tab = open_tab("/")
  add_runs(tab, 1)
  search_briefly(tab)
  (promised, sheet) = (score(tab), exported_csv(tab))
  file = save_file(tab)
  told = notices(tab)
  expect promised != "36.9" and score(tab) == promised and tab.is_visible("Use the suggestion")
  tab.click("Undo")
  expect run_scores(tab) == ["18.4"] and tab.is_disabled("Undo")

  fresh = open_elsewhere(file)
  expect score(fresh) == promised and exported_csv(fresh) == sheet
  expect told == ["The suggestion was saved."]
}

test "saving while her own arrangement is showing writes that, and the suggestion is still offered" {
  tab = open_tab("/")
  search_briefly(tab)
  tab.click("Mine")
  file = save_file(tab)
  expect notices(tab) == ["Your own arrangement was saved."]
  expect tab.is_visible("Use the suggestion") and score(open_elsewhere(file)) == "18.4"
}

test "saving during a search writes the best so far, and says that the search may change it" {
  tab = open_tab("/")
  tab.click("Untangle")
  wait(25ms)
  (so_far, file) = (score(tab), save_file(tab))
  expect notices(tab)
    == ["The suggestion was saved as it is now. The search is still going, and may change it."]
  tab.click("Stop")
  expect score(open_elsewhere(file)) == so_far
}

test "saving the suggestion leaves her own arrangement in no file, unless she then takes it" {
  tab = open_tab("/")
  tab.click("Scan")
  enter(tab, "Experiment's name", "Pilot")
  search_briefly(tab)
  tab.click("Save the design")
  takes_it = each(false, true)
  if takes_it { tab.click("Use the suggestion") }
  open_example(tab, "Cues glued to pictures")
  expect tab.is_visible("Replace “Pilot”?") == not takes_it
}

// Each run's score and trials.
fn arrangement(tab: BrowserTab) -> List<(Text, List<Text>)> {
  scores = run_scores(tab)
  List.filled_by(scores.size, i => {
    show_run(tab, i + 1)
    (scores[i], clips(tab))
  })
}

// The buttons that can change which arrangement is showing.
const switches = ["Suggested", "Mine", "Search more", "Use the suggestion", "Keep mine"]

fn press_if_offered(tab: BrowserTab, button: Str) {
  if not tab.is_visible(button) { return }
  tab.click(button)
  wait(15ms)
  if tab.is_visible("Stop") { tab.click("Stop") }
}

test "a file opens as what was showing when it was saved, whatever she pressed before or after" {
  set_time_limit(120s)
  run = run_of(300, [cued(1, 0, 20, 15), cued(2, 1, 70, 15), cued(3, 0, 120, 15)])
  (tab, before) = (open_tab("/"), each(switches))
  for after in switches {
    load(tab, Design { ..Example.faces_and_houses.design(), runs: [run, run] })
    search_briefly(tab)
    press_if_offered(tab, before)
    (showing, file) = (arrangement(tab), save_file(tab))
    press_if_offered(tab, after)
    open_and_agree(tab, file)
    expect arrangement(tab) == showing
  }
}
