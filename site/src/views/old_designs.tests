// Designs that earlier versions of the page saved still open, score and export as they did.
import json
import test_tabs { BrowserTab, becomes_true, css, open_tab }
import ./driving { answers, open_example, open_file, run_scores, score }

with test_tabs

// The page saved and exported these before a design could have several runs.
const old_design: Str = embed "../golden/design.json"
const old_tsv: [u8] = embed "../golden/events.tsv"
const old_csv: [u8] = embed "../golden/events.csv"

// And these before images could be discarded. Each export comes after a line with its name.
const old_fsl: [u8] = embed "../golden/fsl.txt"
const old_two_runs: Str = embed "../golden/two_runs/design.json"
const old_two_runs_exports: [u8] = embed "../golden/two_runs/exports.txt"

fn open_saved_each_way(saved: Str) -> BrowserTab {
  tab = open_tab("/")
  open_example(tab, "Four kinds of picture")
  if each(false, true) {
    tab.store(:local, "design", saved)
    tab.reload()
  } else {
    open_file(tab, "old.json", json.pretty(saved).bytes)
  }

  tab
}

fn downloads_from(tab: BrowserTab, first: Int) -> List<u8> {
  tab.downloads()[first..].flat_map(it => concat(["== {it.name}\n", it.body]))
}

test "a design from before there were runs opens as one, and exports byte for byte as it did" {
  tab = open_saved_each_way(old_design)
  expect score(tab) == "18.4" and run_scores(tab) == ["18.4"] and tab.is_disabled("Delete run 1")
  expect tab.count(css(".alert")) == 0
  tab.click("Export")
  tab.click("BIDS events.tsv")
  tab.click("CSV")
  expect tab.downloads().map(it => it.name)
    == ["Faces_and_houses_events.tsv", "Faces_and_houses_events.csv"]
  expect tab.downloads()[0].body == old_tsv and tab.downloads()[1].body == old_csv
  for name in ["Faces cue", "Faces", "Houses cue", "Houses"] {
    tab.click("FSL")
    tab.click("{name}.txt")
  }

  expect downloads_from(tab, 2) == old_fsl
}

test "two runs from before images could be discarded score and export byte for byte as they did" {
  tab = open_saved_each_way(old_two_runs)
  expect score(tab) == "88.5" and run_scores(tab) == ["44.0", "44.5"]
  expect answers(tab) == ["Faces vs Houses: 77.1", "Faces + Houses vs baseline: 103.8"]
  tab.click("Export")
  for button in ["BIDS events.tsv", "CSV", "FSL, 8 files"] { tab.click(button) }
  expect becomes_true(10s, () => tab.downloads().size == 2 + 1 + 8)
  expect downloads_from(tab, 0) == old_two_runs_exports
}
