// What the export dialog says. downloads.tests has the files that it gives.
import csv
import test_tabs { BrowserTab, becomes_true, css, open_tab, wait }
import ../rules/design { Condition, Design, Name }
import ../rules/examples { Example }
import ../rules/samples { cued, design_of, run_of }
import ../rules/signals { Scanner }
import ../rules/trial { Step, Steps, Trial }
import ./driving {
  add_runs, discard, last_download, load, open_example, search_briefly, set_count, show_run,
  table_cells,
}

with test_tabs

test "the dialog says that a suggestion isn't kept yet, for as long as it shows one" {
  tab = open_tab("/")
  search_briefly(tab)
  tab.click("Export")
  expect tab.texts(css("dialog .alert"))
    == ["This suggestion isn't kept until you use it or save the design."]
  tab.click(css("dialog button", text: "Mine"))
  expect tab.count(css("dialog .alert")) == 0
}

test "opening the export stops a search, so that its times hold still" {
  tab = open_tab("/")
  tab.click("Untangle")
  wait(25ms)
  tab.click("Export")
  before = tab.texts(css("dialog td"))
  wait(1s)
  expect tab.texts(css("dialog td")) == before
}

test "a tangled design is exported with a warning" {
  tab = open_tab("/")
  open_example(tab, "Cues glued to pictures")
  tab.click("Export")
  expect tab.is_visible("With these times, not every comparison can be estimated.")
  expect tab.has_text(css(".summary"), "and no score.")
}

const clocks_4_s_apart = "The CSV and this table count seconds from the first image taken. The BIDS and FSL files count from the first image kept, which is 4 s later."

test "with two images discarded, BIDS and FSL start 4 s later than the CSV and the table" {
  tab = open_tab("/")
  load(tab, Design { ..Example.faces_and_houses.design(), scanner: Scanner { discarded: 2 } })
  tab.click("Export")
  expect tab.texts(css(".summary"))
    == ["Your arrangement has 25 trials in 3:30, and a score of 18.1.", clocks_4_s_apart]
  tab.click("BIDS events.tsv")
  rows = csv.rows(last_download(tab), '\t')[1..].list()
  expect rows.size == 49 and [rows[0][0], rows[48][0]] == ["0.1", "192.3"]
  expect rows[24][..3] == ["92.0", "10.0", "Rest"]
  tab.click("FSL")
  tab.click("Faces.txt")
  expect last_download(tab).starts_with("2.1\t1.5\t1\n")

  tab.click("CSV")
  sheet = csv.rows(last_download(tab), ',')[1..].list()
  expect sheet[0][0] == "4.1" and sheet[24][..3] == ["96.0", "10.0", "Rest"]
  expect table_cells(tab)[2] == "4.1"
  tab.scroll_by(css("dialog table"), 0.0, 700.0)
  expect becomes_true(5s, () => tab.texts(css("dialog td")).join(" ").contains("Rest 96.0 10.0"))
}

test "the dialog names one clock if no image is discarded" {
  tab = open_tab("/")
  tab.click("Export")
  expect tab.texts(css(".summary")) == [
    "Your arrangement has 25 trials in 3:30, and a score of 18.4. Times are in seconds from the first image.",
  ]
}

test "with two runs, the dialog names each run's own clock, or both clocks if images are discarded" {
  tab = open_tab("/")
  add_runs(tab, 1)
  tab.click("Export")
  expect tab.texts(css(".summary")) == [
    "Your arrangement has 2 runs, and a score of 36.9. The table shows run 2, which has 25 trials in 3:30. Times are in seconds from each run's first image.",
  ]

  tab.click("Close")
  discard(tab, 3)
  tab.click("Export")
  expect tab.texts(css(".summary")) == [
    "Your arrangement has 2 runs, and a score of 35.7. The table shows run 2, which has 25 trials in 3:30.",
    "The CSV and this table count seconds from the first image taken. The BIDS and FSL files count from the first image kept, which is 6 s later. A step that starts before it has a negative time.",
  ]
}

test "the dialog says if any run has a negative time, though another is showing" {
  var design = Design { ..Example.faces_and_houses.design(), scanner: Scanner { discarded: 2 } }
  start = each(39, 40)
  design.runs.push(run_of(300, [cued(1, 0, start, 15)]))
  tab = open_tab("/")
  load(tab, design)
  tab.click("Export")
  expect tab.texts(css(".summary"))[1]
    == clocks_4_s_apart
      + if start == 39 { " A step that starts before it has a negative time." } else { "" }
}

fn open_export_with_names(one: Name, other: Name) -> BrowserTab {
  var design = Example.faces_and_houses.design()
  (design.conditions[0].name, design.conditions[1].name) = (one, other)
  tab = open_tab("/")
  load(tab, design)
  tab.click("Export")
  tab
}

test "the dialog warns of names that the CSV changes or BIDS takes as missing, and keeps the files" {
  tab = open_export_with_names("+Reward", "n/a")
  expect tab.texts(css("dialog .alert")) == [
    "The CSV has “'+Reward cue”, “'+Reward”, so that a spreadsheet won't run a name as a formula. A script won't find a name that's changed, so consider renaming it.",
    "BIDS reads “n/a” as a missing value, so consider renaming that condition.",
  ]

  tab.click("CSV")
  expect last_download(tab).lines()[2] == `"6.1","1.5","'+Reward","'+Reward","1"`
  tab.click("BIDS events.tsv")
  expect last_download(tab).lines()[2] == "6.1\t1.5\t+Reward\t+Reward\t1"
  expect last_download(tab).lines()[4] == "13.8\t1.5\tn/a\tn/a\t2"
}

test "names that the files keep as they are get no warning" {
  tab = open_export_with_names("CS+", "CS-")
  expect tab.is_visible("CSV") and tab.count(css("dialog .alert")) == 0
}

test "the warning about the longest name fits a phone" {
  tab = open_export_with_names("=" + "W".repeat(39), "Houses")
  tab.resize(360, 740)
  expect tab.count(css("dialog .alert")) == 1 and not tab.overflows_horizontally(css("dialog"))
}

fn quoted_in(text: Str) -> List<Text> {
  text.split_text("“").list()[1..].map(part => Text(part.cut_text("”").0))
}

test "the dialog quotes just the names that a reader of the files would lose, from any run" {
  names = each(
    ["=1+1", "@home", "-1", "+1", "a,=b", "'=1", "a;-b", "N/A"],
    ["n/a", "-", "a-b", "a@b", `"Old"`, "'a", "007", "-5%"],
  )

  (cue, picture) = (Step { kind: :cue, length: 5 }, Step { kind: :picture, length: 10 })
  choices: List<Steps> = [[cue], [picture], [cue, picture]]

  // Each has a cue or a picture or both, and trials only in the second run. The last has none.
  var design = Design { ..design_of([]), conditions: [] }, trials = List<Trial>()
  for id, name in names {
    steps = choices[id % 3]
    design.conditions.push(Condition { id, name, subject: :food, steps })
    if id < 7 {
      trials.push(Trial { id: u32(id), condition: id, start: 40 * id, steps })
    }
  }

  design.runs.push(run_of(300, trials))
  tab = open_tab("/")
  load(tab, design)
  for button in ["Export", "CSV", "BIDS events.tsv"] { tab.click(button) }
  sheet = csv.rows(tab.downloads()[0].text(), ',')[1..].flat_map(row => row[3..5].list())
  meant = csv.rows(last_download(tab), '\t')[1..].flat_map(row => row[2..4].list())
  lost = List.filled_by(sheet.size, i => i).filter(i => sheet[i] != meant[i] or meant[i] == "n/a")
  expect quoted_in(tab.texts(css("dialog .alert")).join("")).sorted()
    == Set.of(lost.map(i => sheet[i])).keys().sorted()
}

test "the dialog warns of a run that can't estimate a comparison, though another is showing" {
  tab = open_tab("/")
  add_runs(tab, 2)
  is_lacking = each(false, true)
  if is_lacking { set_count(tab, "Houses", 0) }
  show_run(tab, 1)
  tab.click("Export")
  expect tab.texts(css("dialog .alert")).join("")
    == if is_lacking { "Run 3 can't estimate every comparison with these times." } else { "" }
}
