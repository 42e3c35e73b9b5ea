import csv
import json
import test_tabs { BrowserTab, becomes_true, css, open_tab, wait }
import ../rules/design { Condition, Design, Name }
import ../rules/examples { Example }
import ../rules/exports
import ../rules/model { Showing }
import ../rules/samples { cued, design_of, largest_design, random_design, run_of }
import ../rules/schedule { read_bids, read_fsl, read_table }
import ../rules/signals { Scanner }
import ../rules/trial { Step, Steps, Trial }
import ../rules/wording
import ./driving {
  add_runs, answers, clips, discard, enter, last_download, load, open_example, open_file,
  run_scores, score, search_briefly, set_count, show_run, table_cells,
}

with test_tabs

test "the table and each kind of file have the design's times" {
  tab = open_tab("/")
  tab.click("Export")
  expect tab.has_text(
    css(".summary"),
    "Your arrangement has 25 trials in 3:30, and a score of 18.4.",
  )
  expect table_cells(tab)[..8] == ["1", "Faces cue", "4.1", "0.5", "1", "Faces", "6.1", "1.5"]

  tab.click("BIDS events.tsv")
  lines = last_download(tab).lines().map(line => Text(line))
  expect lines.size == 50 and lines[25] == "96.0\t10.0\tRest\tRest\t13"
  tab.click("CSV")
  expect last_download(tab).contains("196.3")
  tab.click("FSL")
  tab.click("Houses cue.txt")
  expect last_download(tab).starts_with("11.8\t0.5\t1\n27.1\t0.5\t1\n")
  expect tab.downloads().map(it => it.name) == [
    "Faces_and_houses_events.tsv", "Faces_and_houses_events.csv", "Faces_and_houses_Houses_cue.txt",
  ]
}

test "after a search, the export is the best arrangement found, unless she picks her own" {
  tab = open_tab("/")
  search_briefly(tab)
  suggested = clips(tab)
  tab.click("Export")
  expect tab.has_text(
    css(".summary"),
    "The suggested arrangement has 25 trials in 3:30, and a score of {score(tab)}.",
  )
  tab.click("BIDS events.tsv")
  cues = last_download(tab)
    .lines()
    .filter(line => line.contains(" cue"))
    .map(line => line.split('\t').list())
  expect cues.size == 24
  for cells in cues {
    expect suggested.has("{cells[3]} at {cells[0].strip_suffix(".0") else cells[0]} s")
  }

  tab.click(css("dialog button", text: "Mine"))
  tab.click("BIDS events.tsv")
  expect last_download(tab).lines()[1].starts_with("4.1\t")
}

test "the dialog says that a suggestion isn't kept yet, for as long as it shows one" {
  tab = open_tab("/")
  search_briefly(tab)
  tab.click("Export")
  expect tab.texts(css("dialog .alert"))
    == ["This suggestion isn't kept until you use it or save the design."]
  tab.click(css("dialog button", text: "Mine"))
  expect tab.count(css("dialog .alert")) == 0
}

test "opening the export stops a search, so that its times hold still" {
  tab = open_tab("/")
  tab.click("Untangle")
  wait(25ms)
  tab.click("Export")
  before = tab.texts(css("dialog td"))
  wait(1s)
  expect tab.texts(css("dialog td")) == before
}

test "a tangled design is exported with a warning" {
  tab = open_tab("/")
  open_example(tab, "Cues glued to pictures")
  tab.click("Export")
  expect tab.is_visible("With these times, not every comparison can be estimated.")
  expect tab.has_text(css(".summary"), "and no score.")
}

test "the table and the other files have the suggestion's times too" {
  tab = open_tab("/")
  search_briefly(tab)
  tab.click("Export")
  tab.click("BIDS events.tsv")
  rows = csv.rows(last_download(tab), '\t')
  cells = table_cells(tab)
  for i in 0..4 {
    row = rows[i + 1]
    expect cells[4 * i..4 * i + 4] == [row[4], row[2], row[0], row[1]]
  }

  tab.click("CSV")
  expect csv.rows(last_download(tab), ',') == rows
  tab.click("FSL")
  tab.click("Faces.txt")
  expect last_download(tab)
    == rows.filter(row => row[2] == "Faces").map(row => "{row[0]}\t1.5\t1\n").join("")
}

// What the page should say of each comparison, if the scan showed these things.
fn headlines(design: Design, shown: [Showing]) -> List<Text> {
  design.comparisons.map(comparison => match model.answer(design, shown, comparison) {
    :score(it) => wording.figure(it)
    :tangled => "Tangled"
    :no_data => "No data"
  })
}

// Downloads every file, checks it against the scores on the page, and returns what it holds.
fn export_and_rescore(tab: BrowserTab, design: Design) -> List<Showing> {
  on_page = tab.texts(css(".answer strong, .answer.badge"))
  tab.click("BIDS events.tsv")
  from_bids = read_bids(design, last_download(tab))
  expect headlines(design, from_bids) == on_page
  tab.click("CSV")
  expect read_table(design, csv.rows(last_download(tab), ',')) == from_bids

  var from_fsl = List<Showing>()
  for name in design.signals().map(it => model.name_of(design, it.condition, it.kind)) {
    tab.click("FSL")
    tab.click("{name}.txt")
    expect tab.downloads().last()?.name == "Random {name}.txt".replace(" ", "_")
    from_fsl.append(read_fsl(design, name, last_download(tab)))
  }

  expect headlines(design, from_fsl) == on_page
  from_bids
}

// Chromium drops a tab's eleventh download in a burst, so each arrangement gets a tab of its own.
test "the files that are downloaded get the scores that the page shows, whichever it's showing" {
  set_time_limit(120s)
  (design, wants_own) = (random_design(each(0, 6, 8)), each(false, true))
  tab = open_tab("/")
  load(tab, design)
  search_briefly(tab)
  tab.click("Export")
  if wants_own { tab.click(css("dialog button", text: "Mine")) }
  expect (export_and_rescore(tab, design) == model.showings(design)) == wants_own
}

const clocks_4_s_apart = "The CSV and this table count seconds from the first image taken. The BIDS and FSL files count from the first image kept, which is 4 s later."

test "with two images discarded, BIDS and FSL start 4 s later than the CSV and the table" {
  tab = open_tab("/")
  load(tab, Design { ..Example.faces_and_houses.design(), scanner: Scanner { discarded: 2 } })
  tab.click("Export")
  expect tab.texts(css(".summary"))
    == ["Your arrangement has 25 trials in 3:30, and a score of 18.1.", clocks_4_s_apart]
  tab.click("BIDS events.tsv")
  rows = csv.rows(last_download(tab), '\t')[1..].list()
  expect rows.size == 49 and [rows[0][0], rows[48][0]] == ["0.1", "192.3"]
  expect rows[24][..3] == ["92.0", "10.0", "Rest"]
  tab.click("FSL")
  tab.click("Faces.txt")
  expect last_download(tab).starts_with("2.1\t1.5\t1\n")

  tab.click("CSV")
  sheet = csv.rows(last_download(tab), ',')[1..].list()
  expect sheet[0][0] == "4.1" and sheet[24][..3] == ["96.0", "10.0", "Rest"]
  expect table_cells(tab)[2] == "4.1"
  tab.scroll_by(css("dialog table"), 0.0, 700.0)
  expect becomes_true(5s, () => tab.texts(css("dialog td")).join(" ").contains("Rest 96.0 10.0"))
}

test "the dialog names one clock if no image is discarded" {
  tab = open_tab("/")
  tab.click("Export")
  expect tab.texts(css(".summary")) == [
    "Your arrangement has 25 trials in 3:30, and a score of 18.4. Times are in seconds from the first image.",
  ]
}

test "with two runs, the dialog names each run's own clock, or both clocks if images are discarded" {
  tab = open_tab("/")
  add_runs(tab, 1)
  tab.click("Export")
  expect tab.texts(css(".summary")) == [
    "Your arrangement has 2 runs, and a score of 36.9. The table shows run 2, which has 25 trials in 3:30. Times are in seconds from each run's first image.",
  ]

  tab.click("Close")
  discard(tab, 3)
  tab.click("Export")
  expect tab.texts(css(".summary")) == [
    "Your arrangement has 2 runs, and a score of 35.7. The table shows run 2, which has 25 trials in 3:30.",
    "The CSV and this table count seconds from the first image taken. The BIDS and FSL files count from the first image kept, which is 6 s later. A step that starts before it has a negative time.",
  ]
}

test "the dialog says if any run has a negative time, though another is showing" {
  var design = Design { ..Example.faces_and_houses.design(), scanner: Scanner { discarded: 2 } }
  start = each(39, 40)
  design.runs.push(run_of(300, [cued(1, 0, start, 15)]))
  tab = open_tab("/")
  load(tab, design)
  tab.click("Export")
  expect tab.texts(css(".summary"))[1]
    == clocks_4_s_apart
      + if start == 39 { " A step that starts before it has a negative time." } else { "" }
}

test "conditions whose names differ only by a space get FSL files of different names" {
  var design = Example.faces_and_houses.design()
  (design.conditions[0].name, design.conditions[1].name) = ("a b", "a_b")
  tab = open_tab("/")
  load(tab, design)
  tab.click("Export")
  for position in [2, 4] {
    tab.click("FSL")
    tab.click(css("dialog [role=menuitem]:nth-of-type({position})"))
  }

  expect tab.downloads().map(it => it.name)
    == ["Faces_and_houses_2_a_b.txt", "Faces_and_houses_4_a_b.txt"]
}

fn open_export_with_names(one: Name, other: Name) -> BrowserTab {
  var design = Example.faces_and_houses.design()
  (design.conditions[0].name, design.conditions[1].name) = (one, other)
  tab = open_tab("/")
  load(tab, design)
  tab.click("Export")
  tab
}

test "the dialog warns of names that the CSV changes or BIDS takes as missing, and keeps the files" {
  tab = open_export_with_names("+Reward", "n/a")
  expect tab.texts(css("dialog .alert")) == [
    "The CSV has “'+Reward cue”, “'+Reward”, so that a spreadsheet won't run a name as a formula. A script won't find a name that's changed, so consider renaming it.",
    "BIDS reads “n/a” as a missing value, so consider renaming that condition.",
  ]

  tab.click("CSV")
  expect last_download(tab).lines()[2] == `"6.1","1.5","'+Reward","'+Reward","1"`
  tab.click("BIDS events.tsv")
  expect last_download(tab).lines()[2] == "6.1\t1.5\t+Reward\t+Reward\t1"
  expect last_download(tab).lines()[4] == "13.8\t1.5\tn/a\tn/a\t2"
}

test "names that the files keep as they are get no warning" {
  tab = open_export_with_names("CS+", "CS-")
  expect tab.is_visible("CSV") and tab.count(css("dialog .alert")) == 0
}

test "the warning about the longest name fits a phone" {
  tab = open_export_with_names("=" + "W".repeat(39), "Houses")
  tab.resize(360, 740)
  expect tab.count(css("dialog .alert")) == 1 and not tab.overflows_horizontally(css("dialog"))
}

fn quoted_in(text: Str) -> List<Text> {
  text.split_text("“").list()[1..].map(part => Text(part.cut_text("”").0))
}

test "the dialog quotes just the names that a reader of the files would lose, from any run" {
  names = each(
    ["=1+1", "@home", "-1", "+1", "a,=b", "'=1", "a;-b", "N/A"],
    ["n/a", "-", "a-b", "a@b", `"Old"`, "'a", "007", "-5%"],
  )

  (cue, picture) = (Step { kind: :cue, length: 5 }, Step { kind: :picture, length: 10 })
  choices: List<Steps> = [[cue], [picture], [cue, picture]]

  // Each has a cue or a picture or both, and trials only in the second run. The last has none.
  var design = Design { ..design_of([]), conditions: [] }, trials = List<Trial>()
  for id, name in names {
    steps = choices[id % 3]
    design.conditions.push(Condition { id, name, subject: :food, steps })
    if id < 7 {
      trials.push(Trial { id: u32(id), condition: id, start: 40 * id, steps })
    }
  }

  design.runs.push(run_of(300, trials))
  tab = open_tab("/")
  load(tab, design)
  for button in ["Export", "CSV", "BIDS events.tsv"] { tab.click(button) }
  sheet = csv.rows(tab.downloads()[0].text(), ',')[1..].flat_map(row => row[3..5].list())
  meant = csv.rows(last_download(tab), '\t')[1..].flat_map(row => row[2..4].list())
  lost = List.filled_by(sheet.size, i => i).filter(i => sheet[i] != meant[i] or meant[i] == "n/a")
  expect quoted_in(tab.texts(css("dialog .alert")).join("")).sorted()
    == Set.of(lost.map(i => sheet[i])).keys().sorted()
}

test "one press gives every run's files of one kind, under the numbers that the runs now have" {
  tab = open_tab("/")
  add_runs(tab, 2)
  tab.click("Faces at 4.1 s")
  enter(tab, "Starts at", "2")
  show_run(tab, 2)
  tab.click("Delete run 2")
  tab.click("Export")
  expect tab.has_text(css(".summary"), "The table shows run 2, which has 25 trials in 3:30.")
  expect table_cells(tab)[2] == "2.0"

  tab.click("BIDS events.tsv")
  expect tab.downloads().map(it => it.name)
    == ["task-Facesandhouses_run-01_events.tsv", "task-Facesandhouses_run-02_events.tsv"]
  tables = tab.downloads().map(it => csv.rows(it.text(), '\t'))
  expect tables.map(rows => rows[1][0]) == ["4.1", "2.0"]
  expect tables.all(rows => rows.size == 1 + 49 and rows.all(row => row.size == 5))

  tab.click("CSV")
  sheet = last_download(tab)
  expect sheet.lines().size == 1 + 98 and sheet.lines()[50] == "2,2.0,0.5,Faces cue,Faces,1"
  expect tab.downloads()[2].body
    .starts_with("\u{feff}run,onset,duration,trial_type,condition,trial\r\n")

  tab.click("FSL, 8 files")
  expect becomes_true(10s, () => tab.downloads().size == 3 + 8)
  expect tab.downloads().any(
    it => it.name == "Faces_and_houses_run-02_Faces_cue.txt" and it.text().starts_with("2.0\t")
  )
}

test "the files are all hers or all suggested, and each run's gets the score on its tab" {
  design = Example.faces_and_houses.design()
  tab = open_tab("/")
  add_runs(tab, 2)
  search_briefly(tab)
  tab.click("Export")
  wants_own = each(false, true)
  if wants_own { tab.click(css("dialog button", text: "Mine")) }
  tab.click("BIDS events.tsv")
  runs = tab.downloads().map(it => read_bids(design, it.text()))
  expect runs.all(shown => (shown == model.showings(design)) == wants_own)
  expect run_scores(tab) == runs.map(shown => {
    overall = model.overall(design.comparisons.map(it => model.answer(design, shown, it)))
    wording.figure(overall else panic("it has a score"))
  })
}

test "the dialog warns of a run that can't estimate a comparison, though another is showing" {
  tab = open_tab("/")
  add_runs(tab, 2)
  is_lacking = each(false, true)
  if is_lacking { set_count(tab, "Houses", 0) }
  show_run(tab, 1)
  tab.click("Export")
  expect tab.texts(css("dialog .alert")).join("")
    == if is_lacking { "Run 3 can't estimate every comparison with these times." } else { "" }
}

// The page saved and exported these before a design could have several runs.
const old_design: Str = embed "../golden/design.json"
const old_tsv: [u8] = embed "../golden/events.tsv"
const old_csv: [u8] = embed "../golden/events.csv"

// And these before images could be discarded. Each export comes after a line with its name.
const old_fsl: [u8] = embed "../golden/fsl.txt"
const old_two_runs: Str = embed "../golden/two_runs/design.json"
const old_two_runs_exports: [u8] = embed "../golden/two_runs/exports.txt"

fn open_saved_each_way(saved: Str) -> BrowserTab {
  tab = open_tab("/")
  open_example(tab, "Four kinds of picture")
  if each(false, true) {
    tab.store(:local, "design", saved)
    tab.reload()
  } else {
    open_file(tab, "old.json", json.pretty(saved).bytes)
  }

  tab
}

fn downloads_from(tab: BrowserTab, first: Int) -> List<u8> {
  tab.downloads()[first..].flat_map(it => concat(["== {it.name}\n", it.body]))
}

test "a design from before there were runs opens as one, and exports byte for byte as it did" {
  tab = open_saved_each_way(old_design)
  expect score(tab) == "18.4" and run_scores(tab) == ["18.4"] and tab.is_disabled("Delete run 1")
  expect tab.count(css(".alert")) == 0
  tab.click("Export")
  tab.click("BIDS events.tsv")
  tab.click("CSV")
  expect tab.downloads().map(it => it.name)
    == ["Faces_and_houses_events.tsv", "Faces_and_houses_events.csv"]
  expect tab.downloads()[0].body == old_tsv and tab.downloads()[1].body == old_csv
  for name in ["Faces cue", "Faces", "Houses cue", "Houses"] {
    tab.click("FSL")
    tab.click("{name}.txt")
  }

  expect downloads_from(tab, 2) == old_fsl
}

test "two runs from before images could be discarded score and export byte for byte as they did" {
  tab = open_saved_each_way(old_two_runs)
  expect score(tab) == "88.5" and run_scores(tab) == ["44.0", "44.5"]
  expect answers(tab) == ["Faces vs Houses: 77.1", "Faces + Houses vs baseline: 103.8"]
  tab.click("Export")
  for button in ["BIDS events.tsv", "CSV", "FSL, 8 files"] { tab.click(button) }
  expect becomes_true(10s, () => tab.downloads().size == 2 + 1 + 8)
  expect downloads_from(tab, 0) == old_two_runs_exports
}

test "one press delivers all 128 FSL files of the largest design, even if she then changes it" {
  set_time_limit(240s)
  tab = open_tab("/")
  load(tab, largest_design())
  tab.click("Export")
  tab.click("FSL, 128 files")
  tab.click("Close")
  tab.click("Delete run 1")
  wait(20s)
  delivered = tab.downloads().map(it => (it.name, it.text())).sorted()
  expect Set.of(delivered.map(it => it.0)).size == 128
  expect delivered == exports.fsl_files(largest_design()).map(it => (it.name, it.text)).sorted()
}
