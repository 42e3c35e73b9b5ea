// The files that the export dialog's buttons download.
import csv
import test_tabs { BrowserTab, becomes_true, css, open_tab, wait }
import ../rules/design { Design }
import ../rules/examples { Example }
import ../rules/exports
import ../rules/model { Showing }
import ../rules/samples { largest_design, random_design }
import ../rules/schedule { read_bids, read_fsl, read_table }
import ../rules/wording
import ./driving {
  add_runs, clips, enter, last_download, load, run_scores, score, search_briefly, show_run,
  table_cells,
}

with test_tabs

test "the table and each kind of file have the design's times" {
  tab = open_tab("/")
  tab.click("Export")
  expect tab.has_text(
    css(".summary"),
    "Your arrangement has 25 trials in 3:30, and a score of 18.4.",
  )
  expect table_cells(tab)[..8] == ["1", "Faces cue", "4.1", "0.5", "1", "Faces", "6.1", "1.5"]

  tab.click("BIDS events.tsv")
  lines = last_download(tab).lines().map(line => Text(line))
  expect lines.size == 50 and lines[25] == "96.0\t10.0\tRest\tRest\t13"
  tab.click("CSV")
  expect last_download(tab).contains("196.3")
  tab.click("FSL")
  tab.click("Houses cue.txt")
  expect last_download(tab).starts_with("11.8\t0.5\t1\n27.1\t0.5\t1\n")
  expect tab.downloads().map(it => it.name) == [
    "Faces_and_houses_events.tsv", "Faces_and_houses_events.csv", "Faces_and_houses_Houses_cue.txt",
  ]
}

test "after a search, the export is the best arrangement found, unless she picks her own" {
  tab = open_tab("/")
  search_briefly(tab)
  suggested = clips(tab)
  tab.click("Export")
  expect tab.has_text(
    css(".summary"),
    "The suggested arrangement has 25 trials in 3:30, and a score of {score(tab)}.",
  )
  tab.click("BIDS events.tsv")
  cues = last_download(tab)
    .lines()
    .filter(line => line.contains(" cue"))
    .map(line => line.split('\t').list())
  expect cues.size == 24
  for cells in cues {
    expect suggested.has("{cells[3]} at {cells[0].strip_suffix(".0") else cells[0]} s")
  }

  tab.click(css("dialog button", text: "Mine"))
  tab.click("BIDS events.tsv")
  expect last_download(tab).lines()[1].starts_with("4.1\t")
}

test "the table and the other files have the suggestion's times too" {
  tab = open_tab("/")
  search_briefly(tab)
  tab.click("Export")
  tab.click("BIDS events.tsv")
  rows = csv.rows(last_download(tab), '\t')
  cells = table_cells(tab)
  for i in 0..4 {
    row = rows[i + 1]
    expect cells[4 * i..4 * i + 4] == [row[4], row[2], row[0], row[1]]
  }

  tab.click("CSV")
  expect csv.rows(last_download(tab), ',') == rows
  tab.click("FSL")
  tab.click("Faces.txt")
  expect last_download(tab)
    == rows.filter(row => row[2] == "Faces").map(row => "{row[0]}\t1.5\t1\n").join("")
}

// What the page should say of each comparison, if the scan showed these things.
fn headlines(design: Design, shown: [Showing]) -> List<Text> {
  design.comparisons.map(comparison => match model.answer(design, shown, comparison) {
    :score(it) => wording.figure(it)
    :tangled => "Tangled"
    :no_data => "No data"
  })
}

// Downloads every file, checks it against the scores on the page, and returns what it holds.
fn export_and_rescore(tab: BrowserTab, design: Design) -> List<Showing> {
  on_page = tab.texts(css(".answer strong, .answer.badge"))
  tab.click("BIDS events.tsv")
  from_bids = read_bids(design, last_download(tab))
  expect headlines(design, from_bids) == on_page
  tab.click("CSV")
  expect read_table(design, csv.rows(last_download(tab), ',')) == from_bids

  var from_fsl = List<Showing>()
  for name in design.signals().map(it => model.name_of(design, it.condition, it.kind)) {
    tab.click("FSL")
    tab.click("{name}.txt")
    expect tab.downloads().last()?.name == "Random {name}.txt".replace(" ", "_")
    from_fsl.append(read_fsl(design, name, last_download(tab)))
  }

  expect headlines(design, from_fsl) == on_page
  from_bids
}

// Chromium drops a tab's eleventh download in a burst, so each arrangement gets a tab of its own.
test "the files that are downloaded get the scores that the page shows, whichever it's showing" {
  set_time_limit(120s)
  (design, wants_own) = (random_design(each(0, 6, 8)), each(false, true))
  tab = open_tab("/")
  load(tab, design)
  search_briefly(tab)
  tab.click("Export")
  if wants_own { tab.click(css("dialog button", text: "Mine")) }
  expect (export_and_rescore(tab, design) == model.showings(design)) == wants_own
}

test "conditions whose names differ only by a space get FSL files of different names" {
  var design = Example.faces_and_houses.design()
  (design.conditions[0].name, design.conditions[1].name) = ("a b", "a_b")
  tab = open_tab("/")
  load(tab, design)
  tab.click("Export")
  for position in [2, 4] {
    tab.click("FSL")
    tab.click(css("dialog [role=menuitem]:nth-of-type({position})"))
  }

  expect tab.downloads().map(it => it.name)
    == ["Faces_and_houses_2_a_b.txt", "Faces_and_houses_4_a_b.txt"]
}

test "one press gives every run's files of one kind, under the numbers that the runs now have" {
  tab = open_tab("/")
  add_runs(tab, 2)
  tab.click("Faces at 4.1 s")
  enter(tab, "Starts at", "2")
  show_run(tab, 2)
  tab.click("Delete run 2")
  tab.click("Export")
  expect tab.has_text(css(".summary"), "The table shows run 2, which has 25 trials in 3:30.")
  expect table_cells(tab)[2] == "2.0"

  tab.click("BIDS events.tsv")
  expect tab.downloads().map(it => it.name)
    == ["task-Facesandhouses_run-01_events.tsv", "task-Facesandhouses_run-02_events.tsv"]
  tables = tab.downloads().map(it => csv.rows(it.text(), '\t'))
  expect tables.map(rows => rows[1][0]) == ["4.1", "2.0"]
  expect tables.all(rows => rows.size == 1 + 49 and rows.all(row => row.size == 5))

  tab.click("CSV")
  sheet = last_download(tab)
  expect sheet.lines().size == 1 + 98 and sheet.lines()[50] == "2,2.0,0.5,Faces cue,Faces,1"
  expect tab.downloads()[2].body
    .starts_with("\u{feff}run,onset,duration,trial_type,condition,trial\r\n")

  tab.click("FSL, 8 files")
  expect becomes_true(10s, () => tab.downloads().size == 3 + 8)
  expect tab.downloads().any(
    it => it.name == "Faces_and_houses_run-02_Faces_cue.txt" and it.text().starts_with("2.0\t")
  )
}

test "the files are all hers or all suggested, and each run's gets the score on its tab" {
  design = Example.faces_and_houses.design()
  tab = open_tab("/")
  add_runs(tab, 2)
  search_briefly(tab)
  tab.click("Export")
  wants_own = each(false, true)
  if wants_own { tab.click(css("dialog button", text: "Mine")) }
  tab.click("BIDS events.tsv")
  runs = tab.downloads().map(it => read_bids(design, it.text()))
  expect runs.all(shown => (shown == model.showings(design)) == wants_own)
  expect run_scores(tab) == runs.map(shown => {
    overall = model.overall(design.comparisons.map(it => model.answer(design, shown, it)))
    wording.figure(overall else panic("it has a score"))
  })
}

test "one press delivers all 128 FSL files of the largest design, even if she then changes it" {
  set_time_limit(240s)
  tab = open_tab("/")
  load(tab, largest_design())
  tab.click("Export")
  tab.click("FSL, 128 files")
  tab.click("Close")
  tab.click("Delete run 1")
  wait(20s)
  delivered = tab.downloads().map(it => (it.name, it.text())).sorted()
  expect Set.of(delivered.map(it => it.0)).size == 128
  expect delivered == exports.fsl_files(largest_design()).map(it => (it.name, it.text)).sorted()
}
