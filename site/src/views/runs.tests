import test_tabs { BrowserTab, becomes_true, css, open_tab, wait }
import ../rules/design
import ../rules/samples { largest_design }
import ./driving {
  add_runs, clips, enter, load, open_example, open_file, run_scores, run_showing, save_file,
  set_count, show_run, tracks,
}

with test_tabs

fn move_first_trial(tab: BrowserTab, start: Str) {
  tab.click(css(".clip:nth-of-type(1)"))
  enter(tab, "Starts at", start)
}

// The first trial of each run, which leaves the last run showing.
fn first_trials(tab: BrowserTab) -> List<Text> {
  List.filled_by(run_scores(tab).size, i => {
    show_run(tab, i + 1)
    clips(tab)[0]
  })
}

test "a new run goes last, copies the one showing, and is then shown and edited by itself" {
  tab = open_tab("/")
  add_runs(tab, 1)
  move_first_trial(tab, "2")
  show_run(tab, 1)
  add_runs(tab, 1)
  expect run_showing(tab) == "Run 3"
  expect first_trials(tab) == ["Faces at 4.1 s", "Faces at 2 s", "Faces at 4.1 s"]
}

test "adding and deleting a run can each be undone and redone, and the last can't be deleted" {
  tab = open_tab("/")
  expect run_scores(tab) == ["18.4"] and tab.is_disabled("Delete run 1")
  add_runs(tab, 1)
  move_first_trial(tab, "2")
  show_run(tab, 1)
  tab.click("Delete run 1")
  expect first_trials(tab) == ["Faces at 2 s"] and tab.is_disabled("Delete run 1")
  tab.click("Undo")
  expect first_trials(tab) == ["Faces at 4.1 s", "Faces at 2 s"]
  for _ in 0..2 { tab.click("Undo") }
  expect first_trials(tab) == ["Faces at 4.1 s"] and tab.is_disabled("Undo")
  tab.click("Redo")
  expect run_scores(tab) == ["18.4", "18.4"] and run_showing(tab) == "Run 2"
}

test "undoing an edit shows the run that it was made in" {
  tab = open_tab("/")
  add_runs(tab, 1)
  move_first_trial(tab, "2")
  show_run(tab, 1)
  tab.click("Undo")
  expect run_showing(tab) == "Run 2" and clips(tab)[0] == "Faces at 4.1 s"
}

test "a selection doesn't pass to the trial with the same id in another run" {
  tab = open_tab("/")
  add_runs(tab, 2)
  show_run(tab, 2)
  tab.click("Houses at 11.8 s")
  expect tab.is_visible("Trial 2 of 25")
  if each(false, true) { show_run(tab, 1) } else { tab.click("Delete run 2") }
  tab.press("delete")
  expect not tab.is_visible("Trial 2 of 25") and tracks(tab)[1] == "Houses 12"
}

test "a time that's left half entered goes to its own run, and not to the next one shown" {
  tab = open_tab("/")
  add_runs(tab, 1)
  tab.click("Scan")
  tab.type("Length of run 2", "240")
  show_run(tab, 1)
  expect tab.value("Length of run 1") == "210.0" and tab.is_visible("Whole scan, 3:30")
  show_run(tab, 2)
  expect tab.is_visible("Whole scan, 4:00") and run_scores(tab) == ["18.4", "19.6"]
}

// The length of the picture in each of the run's trials.
fn picture_lengths(tab: BrowserTab, number: Int) -> List<Text> {
  show_run(tab, number)
  List.filled_by(tab.count(css(".clip")), i => {
    tab.click(css(".clip:nth-of-type({i + 1})"))
    tab.value("Picture length in step 1")
  })
}

test "new steps are refused if any run has no room, and otherwise reach every run" {
  tab = open_tab("/")
  open_example(tab, "New experiment")
  set_count(tab, "Faces", 3)
  tab.click("Zoom out")
  add_runs(tab, 1)
  tab.click("Scan")
  enter(tab, "Length of run 2", "30")
  show_run(tab, 1)
  tab.click("Edit Faces")
  (length, is_refused) = each(("15", true), ("2", false))
  tab.type("Length of step 1", length)
  tab.click("Save")
  if is_refused {
    expect tab.has_text(css("dialog .alert"), "There's no room for that in run 2.")
    tab.click("Cancel")
  }

  expected = List<Text>.filled(3, if is_refused { "1.0" } else { "2.0" })
  expect picture_lengths(tab, 1) == expected and picture_lengths(tab, 2) == expected
}

test "a new condition's trials go in the run showing, and deleting it empties every run" {
  tab = open_tab("/")
  add_runs(tab, 1)
  tab.click("New condition")
  tab.type("Trials in run 2", "3")
  tab.click("Save")
  tab.click("Edit Faces")
  tab.click("Delete condition")
  expect tracks(tab) == ["Houses 12", "Rest 1", "Tools 3"]
  show_run(tab, 1)
  expect tracks(tab) == ["Houses 12", "Rest 1", "Tools 0"] and clips(tab).size == 13
}

test "each tab shows a run of its own, and copes when another deletes that run" {
  (tab, other) = (open_tab("/"), open_tab("/"))
  add_runs(tab, 2)
  wait(1s)
  expect run_showing(other) == "Run 1"
  tab.click("Edit Faces")
  tab.type("Trials in run 3", "5")
  other.click("Delete run 1")
  wait(1s)
  tab.click("Save")
  expect tab.has_text(css("dialog .alert"), "another tab")
  tab.click("Cancel")
  expect run_showing(tab) == "Run 2" and tracks(tab)[0] == "Faces 12"
}

test "the largest design takes no ninth run, and comes back from a reload and from a file" {
  set_time_limit(240s)
  tab = open_tab("/")
  load(tab, largest_design())
  expect run_scores(tab).size == 8 and tab.is_disabled("Add a run")
  saved = save_file(tab)
  open_example(tab, "New experiment")
  open_file(tab, saved.name, saved.body)
  expect becomes_true(10s, () => run_scores(tab).size == 8)

  tab.reload()
  tab.click("Save the design")
  expect tab.downloads().size == 2
    and tab.downloads().all(it => design.read(it.text()) == largest_design())
}
