import test_tabs { BrowserTab, becomes_true, css, open_tab, wait }
import ../rules/examples { Example }
import ../rules/run { Run }
import ../rules/samples { locked, run_of }
import ../rules/ticks { Ticks }
import ../rules/trial { Step, Trial }
import ./driving {
  add_runs, answers, clips, discard, load, open_example, run_scores, score, search_briefly,
  set_count, show_run, stored_design, tracks,
}

with test_tabs

fn number(tab: BrowserTab) -> F64 { score(tab).to_float() else panic("there's no score") }

test "a whole round doubles the first example's score, with the same trials, lock and length" {
  set_time_limit(120s)
  tab = open_tab("/")
  tab.click("Untangle")
  expect becomes_true(60s, () => tab.is_visible("Use the suggestion"))
  expect tab.has_text(css(".untangler"), "The best of 24,000 moves")
  expect number(tab) > 2.0 * 18.4 and answers(tab)[0].starts_with("Faces vs Houses: 18.1 → ")
  expect tab.has_text(css(".meaning"), "It would take {(number(tab) / 18.45).to_fixed(1)} times")
  expect tracks(tab) == ["Faces 12", "Houses 12", "Rest 1"]
  expect clips(tab).has("Rest at 96 s, locked") and tab.is_visible("Whole scan, 3:30")
}

test "a whole round with two images discarded leaves their 4 s blank, and still scores 36" {
  set_time_limit(120s)
  tab = open_tab("/")
  discard(tab, 2)
  tab.click("Untangle")
  expect becomes_true(60s, () => tab.is_visible("Use the suggestion"))
  starts = clips(tab).map(clip => clip.words().list()[2].to_float() else panic("it has a start"))
  expect starts.size == 25 and starts.all(start => start >= 4.0)
  expect clips(tab).has("Rest at 96 s, locked") and number(tab) >= 36.0
}

// Opens the first example at its own times, with one more Rest, of 2 s, that's locked at `start`.
fn open_with_short_rest(start: Ticks) -> BrowserTab {
  var example = Example.faces_and_houses.design()
  rest = Trial { id: 26, condition: 7, start, steps: [Step { kind: :rest, length: 20 }] }
  example.runs[0] =
    run_of(2100, (example.runs[0].trials + [locked(rest)]).sorted_by(it => it.start))
  tab = open_tab("/")
  load(tab, example)
  tab
}

// Runs a whole round, and takes what it finds.
fn untangled(tab: BrowserTab) -> Run {
  tab.click("Untangle")
  expect becomes_true(60s, () => tab.is_visible("Use the suggestion"))
  tab.click("Use the suggestion")
  stored_run(tab)
}

fn stored_run(tab: BrowserTab) -> Run { stored_design(tab).runs[0] }

test "a Rest that's locked in the blank start is left alone there, and still gets the warning" {
  set_time_limit(120s)
  tab = open_with_short_rest(0)
  discard(tab, 5)
  is_spaced = each(true, false)
  if is_spaced { tab.click("Space evenly") }
  expect (Int(stored_run(tab).trials[1].start), score(tab))
    == if is_spaced { (133, Text("17.6")) } else { (41, Text("16.9")) }

  run = untangled(tab)
  expect clips(tab).has("Rest at 0 s, locked") and run.trials[1].start >= 100
  expect number(tab) >= 35.0
  tab.click("Search limits")
  expect tab.has_text(css(".broken"), "your limits on the blank start for discarded images.")
}

test "a Rest that's locked in the blank ending is left alone there, and still gets the warning" {
  set_time_limit(120s)
  tab = open_with_short_rest(2080)
  expect stored_run(tab).trials[24].end() == 1978

  run = untangled(tab)
  expect clips(tab).has("Rest at 208 s, locked") and run.trials[24].end() <= 2020
  expect number(tab) >= 35.0
  expect tab.has_text(css(".broken"), "your limits on the blank ending.")
}

test "a suggestion can be compared with her own design, taken, and undone" {
  tab = open_tab("/")
  own = clips(tab)
  search_briefly(tab)
  (suggested, promised) = (clips(tab), score(tab))
  expect suggested != own and tab.is_disabled("Undo")

  tab.click("Mine")
  expect clips(tab) == own and score(tab) == "18.4"
  tab.click("Use the suggestion")
  expect clips(tab) == suggested and score(tab) == promised and tab.is_visible("Untangle")

  tab.click("Undo")
  expect clips(tab) == own and tab.is_visible("Untangle")
}

test "keeping her own design changes nothing" {
  tab = open_tab("/")
  own = clips(tab)
  search_briefly(tab)
  tab.click("Keep mine")
  expect clips(tab) == own and score(tab) == "18.4" and tab.is_disabled("Undo")
}

test "searching more doesn't lose the best so far" {
  tab = open_tab("/")
  search_briefly(tab)
  first = number(tab)
  tab.click("Search more")
  wait(15ms)
  tab.click("Stop")
  expect number(tab) >= first
}

test "a tangled design gets a score" {
  tab = open_tab("/")
  open_example(tab, "Cues glued to pictures")
  search_briefly(tab)
  expect tab.is_visible("Every comparison can now be estimated.")
  expect answers(tab)[1].starts_with("Reward vs Neutral: Tangled → ")
}

test "a search ends if the design changes under it, and Undo doesn't bring it back" {
  tab = open_tab("/")
  tab.click("Untangle")
  wait(25ms)
  open_example(tab, "Four kinds of picture")
  wait(1s)
  expect tab.is_visible("Untangle") and clips(tab)[0].starts_with("Animals")
  tab.click("Undo")
  expect tab.is_visible("Untangle") and score(tab) == "18.4"
}

test "another tab's edit ends a search or a suggestion here, so that taking it can't undo the edit" {
  (tab, other) = (open_tab("/"), open_tab("/"))
  tab.click("Untangle")
  wait(25ms)
  if each(false, true) {
    tab.click("Stop")
    expect tab.is_visible("Use the suggestion")
  }

  other.click("Add a trial to Faces")
  wait(1s)
  expect tab.is_visible("Untangle") and not tab.is_visible("Use the suggestion")
  expect tracks(tab)[0] == "Faces 13" and clips(tab) == clips(other)
}

test "there's nothing to untangle without trials" {
  tab = open_tab("/")
  open_example(tab, "New experiment")
  expect tab.is_disabled("Untangle") and tab.is_visible("Add some trials first.")
}

fn open_with_one_trial() -> BrowserTab {
  tab = open_tab("/")
  open_example(tab, "New experiment")
  tab.click("Add a trial to Faces")
  tab
}

test "there's nothing to untangle if every trial is locked" {
  tab = open_with_one_trial()
  tab.click("Lock")
  expect tab.is_disabled("Untangle")
  expect tab.is_visible("Every trial is locked, so none can be moved.")
}

test "a small gain is given as a percentage, and a search that gains nothing says so" {
  set_time_limit(120s)
  tab = open_with_one_trial()
  expect clips(tab) == ["Faces at 55.5 s"] and score(tab) == "1.91"
  tab.click("Untangle")
  expect becomes_true(60s, () => tab.is_visible("Use the suggestion"))
  expect clips(tab) == ["Faces at 54 s"] and tab.is_visible("That's 0.2% more precise than yours.")

  tab.click("Use the suggestion")
  tab.click("Untangle")
  expect becomes_true(60s, () => tab.is_visible("Search more"))
  expect tab.is_visible("None of 24,000 moves beat your design. Try wider limits, or fewer locks.")
  expect not tab.is_visible("Use the suggestion") and not tab.is_visible("Suggested")
}

test "a suggestion is drawn just as it will be once it's taken" {
  tab = open_tab("/")
  own = tab.attribute(css(".total"), "d")
  search_briefly(tab)
  (line, stage) = (tab.attribute(css(".total"), "d"), tab.texts(css(".stage")))
  tab.click("Use the suggestion")
  expect line != own
    and tab.attribute(css(".total"), "d") == line
    and tab.texts(css(".stage")) == stage
}

test "a mark on each bar shows the score of her own design" {
  tab = open_tab("/")
  search_briefly(tab)
  (bar, mark) = (tab.bounding_boxes(css(".meter i"))[0], tab.bounding_boxes(css(".meter b"))[0])
  suggested = tab.texts(css(".answer strong"))[0].to_float() else panic("it has a score")
  expect ((mark.x + 1.0 - bar.x) / bar.width).is_near(18.139 / suggested, 0.01)
}

test "a whole round parts four copies and doubles each, and is taken and undone as one step" {
  set_time_limit(240s)
  tab = open_tab("/")
  own = clips(tab)
  add_runs(tab, 3)
  tab.click("Untangle")
  expect becomes_true(240s, () => tab.is_visible("Use the suggestion"))
  expect number(tab) >= 145.0 and tab.count(css(".repeat")) == 0
  promised = run_scores(tab)
  for run in 1..=4 {
    show_run(tab, run)
    expect tab.is_visible("Use the suggestion") and clips(tab) != own
    expect tab.texts(css(".in-run"))[0].starts_with("Run {run}: 18.1 → ")
    expect tracks(tab) == ["Faces 12", "Houses 12", "Rest 1"] and tab.count(css(".broken")) == 0
    expect clips(tab).has("Rest at 96 s, locked") and tab.is_visible("Whole scan, 3:30")
  }

  tab.click("Use the suggestion")
  taken = stored_design(tab)
  expect Set.of(taken.runs.map(run => run.trials.map(it => it.condition))).size == 4
  expect run_scores(tab) == promised

  tab.click("Undo")
  expect score(tab) == "73.8" and run_scores(tab) == ["18.4", "18.4", "18.4", "18.4"]
}

test "a search goes on while she switches runs, and ends if she adds one" {
  tab = open_tab("/")
  own = clips(tab)
  add_runs(tab, 1)
  tab.click("Untangle")
  wait(25ms)
  show_run(tab, 1)
  expect tab.is_visible("Stop") and clips(tab) != own
  add_runs(tab, 1)
  wait(1s)
  expect tab.is_visible("Untangle") and clips(tab) == own
}

test "the other runs can be untangled while an empty one is showing" {
  tab = open_tab("/")
  open_example(tab, "New experiment")
  add_runs(tab, 1)
  expect tab.is_disabled("Untangle")
  set_count(tab, "Faces", 3)
  show_run(tab, 1)
  expect tab.is_enabled("Untangle")
}
