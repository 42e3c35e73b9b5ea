import test_tabs { css, open_tab }
import ../rules/design { Design }
import ../rules/examples { Example }
import ../rules/samples { cued, picture, run_of }
import ../rules/scoring { Comparison }
import ../rules/signals { Signal }
import ./driving { add_runs, answers, load, open_example, run_scores, score, set_count, show_run }

with test_tabs

// The figures in the page tests come from the separate program that scoring.tests describes.
test "the first example's scores" {
  tab = open_tab("/")
  expect score(tab) == "18.4"
  expect answers(tab) == ["Faces vs Houses: 18.1", "Faces + Houses vs baseline: 18.8"]
  expect tab.texts(css(".comparisons small"))[0] == "Standard error ±0.23 × the noise"
}

test "comparisons that are tangled have a reason in place of a score" {
  tab = open_tab("/")
  open_example(tab, "Cues glued to pictures")
  expect score(tab) == "No score" and tab.count(css(".meter")) == 0
  expect tab.has_text(css(".meaning"), "None of your comparisons can be estimated")
  expect answers(tab) == ["Reward cue vs Neutral cue: Tangled", "Reward vs Neutral: Tangled"]
  expect tab.texts(css(".comparisons small"))[0]
    .starts_with("Reward cue, Reward, Neutral cue and Neutral overlap")
}

test "a design with no trials has no score" {
  tab = open_tab("/")
  open_example(tab, "New experiment")
  expect score(tab) == "No score" and answers(tab) == ["Faces vs baseline: No data"]
  expect tab.is_visible("Faces has no trials yet.")
}

test "a picture that's all but missed by the last image has no score" {
  tab = open_tab("/")
  load(tab, Design { ..Example.blank.design(), runs: [run_of(300, [picture(1, 0, 275)])] })
  expect score(tab) == "No score" and answers(tab) == ["Faces vs baseline: No data"]
  expect tab.is_visible("The scan ends before any response to Faces is caught.")
}

test "one comparison with no data takes away the overall score, but not the others' scores" {
  tab = open_tab("/")
  tab.click("Edit Houses")
  tab.type("Trials", "0")
  tab.click("Save")
  tab.click("Edit Faces + Houses vs baseline")
  tab.click("Remove: Houses")
  tab.click("Save")
  expect score(tab) == "No score" and tab.has_text(css(".meaning"), "1 of your 2 comparisons can't")
  expect answers(tab)[0] == "Faces vs Houses: No data" and tab.count(css(".meter")) == 1
}

test "the bars are in proportion to the scores" {
  tab = open_tab("/")
  bars = tab.bounding_boxes(css(".meter i"))
  expect (bars[0].width / bars[1].width).is_near(18.139 / 18.771, 0.002)
}

test "four copies of a run are worth four times as much, and are named as having one order" {
  tab = open_tab("/")
  expect tab.count(css(".repeat, .in-run, .scope")) == 0
  add_runs(tab, 3)
  expect run_scores(tab) == ["18.4", "18.4", "18.4", "18.4"] and score(tab) == "73.8"
  expect answers(tab) == ["Faces vs Houses: 72.6", "Faces + Houses vs baseline: 75.1"]
  expect tab.texts(css(".comparisons small"))[..2]
    == ["Standard error ±0.12 × the noise", "Run 4: 18.1"]
  expect tab.texts(css(".repeat")) == ["Runs 1 to 4 have one order, which a volunteer may learn."]

  set_count(tab, "Faces", 11)
  show_run(tab, 2)
  set_count(tab, "Faces", 11)
  expect tab.texts(css(".repeat")).map(it => it.first_bytes(12)) == ["Runs 1 and 3", "Runs 2 and 4"]
}

test "a comparison's score comes from just the runs that can estimate it" {
  var design = Example.faces_and_houses.design()
  design.comparisons.push(Comparison { these: [Signal { condition: 0, kind: :picture }] })
  tab = open_tab("/")
  load(tab, design)
  add_runs(tab, 1)
  set_count(tab, "Houses", 0)
  expect answers(tab)
    == ["Faces vs Houses: 18.1", "Faces + Houses vs baseline: 18.8", "Faces vs baseline: 38.6"]
  expect tab.texts(css(".comparisons small")) == [
    "Standard error ±0.23 × the noise, from 1 of 2 runs",
    "Run 2: No data. Houses has no trials yet.",
    "Standard error ±0.23 × the noise, from 1 of 2 runs",
    "Run 2: No data. Houses has no trials yet.",
    "Standard error ±0.16 × the noise",
    "Run 2: 23.4",
  ]
  expect score(tab) == "22.3" and run_scores(tab)[1] == "No score"

  show_run(tab, 1)
  expect driving.tracks(tab)[1] == "Houses 12"
  expect tab.texts(css(".in-run")) == ["Run 1: 18.1", "Run 1: 18.8", "Run 1: 15.2"]
  set_count(tab, "Faces", 0)
  expect tab.texts(css(".answer")) == ["No data", "No data", "23.4"] and score(tab) == "No score"
}

test "a run whose cues are glued to its pictures adds nothing" {
  var design = Example.blank.design()
  design.conditions[0].steps = cued(0, 0, 0, 0).steps
  (second_wait, expected, note) = each(
    (0, "Tangled", "No run can estimate it."),
    (60, "5.01", "Standard error ±0.45 × the noise, from 1 of 2 runs"),
  )

  design.runs = [0, second_wait].map(
    wait => run_of(1200, List.filled_by(3, i => cued(u32(i), 0, 100 + 300 * i, wait)))
  )
  tab = open_tab("/")
  load(tab, design)
  expect answers(tab) == ["Faces vs baseline: {expected}"] and tab.is_visible(note)
  expect tab.has_text(css(".in-run"), "Run 1: Tangled. Faces cue and Faces overlap")
  expect tab.count(css(".repeat")) == 0
}
