import test_tabs { css, open_tab }
import ../rules/design { Design }
import ../rules/examples { Example }
import ../rules/samples { picture, run_of }
import ./driving { answers, load, open_example, score }

with test_tabs

// The figures in the page tests come from the separate program that scoring.tests describes.
test "the first example's scores" {
  tab = open_tab("/")
  expect score(tab) == "18.4"
  expect answers(tab) == ["Faces vs Houses: 18.1", "Faces + Houses vs baseline: 18.8"]
  expect tab.texts(css(".comparisons small"))[0] == "Standard error ±0.23 × the noise"
}

test "comparisons that are tangled have a reason in place of a score" {
  tab = open_tab("/")
  open_example(tab, "Cues glued to pictures")
  expect score(tab) == "No score" and tab.count(css(".meter")) == 0
  expect tab.has_text(css(".meaning"), "None of your comparisons can be estimated")
  expect answers(tab) == ["Reward cue vs Neutral cue: Tangled", "Reward vs Neutral: Tangled"]
  expect tab.texts(css(".comparisons small"))[0]
    .starts_with("Reward cue, Reward, Neutral cue and Neutral overlap")
}

test "a design with no trials has no score" {
  tab = open_tab("/")
  open_example(tab, "New experiment")
  expect score(tab) == "No score" and answers(tab) == ["Faces vs baseline: No data"]
  expect tab.is_visible("Faces has no trials yet.")
}

test "a picture that's all but missed by the last image has no score" {
  tab = open_tab("/")
  load(tab, Design { ..Example.blank.design(), runs: [run_of(300, [picture(1, 0, 275)])] })
  expect score(tab) == "No score" and answers(tab) == ["Faces vs baseline: No data"]
  expect tab.is_visible("The scan ends before any response to Faces is caught.")
}

test "one comparison with no data takes away the overall score, but not the others' scores" {
  tab = open_tab("/")
  tab.click("Edit Houses")
  tab.type("Trials", "0")
  tab.click("Save")
  tab.click("Edit Faces + Houses vs baseline")
  tab.click("Remove: Houses")
  tab.click("Save")
  expect score(tab) == "No score" and tab.has_text(css(".meaning"), "1 of your 2 comparisons can't")
  expect answers(tab)[0] == "Faces vs Houses: No data" and tab.count(css(".meter")) == 1
}

test "the bars are in proportion to the scores" {
  tab = open_tab("/")
  bars = tab.bounding_boxes(css(".meter i"))
  expect (bars[0].width / bars[1].width).is_near(18.139 / 18.771, 0.002)
}
