import test_tabs { css, open_tab }
import ./driving { answers, open_example, score }

with test_tabs

// The figures in the page tests come from the separate program that scoring.tests describes.
test "the first example's scores" {
  tab = open_tab("/")
  expect score(tab) == "18.4"
  expect answers(tab) == ["Faces vs Houses: 18.1", "Faces + Houses vs baseline: 18.8"]
  expect tab.texts(css(".comparisons small"))[0] == "Standard error ±0.23 × the noise"
}

test "comparisons that are tangled have a reason in place of a score" {
  tab = open_tab("/")
  open_example(tab, "Cues glued to pictures")
  expect score(tab) == "No score" and tab.count(css(".meter")) == 0
  expect tab.has_text(css(".meaning"), "2 of your 2 comparisons can't be estimated")
  expect answers(tab) == ["Reward cue vs Neutral cue: Tangled", "Reward vs Neutral: Tangled"]
  expect tab.texts(css(".comparisons small"))[0]
    .starts_with("Reward cue, Reward, Neutral cue and Neutral overlap")
}

test "a design with no trials has no score" {
  tab = open_tab("/")
  open_example(tab, "New experiment")
  expect score(tab) == "No score" and answers(tab) == ["Faces vs baseline: No data"]
  expect tab.is_visible("Faces has no trials yet.")
}
