import test_tabs { BrowserTab, css, open_tab }

with test_tabs

fn path_of(tab: BrowserTab, selector: Str) -> Text { tab.attribute(css(selector), "d") else "" }

// The levels here come from the separate program that scoring.tests describes. At 30 seconds they
// are 0.068 for Faces cue, 0.798 for Faces, 0.184 for Houses cue and -0.131 for Houses.
test "the line is the sum of the responses, with a dot for each image" {
  tab = open_tab("/")
  for point in [" 100,-142.5 ", " 200,-160.8 ", " 300,-91.9 "] {
    expect path_of(tab, ".total").contains(point)
  }

  expect path_of(tab, ".images").contains("M300,-91.9h0M320,")
}

test "the first picture's response lies on top of its cue's" {
  tab = open_tab("/")
  picture =
    path_of(tab, ".layer.picture:not(.undershoot):nth-child(1 of .picture:not(.undershoot))")
  expect picture.contains(" 100,-142.5 ") and picture.contains(" 100,-48.4 ")
}

test "each signal can be drawn by itself" {
  tab = open_tab("/")
  tab.click("By condition")
  expect tab.count(css(".curve")) == 4 and tab.count(css(".layer")) == 0
  for i, point in [" 300,-6.8 ", " 300,-79.8 ", " 300,-18.4 ", " 300,13.1 "] {
    expect path_of(tab, ".curve:nth-child({i + 1} of .curve)").contains(point)
  }
}
