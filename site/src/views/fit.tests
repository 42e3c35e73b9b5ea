// A number that's cut off reads as another number, so these show the widest that each place can
// hold, in windows of each layout.
import test_tabs { BrowserTab, becomes_true, css }
import ../rules/design { Condition, Design }
import ../rules/examples { Example }
import ../rules/limits { Limits, Range }
import ../rules/samples { picture, run_of }
import ../rules/scoring { Comparison }
import ../rules/signals { Signal }
import ../rules/trial { Step, Steps, Trial }
import ./driving { load, open_window, run_scores }

with test_tabs

// It has 400 trials in 30 minutes. The last but one has the longest steps, and the last starts as
// late as it can.
fn widest_design() -> Design {
  steps: Steps = List.filled_by(4, i => Step { kind: :picture, length: 600, wait: min(i, 1) * 300 })
  trials = List.filled_by(398, i => picture(u32(i), 0, 30 * i))
    + [Trial { id: 398, condition: 1, start: 14_000, steps }, picture(399, 0, 17_999, 1)]
  longest = Range { low: 300, high: 300 }
  Design {
    title: "Widest",
    conditions: [
      Condition { id: 0, name: "Short", subject: :faces, steps: trials[0].steps },
      Condition { id: 1, name: "Long", subject: :houses, steps },
    ],
    runs: [run_of(18_000, trials)],
    comparisons: [Comparison { these: [Signal { condition: 1, kind: :picture }] }],
    limits: Limits { gaps: longest, waits: longest, most_in_a_row: 99, ending: 300 },
  }
}

fn open_in_each_window() -> BrowserTab {
  (width, height, is_touch) =
    each((1440, 900, false), (1100, 800, true), (700, 900, false), (360, 740, true))
  open_window(width: width, height: height, is_touch: is_touch)
}

// The named field holds this, and neither it nor any other field for a number is cut off.
fn expect_whole(tab: BrowserTab, field: Str, number: Str) {
  expect tab.value(field) == number
  expect not tab.overflows_horizontally(field)
  expect not tab.overflows_horizontally(css("input[inputmode]"))
  expect not tab.overflows_horizontally(css("html"))
}

test "the first example's length fits its field, and its start times fit their table" {
  set_time_limit(120s)
  tab = open_in_each_window()
  tab.click("Scan")
  expect_whole(tab, "Length of the scan", "210.0")
  tab.click("Export")
  expect tab.texts(css("dialog td")).has("Houses cue")
  expect not tab.overflows_horizontally(css("dialog td"))
}

test "the widest numbers fit their fields" {
  set_time_limit(120s)
  tab = open_in_each_window()
  load(tab, widest_design())
  expect_whole(tab, "Longest gap", "30.0")
  tab.click("Scan")
  expect_whole(tab, "Length of the scan", "1800.0")

  tab.type("Playhead", "14800")
  tab.click("Next trial")
  expect_whole(tab, "Picture length in step 4", "60.0")
  tab.click("Next trial")
  expect_whole(tab, "Starts at", "1799.9")

  tab.click("Edit Short")
  expect_whole(tab, "Trials", "399")
  tab.click("Cancel")
  tab.click("Edit Long")
  expect_whole(tab, "Wait for step 4", "30.0")
}

test "the widest numbers fit where they're only shown" {
  set_time_limit(120s)
  tab = open_in_each_window()
  load(tab, widest_design())
  tab.type("Playhead", "14800")
  places = [".clock", ".names .open", ".echoes .when", ".echoes .level", ".figures", ".answer"]
  expect places.all(place => tab.count(css(place)) > 0)
  expect not tab.overflows_horizontally(css(places.join(", ")))

  tab.click("Export")
  tab.scroll_by(css("dialog table"), 0.0, 100_000.0)
  expect becomes_true(5s, () => tab.texts(css("dialog td")).has("1799.9"))
  expect not tab.overflows_horizontally(css("dialog td"))
}

test "every one of eight runs' scores is in sight, however wide it is" {
  set_time_limit(120s)
  tab = open_in_each_window()
  faint = run_of(300, [picture(1, 0, 263)])
  load(tab, Design { ..Example.blank.design(), runs: [faint, run_of(300, [])].repeat(4) })
  expect run_scores(tab)[..2] == ["under 0.01", "No score"]
  expect not tab.overflows_horizontally(css("html, .runs, .runs [role=tablist], .runs [role=tab]"))
  boxes = tab.bounding_boxes(css(".run-score"))
  expect boxes.size == 8 and boxes.all(box => boxes.count(other => box.overlaps(other)) == 1)
}
