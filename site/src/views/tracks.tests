import test_tabs { BrowserTab, css, open_tab, wait }
import ./driving { clips, open_window, score, search_briefly, tracks }

with test_tabs

// Puts the pointer at a time on the first track, while the timeline shows the first 70 seconds.
fn point_at_time(tab: BrowserTab, seconds: F64) {
  tab.point_at(css(".lanes"), tab.bounding_box(css(".lanes")).width * seconds / 70.0, 20.0)
}

// Takes the first trial, which starts at 4.1 seconds, by a point two seconds into it.
fn drag_first_trial(tab: BrowserTab, start: F64) {
  point_at_time(tab, 6.1)
  tab.pointer_down()
  point_at_time(tab, 7.5)
  point_at_time(tab, start + 2.0)
}

test "the score follows a dragged trial, and the whole drag is one step to undo" {
  tab = open_tab("/")
  drag_first_trial(tab, 9.0)
  expect clips(tab)[..2] == ["Faces at 9 s", "Houses at 12.5 s"]
  expect score(tab) != "18.4" and tab.is_disabled("Undo")

  // The trial that was pushed springs back once it has been passed.
  point_at_time(tab, 17.6)
  tab.pointer_up()
  expect clips(tab)[..3] == ["Faces at 15.6 s", "Houses at 11.8 s", "Faces at 19.4 s"]
  tab.click("Undo")
  expect clips(tab)[0] == "Faces at 4.1 s" and tab.is_disabled("Undo")
}

test "Escape puts a dragged trial back" {
  tab = open_tab("/")
  drag_first_trial(tab, 9.0)
  tab.press("escape")
  tab.pointer_up()
  expect clips(tab)[..2] == ["Faces at 4.1 s", "Houses at 11.8 s"] and tab.is_disabled("Undo")
}

test "a double click locks a trial, which then can't be dragged" {
  tab = open_tab("/")
  tab.double_click("Faces at 4.1 s")
  drag_first_trial(tab, 9.0)
  tab.pointer_up()
  expect clips(tab)[0] == "Faces at 4.1 s, locked"
  expect tab.is_visible("That trial is locked. Unlock it first.")
}

test "a double click on a track adds a trial there" {
  tab = open_tab("/")
  tab.double_click(css(".lane:nth-child(2)"))
  expect tracks(tab) == ["Faces 12", "Houses 13", "Rest 1"]
  expect tab.name_of(css(".clip[aria-pressed=true]")) == "Houses at 35 s"
}

test "a track's button adds a trial, which is selected and picked out among the responses" {
  tab = open_tab("/")
  tab.click("Add a trial to Faces")
  expect tracks(tab) == ["Faces 13", "Houses 12", "Rest 1"]
  expect tab.count(css(".layer:not(.dimmed, .undershoot)")) == 2
}

test "a drag on an empty track scrolls the timeline" {
  tab = open_tab("/")
  point_at_time(tab, 43.0)
  tab.pointer_down()
  point_at_time(tab, 18.0)
  tab.pointer_up()
  point_at_time(tab, 1.0)
  expect tab.texts(css(".ruler span"))[0] == "0:30"
}

test "a suggestion's trials can't be edited" {
  tab = open_tab("/")
  search_briefly(tab)
  tab.click("Add a trial to Faces")
  expect tab.has_text(css(".toast"), "This is the suggestion.")
  expect tracks(tab)[0] == "Faces 12" and tab.is_visible("Use the suggestion")
}

test "a finger that rests on a trial lifts it, and an interrupted touch puts it back" {
  tab = open_window(is_touch: true)
  second = tab.bounding_box(css(".lanes")).width / 70.0
  tab.finger_down(css(".lanes"), 6.1 * second, 20.0)
  wait(1s)
  tab.finger_move(css(".lanes"), 9.1 * second, 20.0)
  expect clips(tab)[0] == "Faces at 7.1 s"
  tab.cancel_touch()
  expect clips(tab)[0] == "Faces at 4.1 s" and tab.is_disabled("Undo")
}

test "a pinch on the tracks zooms in" {
  tab = open_window(is_touch: true)
  tab.finger_down(css(".lanes"), 200.0, 100.0)
  tab.finger_down(css(".lanes"), 300.0, 100.0, finger: 2)
  for x in [330.0, 400.0, 500.0] { tab.finger_move(css(".lanes"), x, 100.0, finger: 2) }
  expect tab.attribute(css(".window"), "width")?.to_int() is some(span) and span < 350
}
