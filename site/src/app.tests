import test_tabs { becomes_true, css, open_tab, role }
import ./views/driving { add_runs, clips, discard, last_download, score, tracks }

with test_tabs

test "README.md's example runs as shown" {
  set_time_limit(120s)
  tab = open_tab("/")
  expect tracks(tab) == ["Faces 12", "Houses 12", "Rest 1"] and score(tab) == "18.4"
  tab.click("Play")
  discard(tab, 2)
  expect tab.is_visible("103 of 105 images kept, in 3:30") and score(tab) == "18.1"
  tab.click("Untangle")
  expect becomes_true(60s, () => tab.is_visible("Use the suggestion"))
  expect tab.has_text(css(".untangler"), "24,000 moves")
  expect score(tab).to_float() is some(suggested) and 38.0 <= suggested <= 40.0

  for button in ["Use the suggestion", "Export", "BIDS events.tsv"] { tab.click(button) }
  expect tab.downloads().map(it => it.name) == ["Faces_and_houses_events.tsv"]
  file = last_download(tab)
  expect file.lines()[0] == "onset\tduration\ttrial_type\tcondition\ttrial"
  expect file.lines().size == 1 + 49 and file.lines()[25] == "92.0\t10.0\tRest\tRest\t13"
}

test "a trial can be selected, moved, locked and deleted with the keys" {
  tab = open_tab("/")
  for key in ["]", "]", "]", "[", ">", ".", ".", ",", "l"] { tab.press(key) }
  expect clips(tab)[1] == "Houses at 12.9 s, locked"
  for key in ["l", "delete"] { tab.press(key) }
  expect tracks(tab)[1] == "Houses 11"
  tab.press("control+z")
  expect tracks(tab)[1] == "Houses 12"
  tab.press("]")
  tab.press("escape")
  expect tab.is_visible("Space evenly")
}

test "Backspace deletes the selected trial too, and one Undo brings it back" {
  tab = open_tab("/")
  for key in ["]", "]", "backspace"] { tab.press(key) }
  expect not clips(tab).has("Houses at 11.8 s")
  expect tracks(tab)[1] == "Houses 11" and score(tab) == "18.1"
  tab.click("Undo")
  expect tracks(tab)[1] == "Houses 12" and score(tab) == "18.4"
}

test "Undo keeps the last 200 steps" {
  set_time_limit(120s)
  tab = open_tab("/")
  tab.press("]")
  for _ in 0..201 { tab.press(".") }
  for _ in 0..201 { tab.press("control+z") }
  expect clips(tab)[0] == "Faces at 4.2 s" and tab.is_disabled("Undo")
}

test "the keys are left to a field that's being typed in" {
  tab = open_tab("/")
  tab.click("Houses at 11.8 s")
  tab.press_in("Starts at", "delete")
  expect tracks(tab)[1] == "Houses 12"
}

test "the space bar plays, unless it's pressing a button" {
  tab = open_tab("/")
  tab.press("space")
  expect tab.is_visible("Pause")
  tab.press_in("By condition", "space")
  expect tab.is_visible("Pause") and tab.count(css(".curve")) == 4
}

test "the help opens and closes" {
  tab = open_tab("/")
  tab.press("?")
  expect tab.has_text(role(:dialog), "Lock or unlock the trial")
  expect tab.is_visible("Several runs") and tab.is_visible("Discarded images")
  tab.click("Close")
  expect not tab.is_visible(role(:dialog))
}

test "the page and its dialogs fit a phone" {
  tab = open_tab("/")
  tab.resize(360, 740)
  add_runs(tab, each(0, 7))
  tab.click("Next trial")
  expect not tab.overflows_horizontally(css("html"))
  for opener in ["Edit Faces", "Edit Faces vs Houses", "Export", "How it works"] {
    tab.click(opener)
    box = tab.bounding_box(css("dialog"))
    expect box.x >= 0.0
      and box.x + box.width <= 360.0
      and not tab.overflows_horizontally(css("dialog"))
    tab.press("escape")
  }
}

test "no clicks or keys make the page panic" {
  set_time_limit(120s)
  tab = open_tab("/")
  add_runs(tab, each(0, 2))
  tab.set_frame_rate(2)
  tab.run_random_steps(120)
}
