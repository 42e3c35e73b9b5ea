import test_tabs { css, open_blank_tab, open_tab }
import ./driving { clips, enter, score, search_briefly }

with test_tabs

test "the scan's settings each change the score" {
  tab = open_tab("/")
  tab.click("Scan")
  enter(tab, "Time per image", "1")
  expect score(tab) == "37.0" and tab.is_visible("210 images in 3:30")
  tab.click("Undo")
  tab.click("Allow for drift slower than 128 s")
  expect score(tab) == "18.6"
  tab.click("Undo")
  enter(tab, "Length of the scan", "240")
  expect score(tab) == "19.6" and tab.is_visible("Whole scan, 4:00")
}

test "a TR of 0.72 is refused, with the reason that times are in tenths" {
  tab = open_tab("/")
  tab.click("Scan")
  tab.type("Time per image", "0.72")
  tab.press(each("enter", "tab"))
  tab.click("Search limits")
  tab.click("Scan")
  expect tab.has_text(css(".toast"), "Times are in tenths of a second")
  expect not tab.screen().contains("isn't valid") and tab.count(css("#notices")) == 0
  expect tab.value("Time per image") == "2.0" and tab.is_disabled("Undo")
}

test "a time can be typed with the decimal mark of her language" {
  tab = open_blank_tab()
  tab.set_language("de")
  tab.visit("/")
  tab.click("Scan")
  enter(tab, "Time per image", "1,5")
  expect tab.is_visible("140 images in 3:30")
}

test "a scan that's too short for its trials is refused" {
  tab = open_tab("/")
  tab.click("Scan")
  enter(tab, "Length of the scan", "100")
  expect tab.has_text(css(".toast"), "There's no room")
    and tab.value("Length of the scan") == "210.0"
}

test "the experiment's name is that of its file, and can't be blank" {
  tab = open_tab("/")
  tab.click("Scan")
  enter(tab, "Experiment's name", "Pilot 2")
  enter(tab, "Experiment's name", " ")
  tab.click("Save the design")
  expect tab.downloads()[0].name == "Pilot 2.json"
}

test "limits that the design breaks are named, and one end of a range takes the other along" {
  tab = open_tab("/")
  expect tab.count(css(".broken")) == 0
  enter(tab, "Shortest gap", "15")
  enter(tab, "Blank ending", "20")
  expect tab.value("Longest gap") == "15.0"
  expect tab.has_text(css(".broken"), "limits on the gaps between trials and the blank ending.")
}

test "the search keeps to the limits on waits and on streaks" {
  tab = open_tab("/")
  tab.click("Vary the waits inside trials")
  enter(tab, "Most of a kind in a row", "1")
  expect tab.is_disabled("Longest wait")
  search_briefly(tab)
  tab.click("Use the suggestion")

  var last = ""
  for _ in 0..8 {
    tab.click("Next trial")
    expect tab.value("Condition") != last and tab.value("Wait before step 2") == "1.5"
    last = tab.value("Condition")
  }
}

test "a new limit discards a suggestion that was made without it" {
  tab = open_tab("/")
  own = clips(tab)
  search_briefly(tab)
  enter(tab, "Longest gap", "5")
  expect clips(tab) == own and tab.is_visible("Untangle")
}
