import test_tabs { css, open_blank_tab, open_tab, wait }
import ./driving {
  add_runs, answers, clips, discard, enter, notices, open_example, open_file, run_scores, save_file,
  score, search_briefly,
}

with test_tabs

test "the scan's settings each change the score" {
  tab = open_tab("/")
  tab.click("Scan")
  enter(tab, "Time per image", "1")
  expect score(tab) == "37.0" and tab.is_visible("210 images in 3:30")
  tab.click("Undo")
  tab.click("Allow for drift slower than 128 s")
  expect score(tab) == "18.6"
  tab.click("Undo")
  enter(tab, "Length of the scan", "240")
  expect score(tab) == "19.6" and tab.is_visible("Whole scan, 4:00")
}

test "a TR of 0.72 is refused, with the reason that times are in tenths" {
  tab = open_tab("/")
  tab.click("Scan")
  tab.type("Time per image", "0.72")
  tab.press(each("enter", "tab"))
  tab.click("Search limits")
  tab.click("Scan")
  expect tab.has_text(css(".toast"), "Times are in tenths of a second")
  expect not tab.screen().contains("isn't valid") and tab.count(css("#notices")) == 0
  expect tab.value("Time per image") == "2.0" and tab.is_disabled("Undo")
}

test "a TR or a length that's out of range is refused, with its range" {
  tab = open_tab("/")
  tab.click("Scan")
  enter(tab, "Time per image", "5.1")
  enter(tab, "Length of the scan", "29.9")
  expect notices(tab).sorted()
    == ["That has to be from 0.5 s to 5 s.", "That has to be from 30 s to 1800 s."]
  expect tab.value("Time per image") == "2.0" and tab.value("Length of the scan") == "210.0"
  expect tab.is_disabled("Undo")

  enter(tab, "Time per image", "5")
  discard(tab, 20)
  expect tab.is_visible("22 of 42 images kept, in 3:30") and score(tab) == "1.84"
}

test "a time can be typed with the decimal mark of her language" {
  tab = open_blank_tab()
  tab.set_language("de")
  tab.visit("/")
  tab.click("Scan")
  enter(tab, "Time per image", "1,5")
  expect tab.is_visible("140 images in 3:30")
}

test "a scan that's too short for its trials is refused" {
  tab = open_tab("/")
  tab.click("Scan")
  enter(tab, "Length of the scan", "100")
  expect tab.has_text(css(".toast"), "There's no room")
    and tab.value("Length of the scan") == "210.0"
}

test "the experiment's name is that of its file, and can't be blank" {
  tab = open_tab("/")
  tab.click("Scan")
  enter(tab, "Experiment's name", "Pilot 2")
  enter(tab, "Experiment's name", " ")
  tab.click("Save the design")
  expect tab.downloads()[0].name == "Pilot 2.json"
}

test "limits that the design breaks are named, and one end of a range takes the other along" {
  tab = open_tab("/")
  expect tab.count(css(".broken")) == 0
  enter(tab, "Shortest gap", "15")
  enter(tab, "Blank ending", "20")
  expect tab.value("Longest gap") == "15.0"
  expect tab.has_text(css(".broken"), "limits on the gaps between trials and the blank ending.")
}

const streak_field = "Most of a kind in a row"

test "the most in a row can be 99, and a number past either end is refused with the range" {
  tab = open_tab("/")
  enter(tab, streak_field, "99")
  expect notices(tab).is_empty() and tab.is_enabled("Undo")
  for typed in ["100", "0"] {
    enter(tab, streak_field, typed)
    expect notices(tab) == ["That has to be from 1 to 99."] and tab.value(streak_field) == "99"
    tab.click(css(".toast button"))
    wait(1s)
  }
}

test "text that isn't a whole number leaves the most in a row as it was, with Stet's own notice" {
  (tab, typed) = (open_tab("/"), each("1.5", "two", ""))
  enter(tab, streak_field, typed)
  tab.press("tab")
  expect tab.value(streak_field) == "3" and tab.is_disabled("Undo") and notices(tab).is_empty()
  expect tab.screen().contains("{streak_field}: This isn't valid.") == (typed != "")
}

test "the search keeps to the limits on waits and on streaks" {
  tab = open_tab("/")
  tab.click("Vary the waits inside trials")
  enter(tab, streak_field, "1")
  expect tab.is_disabled("Longest wait")
  search_briefly(tab)
  tab.click("Use the suggestion")

  var last = ""
  for _ in 0..8 {
    tab.click("Next trial")
    expect tab.value("Condition") != last and tab.value("Wait before step 2") == "1.5"
    last = tab.value("Condition")
  }
}

test "a new limit discards a suggestion that was made without it" {
  tab = open_tab("/")
  own = clips(tab)
  search_briefly(tab)
  enter(tab, "Longest gap", "5")
  expect clips(tab) == own and tab.is_visible("Untangle")
}

test "discarding images changes the scores and moves nothing, and one Undo takes it back" {
  tab = open_tab("/")
  own = clips(tab)
  expect answers(tab)[1] == "Faces + Houses vs baseline: 18.8"
  discard(tab, 2)
  expect tab.is_visible("103 of 105 images kept, in 3:30")
  expect clips(tab) == own and own[0] == "Faces at 4.1 s"
  expect tab.value("Length of the scan") == "210.0"
  expect answers(tab)[1] == "Faces + Houses vs baseline: 18.1" and score(tab) == "18.1"
  tab.click("Undo")
  expect tab.value("Images to discard") == "0" and score(tab) == "18.4" and tab.is_disabled("Undo")
}

test "any number to discard but a whole one from 0 to 20 is refused, with that range" {
  tab = open_tab("/")
  tab.click("Scan")
  tab.type("Images to discard", each("21", "-1", "1.5", "", "two", "99999999999999999999"))
  tab.press(each("enter", "tab"))
  expect tab.value("Images to discard") == "0" and score(tab) == "18.4" and tab.is_disabled("Undo")
  tab.click("Search limits")
  expect tab.has_text(css(".toast"), "That has to be a whole number from 0 to 20.")
  expect not tab.screen().contains("isn't valid") and tab.count(css("#notices")) == 0
}

test "the number to discard comes back from a reload and from a saved file" {
  tab = open_tab("/")
  discard(tab, 2)
  tab.reload()
  tab.click("Scan")
  expect tab.value("Images to discard") == "2" and score(tab) == "18.1"
  saved = save_file(tab)
  open_example(tab, "Four kinds of picture")
  expect tab.value("Images to discard") == "0"
  open_file(tab, saved.name, saved.body)
  expect tab.value("Images to discard") == "2" and score(tab) == "18.1"
}

test "every run discards the same number, whatever the TR" {
  tab = open_tab("/")
  discard(tab, 2)
  add_runs(tab, 1)
  enter(tab, "Time per image", "1.5")
  expect tab.value("Images to discard") == "2" and tab.is_visible("138 of 140 images kept, in 3:30")
  expect run_scores(tab) == ["24.3", "24.3"] and score(tab) == "48.6"
  tab.click("Export")
  tab.click("BIDS events.tsv")
  expect tab.downloads().map(it => it.text().lines()[1].starts_with("1.1\t")) == [true, true]
  tab.click("Close")
  discard(tab, 0)
  expect run_scores(tab) == ["24.6", "24.6"]
}

test "Space evenly leaves the discarded images blank" {
  tab = open_tab("/")
  open_example(tab, "New experiment")
  tab.click("Scan")
  enter(tab, "Length of the scan", "130")
  tab.click("Edit Faces")
  tab.type("Trials", "3")
  tab.click("Save")
  discard(tab, 5)
  tab.click("Space evenly")
  expect clips(tab).sorted() == ["Faces at 37.2 s", "Faces at 65.5 s", "Faces at 93.7 s"]
  expect score(tab) == "5.15"
}

test "a trial before the first kept image gets the warning about limits" {
  tab = open_tab("/")
  count = each(2, 3)
  discard(tab, count)
  tab.click("Search limits")
  expect tab.texts(css(".broken")).join("")
    == if count == 2 {
      ""
    } else {
      "This arrangement is outside your limits on the blank start for discarded images. Untangle tries to meet them, but never at the cost of your score."
    }
}

test "a run may have every image discarded, and then says so in place of a score" {
  tab = open_tab("/")
  open_example(tab, "New experiment")
  discard(tab, 20)
  enter(tab, "Length of the scan", "30")
  tab.click("Add a trial to Faces")
  expect tab.is_visible("0 of 15 images kept, in 0:30") and score(tab) == "No score"
  expect tab.is_visible("Every image is discarded.")
  search_briefly(tab)
  expect score(tab) == "No score"
}
