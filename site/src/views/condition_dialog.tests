import test_tabs { css, open_tab, role, wait }
import ./driving { answers, clips, open_example, tracks }

with test_tabs

test "a new condition gets a track, and trials with the steps that were chosen" {
  tab = open_tab("/")
  tab.click("New condition")
  tab.type("Name", "  Old   tools ")
  tab.type("Trials", "3")
  tab.click("Add a cue")
  tab.type("Wait for step 2", "0.7")
  tab.click("Save")
  expect tracks(tab) == ["Faces 12", "Houses 12", "Rest 1", "Old tools 3"]

  tab.click(css(".clip:nth-of-type(26)"))
  expect ["Cue length in step 1", "Wait before step 2", "Picture length in step 2"].map(
    field => tab.value(field)
  ) == ["0.5", "0.7", "1.0"]
}

test "a new name reaches the comparisons, and moves no trial" {
  tab = open_tab("/")
  tab.click("Edit Houses")
  tab.type("Name", "Places")
  tab.click("Save")
  expect answers(tab)[0] == "Faces vs Places: 18.1" and clips(tab)[1] == "Places at 11.8 s"
}

test "a mistake keeps the form open and says what's wrong" {
  (field, text, complaint) = each(
    ("Name", " ", "Give the condition a short name."),
    ("Name", "houses", "Another condition already has that name."),
    ("Trials", "", "The number of trials has to be from 0 to 400."),
    (
      "Trials",
      "90",
      "There's no room for that. Lengthen the scan, or unlock or remove some trials.",
    ),
    ("Length of step 2", "0", "Step 2 has to last from 0.1 s to 60 s."),
    ("Wait for step 2", "31", "The wait before step 2 has to be from 0 s to 30 s."),
  )

  tab = open_tab("/")
  tab.click("Edit Faces")
  tab.type(field, text)
  tab.click("Save")
  expect tab.texts(css("dialog .alert")) == [complaint]
  tab.click("Cancel")
  expect tab.is_disabled("Undo")
  tab.click("Edit Faces")
  expect tab.value("Name") == "Faces" and tab.count(css("dialog .alert")) == 0
}

test "a trial keeps at least one step, and may have four" {
  tab = open_tab("/")
  tab.click("Edit Faces")
  tab.click("Remove step 1")
  expect tab.is_disabled("Remove step 1")
  for _ in 0..3 { tab.click("Add a rest") }
  expect tab.is_disabled("Add a cue")
}

test "deleting the last condition leaves a page that still works" {
  tab = open_tab("/")
  open_example(tab, "New experiment")
  tab.click("Edit Faces")
  tab.click("Delete condition")
  expect tracks(tab).is_empty() and answers(tab).is_empty() and not tab.is_visible(role(:dialog))
  tab.click("New condition")
  tab.click("Save")
  expect tracks(tab) == ["Faces 8"]
}

test "steps that are put in another order are shown in that order" {
  tab = open_tab("/")
  tab.click("Edit Faces")
  tab.press_in("Move Cue", "space")
  for key in ["down", "space"] { tab.press(key) }
  tab.click("Save")
  tab.type("Playhead", "41")
  expect tab.texts(css(".stage strong"))[0] == "Faces"
  tab.type("Playhead", "71")
  expect tab.texts(css(".stage strong"))[0] == "Faces cue"
}

test "a new condition doesn't replace one that another tab has just added" {
  (tab, other) = (open_tab("/"), open_tab("/"))
  tab.click("New condition")
  other.click("New condition")
  other.type("Name", "Cars")
  other.click("Save")
  wait(1s)
  tab.click("Save")
  wait(1s)
  expect tracks(other) == ["Faces 12", "Houses 12", "Rest 1", "Cars 8"]
  expect tab.has_text(css("dialog .alert"), "another tab")
}

type Meanwhile = add_trial | rename | delete | open_another | move_trial | add_elsewhere

test "a form works only while its condition is as the form found it" {
  (tab, other, meanwhile) = (open_tab("/"), open_tab("/"), each(Meanwhile.all))
  tab.click("Edit Faces")
  match meanwhile {
    :add_trial => other.click("Add a trial to Faces")
    :rename | :delete => {
      other.click("Edit Faces")
      other.type("Name", "People")
      other.click(if meanwhile == :rename { "Save" } else { "Delete condition" })
    }
    :open_another => open_example(other, "Four kinds of picture")
    :move_trial => for key in ["]", ">"] { other.press(key) }
    :add_elsewhere => other.click("Add a trial to Houses")
  }

  wait(1s)
  (theirs, button) = (clips(other), each("Save", "Delete condition"))
  tab.click(button)
  wait(1s)
  is_current = meanwhile is :move_trial | :add_elsewhere
  is_deleted = is_current and button == "Delete condition"
  expect clips(other) == theirs.filter(it => not (is_deleted and it.starts_with("Faces")))
  expect tab.is_visible(role(:dialog)) == not is_current
}

test "she's told of the comparisons that go with a step" {
  tab = open_tab("/")
  tab.click("Edit Faces")
  tab.click("Remove step 2")
  tab.click("Save")
  expect answers(tab).is_empty()
  expect tab.screen().contains("Deleted “Faces vs Houses” and “Faces + Houses vs baseline”")
}

test "whatever a step is changed to, each comparison is either kept or named as deleted" {
  tab = open_tab("/")
  open_example(tab, "Cues glued to pictures")
  questions = tab.texts(css(".question"))
  tab.click(each("Edit Reward", "Edit Neutral"))
  tab.type(each("Step 1", "Step 2"), each("cue", "picture", "rest"))
  tab.click("Save")
  for question in questions {
    expect tab.texts(css(".question")).has(question) != tab.screen().contains("“{question}”")
  }
}
