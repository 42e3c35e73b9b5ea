import test_tabs { BrowserTab, css, open_tab, role }
import unicode
import ../rules/design { Design }
import ../rules/examples { Example }
import ./driving { answers, load, score, tracks }

with test_tabs

fn choose(tab: BrowserTab, side: Str, signal: Str) {
  tab.type(css("#{side}"), signal)
  tab.click(role(:option, signal))
}

test "a new comparison is scored, and counts toward the overall score" {
  tab = open_tab("/")
  tab.click("Add a comparison")
  choose(tab, "these", "Faces cue")
  choose(tab, "those", "Houses cue")
  tab.click("Save")

  // The overall score is 3 / (1/18.139 + 1/18.771 + 1/2.079).
  expect answers(tab)[2] == "Faces cue vs Houses cue: 2.08" and score(tab) == "5.09"
}

test "Save is refused while a name is typed but not picked, and Enter in its box then picks it" {
  tab = open_tab("/")
  tab.click("Add a comparison")
  choose(tab, "these", "Houses")
  tab.type(css("#those"), "Faces")
  tab.click("Save")
  expect tab.texts(css("dialog .alert"))
    == ["“Faces” is typed but not picked. Pick a response from the list, or clear the text."]
  expect answers(tab).size == 2

  tab.press_in(css("#those"), "enter")
  tab.click("Save")
  expect answers(tab)[2] == "Houses vs Faces: 18.1" and score(tab) == "18.3"
}

test "Enter picks the name that's typed in full, or else the first that has the text" {
  (typed, name) = each(("Houses", "Houses"), ("houses", "Houses"), ("Houses c", "Houses cue"))
  tab = open_tab("/")
  tab.click("Add a comparison")
  tab.type(css("#these"), typed)
  tab.press("enter")
  tab.click("Save")
  expect answers(tab)[2].starts_with("{name} vs baseline: ")
}

test "no text in either box is dropped by a save, unless it's only spaces" {
  (side, text) = (each("these", "those"), each("Faces cue", " cu ", "no such name", "  "))
  tab = open_tab("/")
  tab.click("Edit Faces vs Houses")
  choose(tab, "those", "Houses cue")
  tab.type(css("#{side}"), text)
  tab.focus("Save")
  tab.press("enter")
  if text.is_blank() {
    expect answers(tab)[0].starts_with("Faces vs Houses cue + Houses: ")
  } else {
    expect tab.has_text(css("dialog .alert"), "“{text.trim()}”") and tab.is_disabled("Undo")
    expect tab.value(css("#{side}")) == text
  }
}

// Each of these is part of one that the design lists before it.
const nested_names = ["Alte Häuser", "Häuser cue", "Häuser"]

fn open_with_nested_names() -> BrowserTab {
  var design = Design { ..Example.faces_and_houses.design(), comparisons: [] }
  (design.conditions[0].name, design.conditions[1].name) = ("Alte Häuser", "Häuser")
  tab = open_tab("/")
  load(tab, design)
  tab
}

test "Enter picks any name that's typed in full, in any case, even after she has left its box" {
  (tab, leaves) = (open_with_nested_names(), each(false, true))
  for name in nested_names {
    for typed in [Text(name), unicode.lower(name), " {unicode.upper(name)} "] {
      tab.click("Add a comparison")
      tab.type(css("#these"), typed)
      if leaves { tab.focus("Cancel") }
      tab.press_in(css("#these"), "enter")
      expect tab.value(css("#these")) == "" and tab.is_focused(css("#these"))
      tab.click("Save")
      expect tab.texts(css(".question")) == ["{name} vs baseline"]
      tab.click("Undo")
    }
  }
}

test "Enter picks no other name in place of one that's typed in full but is in use" {
  tab = open_with_nested_names()
  tab.click("Add a comparison")
  choose(tab, "these", "Häuser")
  side = css("#{each("these", "those")}")
  tab.type(side, "häuser")
  expect tab.is_visible("Already in this comparison")
  tab.press("enter")
  expect tab.value(side) == "häuser" and tab.has_text(css("dialog .alert"), "“häuser”")
}

test "a signal that's on one side isn't offered for the other" {
  tab = open_tab("/")
  tab.click("Edit Faces vs Houses")
  tab.type(css("#those"), "s")
  expect tab.texts(css("dialog [role=option]")) == ["Faces cue", "Houses cue"]
}

test "a comparison can't be empty, or repeat another" {
  tab = open_tab("/")
  tab.click("Add a comparison")
  tab.click("Save")
  expect tab.is_visible("Choose at least one response to measure.")
  choose(tab, "these", "Houses")
  choose(tab, "these", "Faces")
  tab.click("Save")
  expect tab.is_visible("You already have that comparison.") and tab.is_disabled("Undo")
}

test "a design takes eight conditions and eight comparisons, and then offers no more" {
  set_time_limit(120s)
  tab = open_tab("/")
  for _ in 0..5 {
    tab.click("New condition")
    tab.type("Trials", "0")
    tab.click("Save")
  }

  expect tracks(tab)[3..] == ["Tools 0", "Animals 0", "Food 0", "Vehicles 0", "Money 0"]
  expect tab.is_disabled("New condition") and score(tab) == "18.4"

  for name in ["Faces", "Houses", "Faces cue", "Houses cue"] {
    tab.click("Add a comparison")
    choose(tab, "these", name)
    tab.click("Save")
  }

  for name in ["Faces", "Houses"] {
    tab.click("Add a comparison")
    choose(tab, "these", name)
    choose(tab, "those", "{name} cue")
    tab.click("Save")
  }

  expect answers(tab)[2..] == [
    "Faces vs baseline: 15.2", "Houses vs baseline: 14.6", "Faces cue vs baseline: 1.77",
    "Houses cue vs baseline: 1.80", "Faces vs Faces cue: 1.32", "Houses vs Houses cue: 1.34",
  ]
  expect tab.is_disabled("Add a comparison")
}

test "a comparison can be changed, and with none left there's no score" {
  tab = open_tab("/")
  tab.click("Edit Faces vs Houses")
  choose(tab, "those", "Houses cue")
  tab.click("Save")
  for name in ["Faces vs Houses cue + Houses", "Faces + Houses vs baseline"] {
    tab.click("Edit {name}")
    tab.click("Delete comparison")
  }

  expect score(tab) == "No score" and tab.is_disabled("Untangle")
}

test "a comparison can be deleted while there are several runs" {
  tab = open_tab("/")
  driving.add_runs(tab, 1)
  tab.click("Edit Faces vs Houses")
  tab.click("Delete comparison")
  expect tab.texts(css(".in-run")) == ["Run 2: 18.8"] and driving.score(tab) == "37.5"
  tab.click("Undo")
  expect tab.texts(css(".in-run")) == ["Run 2: 18.1", "Run 2: 18.8"]
}
