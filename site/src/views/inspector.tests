import test_tabs { BrowserTab, css, open_tab, wait }
import ../rules/design
import ../rules/examples { Example }
import ./driving { clips, enter, load, notices, open_window, score, stored_design, tracks }

with test_tabs

test "the selected trial's times are shown, and can be typed" {
  tab = open_tab("/")
  tab.click("Houses at 11.8 s")
  fields = ["Starts at", "Cue length in step 1", "Wait before step 2", "Picture length in step 2"]
  expect fields.map(field => tab.value(field)) == ["11.8", "0.5", "1.5", "1.5"]
  expect tab.is_visible("Trial 2 of 25")

  enter(tab, "Starts at", "13")
  enter(tab, "Wait before step 2", "4")
  enter(tab, "Picture length in step 2", "3")
  expect fields.map(field => tab.value(field)) == ["13", "0.5", "4", "3"]
  expect clips(tab)[1..3] == ["Houses at 13 s", "Faces at 20.5 s"]
}

test "a time that's out of range, or isn't one, changes nothing" {
  tab = open_tab("/")
  tab.click("Houses at 11.8 s")
  enter(tab, "Starts at", "999")
  expect tab.is_visible("That has to be from 0 s to 206.5 s.") and tab.value("Starts at") == "11.8"
  for mistake in ["0", "-1", "soon", "", "1.25"] { enter(tab, "Cue length in step 1", mistake) }
  expect tab.is_disabled("Undo")
}

test "a time that's left half entered goes to its own trial, and not to the next one clicked" {
  tab = open_tab("/")
  tab.click("Houses at 11.8 s")
  tab.type("Starts at", "12")
  tab.click("Faces at 4.1 s")
  expect clips(tab)[..2] == ["Faces at 4.1 s", "Houses at 12 s"]
}

test "a trial can change its condition, or be deleted" {
  tab = open_tab("/")
  tab.click("Next trial")
  tab.type("Condition", "Houses")
  expect tracks(tab) == ["Faces 11", "Houses 13", "Rest 1"]
  tab.click("Next trial")
  tab.click("Delete")
  expect clips(tab)[..2] == ["Houses at 4.1 s", "Faces at 19.4 s"]
}

test "a trial keeps its own wait in another condition, until that condition gets another step" {
  tab = open_tab("/")
  tab.click("Houses at 11.8 s")
  enter(tab, "Wait before step 2", "4")
  tab.type("Condition", "Faces")
  expect tab.value("Wait before step 2").to_float() == 4.0 and score(tab) == "18.5"

  for button in ["Edit Faces", "Add a rest", "Save"] { tab.click(button) }
  expect tab.value("Wait before step 2") == "1.5" and clips(tab)[1] == "Faces at 11.8 s"
  expect score(tab) == "17.8"
}

test "a locked trial has to be unlocked before it's edited" {
  tab = open_tab("/")
  tab.click("Next trial")
  tab.click("Lock")
  expect tab.is_disabled("Starts at") and tab.is_disabled("Delete")
  tab.click("Unlock")
  expect tab.is_enabled("Starts at") and tab.is_enabled("Delete")
}

test "the whole run can be unlocked, and spaced evenly again" {
  tab = open_tab("/")
  even = clips(tab)[..12].list()
  tab.click("Next trial")
  enter(tab, "Starts at", "0")
  tab.click(css(".lane:nth-child(3)"))
  tab.click("Unlock all")
  expect tab.count(css(".clip.locked")) == 0 and tab.is_disabled("Unlock all")
  tab.click("Space evenly")
  expect clips(tab)[..12] == even
}

// Opens the page on a touch screen, and taps the Houses trial at 11.8 s.
fn touch_second_trial(width: Int) -> BrowserTab {
  tab = open_window(width: width, height: 1100, is_touch: true)
  tab.tap("Houses at 11.8 s")
  tab
}

fn type_by_touch(tab: BrowserTab, field: Str, text: Str) {
  tab.tap(field)
  tab.type(field, text)
}

const empty_track = css(".lane:nth-child(3)")

// Holds a trial of 3.5 s by a point 2 s into it, and drags it to start a second later.
fn hold_and_drag(tab: BrowserTab, clip: Str) {
  (lanes, held) = (tab.bounding_box(css(".lanes")), tab.bounding_box(clip))
  second = held.width / 3.5
  (x, y) = (held.x - lanes.x + 2.0 * second, held.y - lanes.y + held.height / 2.0)
  tab.finger_down(css(".lanes"), x, y)
  wait(1s)
  tab.finger_move(css(".lanes"), x + second, y)
  tab.finger_up()
}

test "a time that's typed is entered or refused when she taps an empty part of the tracks" {
  set_time_limit(120s)
  tab = touch_second_trial(each(390, 1024))
  type_by_touch(tab, "Starts at", "14")
  tab.tap(empty_track)
  expect clips(tab)[1] == "Houses at 14 s" and score(tab) == "18.6"
  expect tab.is_visible("Space evenly")
  tab.tap("Undo")
  expect clips(tab)[1] == "Houses at 11.8 s" and tab.is_disabled("Undo")

  wait(1s)
  tab.tap("Houses at 11.8 s")
  type_by_touch(tab, "Picture length in step 2", "3")
  tab.tap(empty_track)
  expect score(tab) == "22.0"
  tab.tap("Undo")

  tab.tap("Houses at 11.8 s")
  type_by_touch(tab, "Starts at", "14.25")
  tab.tap(empty_track)
  expect clips(tab)[1] == "Houses at 11.8 s" and tab.is_disabled("Undo")
  expect notices(tab) == ["Times are in tenths of a second, such as 0.7 or 1.5."]
}

// The timeline follows a trial to 114 s, which mustn't carry the dragged one along.
test "a start that's typed is entered for its own trial when she holds and drags another" {
  (tab, start) = (touch_second_trial(each(390, 1024)), each(14, 114))
  type_by_touch(tab, "Starts at", "{start}")
  hold_and_drag(tab, "Faces at 19.4 s")
  expect clips(tab)[..3] == ["Faces at 4.1 s", "Houses at {start} s", "Faces at 20.4 s"]
}

// The ways that a finger can leave a field of the Houses trial at 11.8 s.
type Exit = tap(Text) | hold(Text) | drag(Text)

const exits: List<Exit> = [
  :tap(empty_track),
  :hold(empty_track),
  :tap("Faces at 4.1 s"),
  :hold("Faces at 4.1 s"),
  :drag("Faces at 4.1 s"),
  :drag("Houses at 11.8 s"),
  :tap(css(".ruler")),
  :tap(css(".overview")),
  :tap("Starts at"),
  :tap("Next trial"),
  :tap("Lock"),
  :tap("Add a trial to Faces"),
  :tap("Edit Faces"),
  :tap(css(".run-name", text: "Run 2")),
  :tap("Add a run"),
  :tap("Untangle"),
  :tap("Export"),
]

fn leave(tab: BrowserTab, exit: Exit) {
  match exit {
    :tap(target) => tab.tap(target)
    :drag(clip) => hold_and_drag(tab, clip)
    :hold(target) => {
      tab.finger_down(target, 10.0, 10.0)
      wait(1s)
      tab.finger_up()
    }
  }
}

test "however she leaves a trial's field by touch, its text is entered for that trial or refused" {
  set_time_limit(240s)
  example = Example.faces_and_houses.design()
  (tab, typed) = (touch_second_trial(1024), each("3", "3.25"))
  var lost_at = List<Exit>()
  for exit in exits {
    load(tab, design.Design { ..example, runs: [example.runs[0], example.runs[0]] })
    tab.tap("Houses at 11.8 s")
    type_by_touch(tab, "Picture length in step 2", typed)
    leave(tab, exit)
    retimed = stored_design(tab).runs[..2].map(run => {
      run.trials.filter(it => it.steps.any(step => step.length == 30)).map(it => Int(it.id))
    })

    is_refused = notices(tab).has("Times are in tenths of a second, such as 0.7 or 1.5.")
    if is_refused != (typed == "3.25") or retimed != [if is_refused { [] } else { [2] }, []] {
      lost_at.push(exit)
    }
  }

  expect lost_at == []
}
