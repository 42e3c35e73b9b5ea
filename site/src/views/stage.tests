import test_tabs { BrowserTab, css, open_tab, wait }

with test_tabs

fn seen(tab: BrowserTab) -> List<Text> { tab.texts(css(".stage strong")) }

test "the screen shows each part of a trial in turn, and a rest" {
  tab = open_tab("/")
  var shown = List<Text>()
  for time in ["117", "118", "123", "138", "153", "1000"] {
    tab.type("Playhead", time)
    shown.push(seen(tab)[0])
  }

  expect shown
    == ["a blank screen", "Houses cue", "a blank screen", "Houses", "a blank screen", "Rest"]
  expect tab.texts(css(".screen")) == ["Rest"]
}

test "the signal is broken down into the events that make it" {
  tab = open_tab("/")
  tab.type("Playhead", "200")
  expect seen(tab)[1] == "+1.61"
  expect tab.texts(css(".echoes li")) == [
    "Houses 6.2 s ago +1.46",
    "Houses cue 8.2 s ago +0.26",
    "Faces 13.9 s ago −0.07",
    "Faces cue 15.9 s ago −0.04",
  ]
  tab.type("Playhead", "0")
  expect seen(tab)[1] == "+0.00" and tab.count(css(".echoes li")) == 0
}

test "playing runs at the chosen speed, and pausing holds the time" {
  tab = open_tab("/")
  tab.click("1×")
  tab.click("Play")
  wait(2.5s)
  tab.click("Pause")
  wait(2s)
  expect tab.texts(css(".clock"))[0].starts_with("0:24.")
}

test "the timeline follows the playhead to the end, and Play then starts over" {
  tab = open_tab("/")
  tab.set_frame_rate(5)
  tab.click("10×")
  tab.click("Play")
  wait(20s)
  expect tab.texts(css(".clock")) == ["3:30.0"] and tab.texts(css(".ruler span"))[0] == "2:20"
  tab.click("Play")
  expect tab.texts(css(".clock")) == ["0:00.0"] and tab.texts(css(".ruler span"))[0] == "0:00"
}

test "a drag across the responses moves the playhead, until it's let go" {
  tab = open_tab("/")
  area = tab.bounding_box(css(".scrubber"))
  tab.point_at(css(".scrubber"), 10.0, 50.0)
  tab.pointer_down()
  tab.point_at(css(".scrubber"), area.width / 2.0, 50.0)
  tab.pointer_up()
  tab.point_at(css(".scrubber"), 10.0, 50.0)
  expect tab.texts(css(".clock")) == ["0:35.0"]
  expect tab.bounding_box(css(".playhead")).x.is_near(area.x + area.width / 2.0, 2.0)
}

test "a picture is one of its condition's subject" {
  tab = open_tab("/")
  face = tab.attribute(css(".screen path:last-of-type"), "d")
  tab.click("Edit Faces")
  tab.type("Pictures", "Food")
  tab.click("Save")
  expect face is not none and tab.attribute(css(".screen path:last-of-type"), "d") != face
}
