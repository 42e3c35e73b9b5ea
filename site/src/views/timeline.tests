import test_tabs { css, open_tab }
import ./driving { discard, enter, open_example }

with test_tabs

test "each condition has a track, with its trials at their times" {
  tab = open_tab("/")
  expect tab.texts(css(".names .name")) == ["Faces", "Houses", "Rest"]
  expect tab.texts(css(".names .count")) == ["12", "12", "1"]

  // The ruler shows 70 seconds, and this trial's picture is its last second and a half.
  lanes = tab.bounding_box(css(".lanes"))
  clip = tab.bounding_box("Houses at 11.8 s")
  picture = tab.bounding_boxes(css(".step.picture"))[1]
  second = lanes.width / 70.0
  expect clip.x.is_near(lanes.x + 11.8 * second, 0.5) and clip.width.is_near(3.5 * second, 0.5)
  expect picture.x.is_near(lanes.x + 13.8 * second, 0.5)
    and picture.width.is_near(1.5 * second, 0.5)
  expect clip.y > lanes.y + lanes.height / 3.0
    and clip.y + clip.height < lanes.y + lanes.height * 2.0 / 3.0
}

test "zooming out stops at the whole scan" {
  tab = open_tab("/")
  expect tab.texts(css(".ruler span")) == ["0:00", "0:10", "0:20", "0:30", "0:40", "0:50", "1:00"]
  tab.click("Zoom out")
  tab.click("Zoom out")
  expect tab.texts(css(".ruler span")) == ["0:00", "0:30", "1:00", "1:30", "2:00", "2:30", "3:00"]
  expect tab.is_disabled("Zoom out")
}

test "a click on the overview goes to that part of the scan" {
  tab = open_tab("/")
  tab.point_at(css(".overview"), tab.bounding_box(css(".overview")).width - 2.0, 10.0)
  tab.pointer_down()
  tab.pointer_up()
  expect tab.texts(css(".ruler span")) == ["2:20", "2:30", "2:40", "2:50", "3:00", "3:10", "3:20"]
}

test "the overview has every trial at its time, and a frame round what's in view" {
  tab = open_tab("/")
  rest = css(".overview rect:nth-of-type(13)")
  expect tab.count(css(".overview rect:not(.window)")) == 25
  expect tab.attribute(rest, "x") == "960" and tab.attribute(rest, "width") == "100"
  tab.type("Playhead", "1000")
  expect tab.attribute(css(".window"), "x") == "930"
    and tab.attribute(css(".window"), "width") == "700"
}

test "a sideways turn of the wheel scrolls the timeline" {
  tab = open_tab("/")
  tab.scroll_by(css(".scrubber"), tab.bounding_box(css(".scrubber")).width / 2.0, 0.0)
  expect tab.texts(css(".ruler span"))[0] == "0:40"
}

test "the time before the first kept image is shaded, wherever the timeline is scrolled to" {
  tab = open_tab("/")
  expect tab.count(css(".shade, .discarded")) == 0
  discard(tab, 2)
  (lanes, shade) = (tab.bounding_box(css(".lanes")), tab.bounding_box(css(".shade")))
  second = lanes.width / 70.0
  expect shade.x.is_near(lanes.x, 0.5) and shade.width.is_near(4.0 * second, 0.5)
  expect shade.overlaps(lanes) and shade.overlaps(tab.bounding_box(css(".plot")))
  expect tab.attribute(css(".discarded"), "width") == "40"

  tab.scroll_by(css(".scrubber"), 3.0 * second, 0.0)
  expect tab.bounding_box(css(".shade")).width.is_near(second, 0.5)
  tab.scroll_by(css(".scrubber"), 3.0 * second, 0.0)
  expect tab.count(css(".shade")) == 0
}

test "a trial under the shade can still be selected" {
  tab = open_tab("/")
  discard(tab, 5)
  tab.point_at(css(".lanes"), tab.bounding_box(css(".lanes")).width * 7.0 / 70.0, 20.0)
  tab.pointer_down()
  tab.pointer_up()
  expect tab.value("Starts at") == "4.1"
}

test "the shade ends with a run that keeps no image" {
  tab = open_tab("/")
  open_example(tab, "New experiment")
  discard(tab, 20)
  enter(tab, "Length of the scan", "30")
  expect tab.name_of(css(".shade")) == "The images in the first 30 s are discarded"
}
