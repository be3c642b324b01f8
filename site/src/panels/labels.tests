import shading { vec2 }
import test_tabs { BrowserTab, css, wait }
import ../looking { Dive }

with test_tabs

test "each label has a gauge that's as full as its cleaner's belly" {
  set_time_limit(8m)
  var dive = Dive(is_still: true)
  dive.tab.click("Plant a station")
  dive.press(vec2(56, 43))
  dive.release()

  tracks = dive.tab.bounding_boxes(css(".label .gauge"))
  fills = dive.tab.bounding_boxes(css(".label .gauge span"))
  for index, belly in [100, 100, 100, 50] {
    expect (fills[index].width / tracks[index].width * 100.0 - F64(belly)).abs() < 0.5
    expect dive.tab.attribute(css(".label:nth-of-type({index + 1}) .gauge"), "aria-label")
      == "Belly {belly}"
  }
}

fn drag(tab: BrowserTab, from: (F64, F64), to: (F64, F64)) {
  tab.finger_down(css("canvas"), from.0, from.1)
  tab.finger_move(css("canvas"), to.0, to.1)
  tab.finger_up()
}

test "a label near the left edge is whole once the phone is turned upright" {
  set_time_limit(8m)
  tab = looking.still_phone(844, 390)
  drag(tab, (190.0, 240.0), (60.0, 240.0))
  sideways = tab.bounding_boxes(css(".label"))[0]
  tab.resize(390, 844)
  wait(50ms)
  expect tab.texts(css(".audience"))[0] == "1 watching · 26% bite risk"
  expect tab.bounding_boxes(css(".label"))[0].x == 0.0

  // It's the label that made way, and not the station.
  tab.resize(844, 390)
  wait(50ms)
  expect tab.bounding_boxes(css(".label"))[0] == sideways
}

test "a label near the left edge is whole when its audience grows to 16" {
  set_time_limit(8m)
  tab = looking.still_phone(375, 553)
  drag(tab, (78.0, 345.0), (20.0, 345.0))
  for _ in 0..3 { tab.tap("Call a shoal") }
  tab.tap("Put away")
  tab.set_frame_rate(4)
  wait(250ms)
  tab.press("f")
  wait(250ms * 9)
  tab.press("p")
  expect tab.texts(css(".audience"))[0] == "16 watching · 4% bite risk"
  expect tab.bounding_boxes(css(".label"))[0].x == 0.0
}
