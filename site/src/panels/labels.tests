import shading { vec2 }
import test_tabs { BrowserTab, css, wait }
import ../life/lagoon { Lagoon }
import ../looking { Dive, click_after_touch, hurry, open_desk, open_phone }

with test_tabs

// Luck: the first three cleaners are full at the opening.
test "each label has a gauge that's as full as its cleaner's belly" {
  set_time_limit(8m)
  var dive = Dive(is_still: true)
  dive.tab.click("Plant a station")
  dive.press(vec2(56, 43))
  dive.release()

  tracks = dive.tab.bounding_boxes(css(".label .gauge"))
  fills = dive.tab.bounding_boxes(css(".label .gauge span"))
  for index, belly in [100, 100, 100, 50] {
    expect (fills[index].width / tracks[index].width * 100.0 - F64(belly)).abs() < 0.5
    expect dive.tab.attribute(css(".label:nth-of-type({index + 1}) .gauge"), "aria-label")
      == "Belly {belly}"
  }
}

fn drag(tab: BrowserTab, from: (F64, F64), to: (F64, F64)) {
  tab.finger_down(css("canvas"), from.0, from.1)
  tab.finger_move(css("canvas"), to.0, to.1)
  tab.finger_up()
}

// Luck: the drag meets Nip's coral and no fish, and leaves it one of its queue.
test "a label near the left edge is whole once the phone is turned upright" {
  set_time_limit(8m)
  tab = open_phone(844, 390)
  drag(tab, (190.0, 240.0), (60.0, 240.0))
  sideways = tab.bounding_boxes(css(".label"))[0]
  tab.resize(390, 844)
  wait(50ms)
  expect tab.texts(css(".audience"))[0] == "1 watching · 26% bite risk"
  expect tab.bounding_boxes(css(".label"))[0].x == 0.0

  // It's the label that made way, and not the station.
  tab.resize(844, 390)
  wait(50ms)
  expect tab.bounding_boxes(css(".label"))[0] == sideways
}

// Luck: the drag meets Nip's coral and no fish, and 16 are in its queue 9 seconds later.
test "a label near the left edge is whole when its audience grows to 16" {
  set_time_limit(8m)
  tab = open_phone(375, 553)
  drag(tab, (78.0, 345.0), (20.0, 345.0))
  for _ in 0..3 { click_after_touch(tab, "Call a shoal") }
  click_after_touch(tab, "Put away")
  hurry(tab, 9)
  expect tab.texts(css(".audience"))[0] == "16 watching · 4% bite risk"
  expect tab.bounding_boxes(css(".label"))[0].x == 0.0
}

// Luck: at the opening, no fish hides the feet of the three corals.
test "in any window, every label is wholly inside, and as near to its usual place as that allows" {
  set_time_limit(8m)
  var dive = Dive(is_still: true)
  for (from, to) in [
    (vec2(42, 70), vec2(12, 68)),
    (vec2(139, 78), vec2(166, 70)),
    (vec2(93, 58), vec2(90, 38)),
  ] {
    dive.press(from)
    dive.point(to)
    dive.release()
    dive.tab.press("escape")
  }

  var edges_met = Set<Text>()
  for (width, height) in [
    (880, 550), (390, 844), (844, 390), (320, 568), (740, 1100), (1200, 300),
  ] {
    dive.tab.resize(width, height)
    wait(50ms)
    boxes = dive.tab.bounding_boxes(css(".label"))
    unit = F64(height) / F64(Lagoon(F32(width) / F32(height)).size.y)
    for index, station in dive.twin.habitat.stations.open {
      // It usually stands on a point that's 21.5 units above its coral's foot.
      box = boxes[index]
      x = F64(station.spot.x) * F64(width) - box.width / 2.0
      y = F64(station.spot.y) * F64(height) - 21.5 * unit - box.height
      (right, bottom) = (F64(width) - box.width, F64(height) - box.height)
      expect (box.x - x.clamp(0.0, right)).abs() < 0.1
        and (box.y - y.clamp(0.0, bottom)).abs() < 0.1
      if x < 0.0 { edges_met.add("left") }
      if x > right { edges_met.add("right") }
      if y < 0.0 { edges_met.add("top") }
    }
  }

  expect edges_met.size == 3
}

// Luck: at the opening, no fish hides this part of Pearl's coral.
test "a station that no home can reach has passing trade, and leaves its rival a monopoly" {
  set_time_limit(8m)
  var dive = Dive(is_still: true)
  dive.press(vec2(466, 280) / 5)
  dive.point(vec2(378, 205) / 5)
  dive.release()
  expect dive.tab.texts(css(".label small")) == ["Monopoly", "Passing trade", "Monopoly"]
  dive.tab.click("Show the figures")
  expect dive.tab.texts(css(".figures td:last-child"))
    == ["Competition", "Competition", "Competition", "Competition", "Passing trade"]
}

test "README.md's example goes as it's shown, at once or after a while" {
  set_time_limit(8m)
  tab = open_desk()
  hurry(tab, each(0, 45))
  expect tab.texts(css(".label b, .label small"))[4..] == ["Ziggy", "Competition"]
  tab.click(css(".label b", text: "Pearl"))
  tab.click("Close station")
  expect tab.texts(css(".label b, .label small"))[2..] == ["Ziggy", "Monopoly"]
}
