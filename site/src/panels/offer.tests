import shading { vec2 }
import test_tabs { BrowserTab, css, wait }
import ../looking { Dive, open_desk, open_phone, tap_water }

with test_tabs

fn picked(tab: BrowserTab) -> List<Text> { tab.texts(css(".offer [aria-pressed=true] b")) }

test "the opening offers Moss, Juno and Fang, and the keys alone can pick Fang and plant it" {
  set_time_limit(8m)
  tab = open_desk()
  tab.press("n")
  expect tab.texts(css(".offer b, .offer small, .offer .fullness")).join(", ")
    == "Moss, Steady, Belly 50, Juno, Easily tempted, Belly 50, Fang, Ravenous, Belly 50"
  expect picked(tab) == ["Moss"]

  for _ in 0..3 { tab.press("tab") }
  tab.press(each("enter", "space"))
  expect picked(tab) == ["Fang"] and tab.is_focused(css("canvas"))
  for _ in 0..11 { tab.press("left") }
  for _ in 0..4 { tab.press("up") }
  tab.press("enter")
  expect tab.texts(css(".label b")) == ["Nip", "Pearl", "Ziggy", "Fang"]
  expect tab.count(css(".offer")) == 0

  tab.press("n")
  expect tab.texts(css(".offer b")) == ["Moss", "Juno"] and picked(tab) == ["Moss"]
}

test "on a phone, a finger can pick Fang, and an offer of all six keeps off the sand" {
  set_time_limit(8m)
  (width, height) = each((667, 375), (375, 600))
  tab = open_phone(width, height)
  for _ in 0..3 {
    tab.press_in(css(".label:first-of-type"), "enter")
    tab.tap("Close station")
  }

  tab.tap("Plant a station")
  expect tab.texts(css(".offer b")) == ["Nip", "Pearl", "Ziggy", "Moss", "Juno", "Fang"]
  offer = tab.bounding_box(css(".offer"))
  expect offer.x >= 0.0 and offer.y + offer.height < F64(height) * 0.38
  expect not tab.overflows_horizontally(css(".offer"))

  tab.tap(css(".offer b", text: "Fang"))
  tap_water(tab, F64(width) * 0.5, F64(height) * 0.6)
  wait(20ms)
  expect tab.texts(css(".label b")) == ["Fang"]
}

test "once all six are planted, the button is disabled and the toolbar says why" {
  set_time_limit(8m)
  var dive = Dive(is_still: true)
  for at in [vec2(56, 43), vec2(39, 98), vec2(83, 85)] {
    expect dive.tab.count(css("#obstacle")) == 0
    dive.tab.click("Plant a station")
    dive.press(at)
    dive.release()
  }

  dive.tab.press("n")
  expect dive.tab.is_disabled("Plant a station") and dive.tab.count(css(".offer")) == 0
  expect dive.tab.texts(css("#obstacle"))
    == ["Nobody can be planted, since every cleaner has a station."]
}
