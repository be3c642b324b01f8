// What the mouse and a finger do on the page. Places are in pixels.
import shading { vec2 }
import test_tabs { BoundingBox, BrowserTab, css, wait }
import ../life/world { World }
import ../looking { hurry, label_of, open_crowded_phone, open_desk, open_phone, tap_water }
import ./hand { Hand }

with test_tabs

fn press_at(tab: BrowserTab, x: F64, y: F64) {
  tab.point_at(css("canvas"), x, y)
  tab.pointer_down()
}

// ## Taps

// Luck: at the opening, no fish hides this part of Nip's coral.
test "a tap that slips opens a crowded station's card, and leaves it where it was" {
  set_time_limit(8m)
  tab = open_crowded_phone((390, 844), (94.0, 425.0), (844, 390))
  before = label_of(tab, "Nip")
  tab.finger_down(css("canvas"), 202.0, 245.0)
  tab.finger_move(css("canvas"), 203.0, 245.0)
  tab.finger_up()
  expect tab.texts(css(".subject h2")) == ["Nip"]
  expect label_of(tab, "Nip") == before
  expect tab.texts(css(".label small"))[3] == "Competition"
}

// Luck: at the opening, the blue tangs are at Pearl, and no fish is at this place.
test "a tap on the sand leaves a queue alone, and a drag from there herds it" {
  set_time_limit(8m)
  tab = open_desk()
  for slip in [0.0, 5.0] {
    press_at(tab, 560.0, 310.0)
    tab.point_at(css("canvas"), 560.0 + slip, 310.0)
    tab.pointer_up()
    expect tab.texts(css(".audience"))[1] == "5 watching · 1% bite risk"
  }

  press_at(tab, 560.0, 310.0)
  tab.point_at(css("canvas"), 560.0, 100.0)
  expect tab.is_visible("Let go at a station, and the blue tangs will queue there.")
}

// ## What a press picks

// Luck: 178 seconds after the opening, the manta and the fusiliers are in Ziggy's queue.
fn crowd_at_ziggy() -> BrowserTab {
  tab = open_desk()
  hurry(tab, 178)
  tab
}

// Luck: the crowd leaves this part of Ziggy's coral bare.
test "a press on coral beside the manta takes the station" {
  set_time_limit(8m)
  tab = crowd_at_ziggy()
  before = label_of(tab, "Ziggy")
  press_at(tab, 728.0, 354.0)
  tab.point_at(css("canvas"), 450.0, 440.0)
  expect tab.texts(css(".subject h2")) == ["Ziggy"]
  expect label_of(tab, "Ziggy").x < before.x - 200.0
  expect tab.texts(css(".hint"))
    == ["An amber trail leads from a home that has no other cleaner in reach."]
}

// Luck: the crowd has a fusilier and the manta at these places.
test "a press on the manta, or on a fusilier in front of it, meets that fish and herds its shoal" {
  set_time_limit(8m)
  tab = crowd_at_ziggy()
  for (x, y, title, party) in [
    (770.0, 347.0, "Fusilier", "fusiliers"),
    (755.0, 315.0, "Manta ray", "manta"),
  ] {
    press_at(tab, x, y)
    expect tab.texts(css(".subject h2")) == [title]
    tab.point_at(css("canvas"), 500.0, 40.0)
    expect tab.is_visible("Let go at a station, and the {party} will queue there.")
    tab.pointer_up()
    tab.press("escape")
  }
}

// Luck: at the opening, these residents are at these places, and the blue tangs are at Pearl.
test "a drag from a resident herds a free shoal before a visiting one, unless that's much nearer" {
  set_time_limit(8m)
  (x, y, title, party) = each(
    (265.0, 436.0, "Coral grouper", "fusiliers"),
    (482.0, 400.0, "Butterflyfish", "blue tangs"),
  )
  tab = open_desk()
  press_at(tab, x, y)
  tab.point_at(css("canvas"), 400.0, 60.0)
  expect tab.texts(css(".subject h2")) == [title]
  expect tab.texts(css(".hint")) == ["Let go at a station, and the {party} will queue there."]
}

// ## Fingers

test "a second finger doesn't drop the shoal" {
  set_time_limit(8m)
  tab = open_phone(390, 800, is_still: false)
  tab.finger_down(css("canvas"), 200.0, 250.0)
  tab.finger_move(css("canvas"), 150.0, 260.0)
  tab.finger_down(css("canvas"), 180.0, 580.0, finger: 2)
  tab.finger_up(finger: 2)
  expect tab.has_text(css(".hint"), "Let go at a station")
  tab.finger_up()
  expect tab.has_text(css(".hint"), "Drag through the water")
}

// Luck: at the opening, no fish hides this part of Ziggy's coral.
test "on a phone, a tap on a station doesn't press the button that opens under the finger" {
  set_time_limit(8m)
  tab = open_phone(844, 390)
  tap_water(tab, 665.0, 255.0)
  wait(50ms)
  expect tab.texts(css(".label b")) == ["Nip", "Pearl", "Ziggy"]
  expect tab.texts(css(".subject h2")) == ["Ziggy"]
  expect tab.bounding_box("Close station")
    .overlaps(BoundingBox { x: 665.0, y: 255.0, width: 1.0, height: 1.0 })
}

// Places where a fingertip would touch only water. Taps are slow in a test, so these are close
// together where a card has its buttons, and far apart elsewhere.
fn places_to_tap(tab: BrowserTab, width: Int, height: Int) -> List<(F64, F64)> {
  panels = tab.bounding_boxes(css(".glass"))
  tab.click(css(".label b", text: "Nip"))
  buttons = tab.bounding_boxes(css(".subject button"))
  tab.click("Put away")

  var places = List<(F64, F64)>()
  for x in 0..=width - 30 by 30 {
    for y in 0..=height - 30 by 30 {
      tip = BoundingBox { x: F64(x), y: F64(y), width: 30.0, height: 30.0 }
      middle = BoundingBox { x: tip.x + 15.0, y: tip.y + 15.0, width: 1.0, height: 1.0 }
      is_chosen = buttons.any(button => button.overlaps(middle)) or (x % 150, y % 150) == (60, 0)
      if is_chosen and not panels.any(panel => panel.overlaps(tip)) {
        places.push((middle.x, middle.y))
      }
    }
  }

  places
}

test "on a phone, a tap that meets or plants something does that, and presses no button" {
  set_time_limit(8m)
  (width, height) = each((844, 390), (375, 600))
  plants = each(false, true)
  tab = open_phone(width, height)
  var twin = World.opening(), taps = 0
  twin.resize(F32(width) / F32(height))
  for (x, y) in places_to_tap(tab, width, height) {
    var world = copy twin, hand = Hand()
    if plants { hand.toggle_seedling(world) }
    hand.press(edit world, vec2(F32(x) / F32(width), F32(y) / F32(height)))
    title = match (hand.subject else continue) {
      :cleaner(keeper) => keeper.title
      :fish(id) => world.habitat.fish[id].species.title
    }

    if plants { tab.click("Plant a station") }
    tap_water(tab, x, y)
    wait(20ms)
    expect tab.count(css(".label:focus, .panel :focus")) == 0
    expect tab.texts(css(".subject h2")) == [title]
    expect tab.count(css(".label")) == world.habitat.stations.open.size
    tab.click(if plants { "Close station" } else { "Put away" })
    taps += 1
  }

  expect taps > 1
}
