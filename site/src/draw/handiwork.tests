import test_tabs
import ../looking { Dive }
import ./pixels { in_plain_view, is_blue, is_red, skin, to_top_plate }

with test_tabs

// Luck: a blue tang is in plain view at the opening, and again once it has reached Nip.
test "a shoal follows golden plankton to a station, and queues there" {
  set_time_limit(15m)
  var dive = Dive()
  tang = in_plain_view(dive.twin, :blue_tang) else panic("the reef opens with blue tangs")
  dive.press(dive.twin.habitat.fish[tang].body.at)
  dive.point(vec2(25, 55))
  expect dive.tab.is_visible(
    "Keep holding to let the blue tangs watch Nip. Let go, and the blue tangs will queue there."
  )
  dive.draw()
  plankton = dive.color(vec2(25, 55))
  expect plankton.r > 200 and plankton.g > 200

  dive.release()
  dive.draw_when(
    world => in_plain_view(world, :blue_tang) is some(id) and world.habitat.is_at(id, :nip)
  )
  expect is_blue(skin(dive, :blue_tang, 0.1, 0.16))
}

test "a seedling is gray where it can't grow, and green for Moss where it's planted" {
  set_time_limit(15m)
  var dive = Dive()
  (open_water, open_sand) = (vec2(100, 20), vec2(56, 43))
  dive.tab.click("Plant a station")
  dive.hand.toggle_seedling(dive.twin)
  dive.press(open_water)
  dive.release()
  dive.draw()
  gray = dive.color(open_water + to_top_plate)
  expect gray.r > 100 and (gray.g - gray.b).abs() < 25
  expect is_red(dive.color(open_water - vec2(18, 6)))

  dive.press(open_sand)
  dive.release()
  dive.point(open_water)
  dive.draw_when(
    world => world.habitat.fish.all(
      one => (one.body.at - open_sand - to_top_plate).length() > one.species.length
    )
  )
  green = dive.color(open_sand + to_top_plate)
  expect green.g > green.r and green.g > green.b + 20
}
